// Loads a family: finds its weights, names them, and reads their files.
import ./family { Family, Glyph }
import ./kerning { Weight }
import ./ufo { Font, has_no_false_group }
import ./ufo_search
import ./weight_names

// Each of `sources` is a UFO, or a folder of them.
pub fn load(sources: [Path]) -> Family {
  claim if succeeds {
    every weight in result.weights { has_no_false_group(weight) }
  }

  var fonts = List<Font>()
  for source in sources { fonts.append(fonts_in(source)) }

  var weights = List<Weight>(), drawn = List<Glyph>()
  names = weight_names.choose(fonts)
  for at, font in fonts {
    weights.push(ufo.read_weight(font.folder, names[at]))
    ufo.add_glyphs(edit drawn, at, font.folder)
  }

  Family.new(weights, drawn)
}

// Returns the fonts from the lightest to the boldest.
fn fonts_in(source: Path) -> List<Font> {
  var fonts = List<Font>()
  ufo_search.for_each_ufo(source, folder => fonts.push(ufo.read_font(folder)))
  fonts.sort_by(font => font.weight_class)
  fonts
}
