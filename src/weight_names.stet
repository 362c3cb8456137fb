// Chooses what to call each weight of a family.
import ./ufo { Font }

// One font's style name may be another's folder name, and then only their paths tell them apart.
pub fn choose(fonts: [Font]) -> List<Text> {
  short = fonts.map(font => short_name(font, fonts))
  if Set.of(short).size == fonts.size { short } else { fonts.map(font => font.folder.display()) }
}

// Returns the style's name, or else the folder's, if that isn't shared.
fn short_name(font: Font, fonts: [Font]) -> Text {
  if font.style_name is some(name)
      and not name.is_empty()
      and fonts.count(other => other.style_name == name) == 1 {
    return name
  }

  if fonts.count(other => folder_name(other) == folder_name(font)) == 1 {
    folder_name(font)
  } else {
    font.folder.display()
  }
}

fn folder_name(font: Font) -> Text {
  name = font.folder.name() else return font.folder.display()
  name.bytes.utf8_lossy().trim_suffix(".ufo")
}
