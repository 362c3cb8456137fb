// Finds the UFOs in what the designer has named, and refuses a zip that may hide one.
import io
import ./ufo { Unusable }

// `source` is a UFO, or a folder of them. Each is handled as it's reached, in order of name, so
// that of a damaged UFO and a zip, it's the first that's reported.
pub fn for_each_ufo<E>(source: Path, handle: fn(Path) fails E) {
  names = visible_names(source)
  if names.has("metainfo.plist") { return handle(source) }

  ufo_names = names.filter(name => is_ufo(source, name))
  for name in names {
    path: Path = "{source}/{name}"
    if ufo_names.has(name) {
      handle(path)
    } else if may_hide_weight(path, name, ufo_names) {
      fail zipped(path)
    }
  }

  if ufo_names.is_empty() {
    fail Unusable { message: "{source.display()}: has no metainfo.plist, and no .ufo folders" }
  }
}

fn visible_names(source: Path) -> List<Text> {
  io.list_names(source).filter(name => not name.starts_with(".")) catch problem {
    if problem.reason is :not_folder and zip_stem(source.display()) is not none {
      fail zipped(source)
    }

    fail problem
  }
}

// A .ufo counts even with no metainfo.plist, so that a damaged one is refused.
fn is_ufo(source: Path, name: Str) -> Bool {
  if strip_ending(name, ".ufo") is not none { return true }

  // What can't be looked into is skipped, but a failing disk mustn't hide a weight. A link that
  // leads out is denied, and a loop of links is invalid.
  io.exists("{source}/{name}/metainfo.plist") catch io.Error { reason: :denied | :invalid, .. } {
    false
  }
}

// True for a zip that isn't a backup of a UFO beside it. A folder is no zip, whatever its name.
fn may_hide_weight(path: Path, name: Str, ufo_names: [Text]) -> Bool {
  stem = zip_stem(name) else return false
  not is_backup(stem, ufo_names) and io.stat_no_follow(path)?.kind != :folder
}

fn is_backup(stem: Str, ufo_names: [Text]) -> Bool {
  ufo_names.any(name => name == stem or strip_ending(name, ".ufo") == stem)
}

fn zipped(file: Path) -> Unusable {
  advice = "unzip it, or name just the weights that you want"
  Unusable { message: "{file.display()}: is zipped, so {advice}" }
}

// Returns the rest of the name, if it ends as a zip's does.
fn zip_stem(name: Str) -> Str? { strip_ending(name, ".ufoz") else strip_ending(name, ".zip") }

// Returns the rest of the name, if it has this ending in any case.
fn strip_ending(name: Str, ending: Str) -> Str? {
  if name.lower_ascii().ends_with(ending) { name[..name.size - ending.size] } else { none }
}
