import file_details
import system { FakeDisk }
import ./causes
import ./fixtures { pair_of }
import ./loading { load, loaded_names, refusal }
import ./redundancy
import ./ufo_writer { info_entries, write_file, write_light_and_bold, write_plist, write_ufo }

with Fs, Disk, FileInfo, FileControl = FakeDisk.new()

fn expect_light_and_bold() {
  loaded = load(["fonts"])
  expect loaded.weights.map(weight => weight.name) == ["Light", "Bold"]
  expect loaded.flipping.map(id => loaded.pair(id)) == [pair_of("T o")]
  expect loaded.weights.map(weight => weight.spacing(pair_of("T o"))) == [-40.0, 20.0]
  expect redundancy.short_list(loaded.weights).is_empty()
}

test "a UFO is a weight though its name doesn't end in .ufo, and what isn't a UFO is skipped" {
  bold = each("Bold.ufo3", "Bold", "Bold.ufoz")
  write_light_and_bold(bold)
  expect_light_and_bold()

  for name in ["{bold}.zip", "notes.txt"] { write_file("fonts/{name}", "") }
  io.make_folders("fonts/empty")
  io.make_folders("docs")
  file_details.make_symlink("../docs", "fonts/docs")
  write_ufo("fonts/old/Black.ufo")
  expect_light_and_bold()
}

test "a UFO 2 is refused, though its name doesn't end in .ufo" {
  write_light_and_bold("Bold.ufo3")
  write_ufo("fonts/Bold.ufo3", version: 2)
  expect refusal("fonts")
    == "fonts/Bold.ufo3/metainfo.plist:2: only UFO 3 can be read, so save the font as that"
}

test "an unzipped copy of a weight is another weight" {
  for bold in ["Bold.ufo", "Bold.ufo.bak"] { write_light_and_bold(bold) }
  loaded = load(["fonts"])
  expect loaded.weights.map(weight => weight.name) == ["Light", "Bold", "Bold.ufo.bak"]
  expect causes.find(loaded).map(cause => cause.flip.strip) == [[:tightens, :loosens, :loosens]]
}

test "however a UFO's name ends, it's loaded in its place, or refused if it's damaged" (
  drawn: Text,
) {
  ending = each("", ".UFO", ".ufo.bak", ".ufoz", ".ZIP", drawn.first_bytes(20))
  name = "B" + ending.replace("/", "").replace("\0", "")
  write_ufo("fonts/A.ufo", info_entries("Bold", 700))
  write_ufo("fonts/C.ufo", info_entries("Light", 300))
  is_linked = each(false, true)
  stored = if is_linked { "old/B" } else { name[..] }
  write_ufo("fonts/{stored}", info_entries("Regular", 400))
  if is_linked { file_details.make_symlink("old/B", "fonts/{name}") }
  expect loaded_names(["fonts"]) == ["Light", "Regular", "Bold"]

  write_file("fonts/{stored}/metainfo.plist", "")
  expect refusal("fonts").ends_with("/metainfo.plist:1: expected <")
}

test "what has no metainfo.plist, or can't be looked into, is skipped unless it's a .ufo" {
  write_light_and_bold()
  name = each("other", "other.ufo")
  match each(0..4) {
    0 => write_file("fonts/{name}", "")
    1 => write_plist("fonts/{name}/kerning.plist", "")
    2 => {
      write_ufo("fonts/{name}")
      file_details.chmod("fonts/{name}", 0)
    }
    else => {
      write_ufo("outside")
      file_details.make_symlink("loop", "fonts/loop")
      file_details.make_symlink(each("../outside", "gone", "loop"), "fonts/{name}")
    }
  }

  if name == "other" { expect_light_and_bold() } else { expect load(["fonts"]) fails }
}

test "a disk that fails while a folder is searched never leaves a weight out" {
  write_light_and_bold("Bold")
  Fs.failing_calls = [each(0..40)]
  names = loaded_names(["fonts"]) catch io.Error { reason: :other, .. } { return }
  expect names == ["Light", "Bold"]
}

test "a zipped weight doesn't stop me from naming the others" {
  write_ufo("fonts/Light.ufo")
  write_file("fonts/{each("Bold.ufoz", "Bold.ufo.zip")}", "")
  expect loaded_names(["fonts/Light.ufo"]) == ["Light"]
}

test "a zipped backup or a hidden file is skipped, unless I name it" {
  write_light_and_bold()
  for name in ["Bold.ufoz", "._Black.ufoz", "Bold.zip", "Bold.ufo.zip", ".old.zip"] {
    write_file("fonts/{name}", "")
    expect refusal("fonts/{name}").starts_with("fonts/{name}: is zipped")
  }

  expect_light_and_bold()
}

test "a zip is no backup of a folder that isn't a weight" {
  write_light_and_bold()
  for name in ["Bold.zip", "proofs.zip"] { write_file("fonts/{name}", "") }
  if each(true, false) { io.make_folders("fonts/proofs") }
  expect refusal("fonts").starts_with("fonts/proofs.zip: is zipped")
}

test "what I name isn't called zipped if it's missing, a UFO's folder or another kind of file" {
  ending = each("ufoz", "zip")
  expect load(["A.{ending}"]) fails io.Error { reason: :missing, .. }
  write_ufo("A.{ending}", info_entries("Bold", 700))
  expect loaded_names(["A.{ending}"]) == ["Bold"]
  expect load(["A.{ending}/metainfo.plist"]) fails io.Error { reason: :not_folder, .. }
}

test "a folder isn't taken for a zip, though a link to one that's gone is" {
  write_light_and_bold()
  ending = each("zip", "ufoz")
  io.make_folders("fonts/proofs.{ending}")
  expect_light_and_bold()
  file_details.make_symlink("gone", "fonts/Black.{ending}")
  expect refusal("fonts").starts_with("fonts/Black.{ending}: is zipped")
}

// How a weight's UFO, or its zip, is in a folder.
type Stored = absent | hidden | lower | upper

fn Stored.is_visible(self) -> Bool { self is :lower | :upper }

fn Stored.path(self, weight: Str, ending: Str) -> Text? {
  match self {
    :absent => none
    :hidden => "fonts/.{weight}.{ending}"
    :lower => "fonts/{weight}.{ending}"
    :upper => "fonts/{weight}.{ending.upper_ascii()}"
  }
}

// A zip's ending may take the place of its folder's, or come after it.
table Zip     | ending: Str | keeps_ufo: Bool {
  ufoz        | "ufoz"      | false
  zip         | "zip"       | false
  ufo_as_ufoz | "ufo.ufoz"  | true
  ufo_as_zip  | "ufo.zip"   | true
}

test "every weight in a folder is loaded, or else the first that's only there zipped is named" (
  choices: [(Stored, Stored, Zip); 4],
) {
  write_ufo("fonts/Light.ufo")
  var weights: List<Text> = ["Light"], only_zipped = List<Text>()
  for at, name in ["Bold", "bold", "Bold.2", "SemiBold"] {
    (unzipped, zipped, kind) = choices[at]
    if unzipped.path(name, "ufo") is some(path) { write_ufo(path, info_entries(name, 700)) }
    if zipped.path(name, kind.ending) is some(path) {
      write_file(path, "")
      has_its_folder = if kind.keeps_ufo { unzipped == zipped } else { unzipped.is_visible() }
      if zipped.is_visible() and not has_its_folder { only_zipped.push(path) }
    }

    if unzipped.is_visible() or zipped.is_visible() { weights.push(name) }
  }

  if only_zipped.min() is some(first) {
    expect refusal("fonts").starts_with("{first}: is zipped")
  } else {
    expect loaded_names(["fonts"]).sorted() == weights.sorted()
  }
}
