import system { FakeDisk }
import ./loading { loaded_names }
import ./ufo_writer { info_entries, write_ufo }

with Fs, Disk, FileInfo, FileControl = FakeDisk.new()

test "weights that share a style name are told apart" {
  for folder in ["old/A.ufo", "new/A.ufo", "new/B.ufo"] {
    write_ufo(folder, info_entries("Regular", 400))
  }

  expect loaded_names(["old", "new"]) == ["old/A.ufo", "new/A.ufo", "B"]
}

test "a weight that's called by its folder doesn't take another's style name" {
  write_ufo("fonts/A.ufo", info_entries("Bold", 400))
  write_ufo("fonts/Bold.ufo")
  expect loaded_names(["fonts"]) == ["fonts/A.ufo", "fonts/Bold.ufo"]
}

test "no two fonts get names that look the same, whatever their styles are" {
  folders: List<Path> = ["A.ufo", "B", each("old/A.ufo", "old/C.ufo")]
  for folder in folders {
    write_ufo(folder.display(), info_entries(each("", "A", "A ", "B", "A.ufo"), 400))
  }

  expect Set.of(loaded_names(folders).map(name => copy name.trim())).size == folders.size
}
