import system { FakeDisk }

with Fs, Disk, FileInfo, FileControl = FakeDisk.new()

fn write(name: Str, contents: [u8]) {
  io.make_folders("site")
  io.save("site/{name}", contents)
}

test "each .layer file is a layer, and other files are ignored" {
  for name in ["crm 2.1.layer", "base.layer", "notes.txt", "._base.layer"] {
    write(name, "file 1 x")
  }

  library = load("site")
  expect library.layer_names() == ["base", "crm 2.1"] and library.problems().is_empty()
}

test "a list that can't be loaded is reported, and the others still load" {
  write("good.layer", "file 1 x")
  write("typo.layer", "file 1 y\nfiel 1 z")
  write("utf16.layer", [0xff, 0xfe, 'f', 0])
  write("two\nlines.layer", "")
  io.make_folders("site/folder.layer")
  library = load("site")
  expect library.layer_names() == ["good"]
  expect library.problems() == Map.of_pairs([
    ("folder", "it isn't a file"),
    ("two\u{fffd}lines", "its name has a control character"),
    ("typo", "line 2: a line has to begin with file, folder, delete, need, gone or pin"),
    ("utf16", "it isn't saved as UTF-8"),
  ])
}

test "a missing folder is a failure, and not an empty library" {
  expect load("nowhere") fails io.Error { reason: :missing, .. }
}

test "lists whose names look the same once they're safe to show count as one problem" {
  for name in ["a\nb.layer", "a\x07b.layer", "a\u{fffd}b.layer"] { write(name, "") }
  library = load("site")
  expect library.layer_names() == ["a\u{fffd}b"] and library.problems().keys() == ["a\u{fffd}b"]
}
