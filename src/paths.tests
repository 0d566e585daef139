fn PathTable.id_of(edit self, path: Str) -> PathId { @add(split(path) else panic("bad path")).id }

test "case and the kind of slash don't make another path" {
  var known = PathTable.new()
  id = known.id_of(`Windows\System32\Écran.dll`)
  expect known.id_of("/windows//SYSTEM32/écran.DLL") == id
  expect known.spell(id) == `Windows\System32\Écran.dll`
}

test "the same name in another folder is another path" {
  var known = PathTable.new()
  expect Set.of(["a/x", "b/x", "x", "a/x/x", "ß", "ss"].map(path => known.id_of(path))).size == 6
}

test "another drive, or a dot or a space before a name, makes another path" {
  var known = PathTable.new()
  expect Set.of([`C:\x`, `D:\x`, `C\x`, ".x", "/ x"].map(path => known.id_of(path))).size == 5
}

test "a place lists its folders from the outermost inward" {
  var known = PathTable.new()
  place = known.add(["a", "b", "c"])
  expect place.folders.map(id => known.spell(id)) == ["a", `a\b`]
  expect known.place(place.id) == place
}

test "a path needs a name, and can't have dots for one, or wildcards" {
  expect split(each("", "/", `\\`, "a/../b", "./a", "a/*", `C:\`, "a/.../b", "a/ /b")) is none
}
