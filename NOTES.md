# Notes

## Rules that must always hold
1. For each path, the highest layer that supplies or deletes it decides what my agents get.
2. Deleting a folder hides only what lies in lower layers.
3. A layer is shown as broken exactly when one of its own needs is unmet: a copy, a pin or a `gone`.
4. An order that's repaired or exported has the same layers. It, and any that's shown as working,
   meets every recorded need, so every pinned layer is in its place, and nothing is at a path that's
   needed gone.
5. Repair leaves a stack that already works untouched.
6. I'm told that no order works only when none does, and what I'm shown is the reason: a circle, a
   missing copy or a path with no deletion.
7. My lanes are never lost: not by a failed save, a second run, or a file list that won't load.
8. A list with one of the slips that README.md gives is refused, and its lane is never shown or
   exported as working.
9. The circle that I'm shown or that I export has only rules that are part of it: from any of them,
   following the layers that must sit above leads round to all of the others.
10. Read as CSV, the sheet gives back the names of my teams and layers exactly.
11. `E` changes no lane, and adds no step to undo.
12. I never find half a sheet: it's the whole of the old one or the whole of the new.
13. No export or sheet is written from lanes or lists that had already changed when I pressed the key.
14. Which blanks stand between a line's keyword, copy and path never changes what it means.

## Other rules
- A copy is its content: a need names a version or a hash, and any layer that has that copy meets it.
- The desktops are Windows, so paths ignore case, and `\` is the same as `/`. Case follows Unicode,
  so Turkish `kır` and `kir` are one file.
- If one layer has a file where another has a folder, the higher one decides. A file hides what lower
  layers keep in a folder of its name, as a deletion would.
- If a layer both supplies and deletes a path, its own file or folder stays.
- Copies are compared exactly, including case. A path is shown as it was first spelled, in the lists
  taken by name, even if that's on a `gone` line. A path with no drive is on `C:`, and any other drive
  is shown as a folder. Dots and spaces at the end of a name don't count, as on Windows.
- A list is refused whole if a line is malformed, a path has wildcards, `.` or `..`, or it
  supplies or needs two copies of one file, or has a file and a folder at one path. Lines end in LF
  or CR LF, and any other ending between two lines is malformed, even after a comment. So CR, a form
  feed or U+2028 doesn't part words. Blanks of any kind at either end of a line don't count, even a
  no-break space after a path. A tab inside a path is refused, as a control character.
- U+202F and U+2007 stay as written inside a path, since real names have them. They aren't refused,
  and don't match a plain space.
- The quotes that can't begin a path include `〈〉` and `《》`, though Chinese uses them for titles.
- A list is also refused if `pin` isn't followed by just `top` or `bottom`, or if it has both. A
  repeated line counts once. A list may supply or need a path that it also needs gone.
- Only the needs of a lane's own layers count. A copy that none of them supplies is missing. A `gone`
  path that one supplies and none would hide has no deletion. Neither gives a rule, and both are
  reported apart from circles.
- If no order works, the lane's heading and `r` give the first that applies of "copy missing", "no
  deletion" and "in a circle". The export gives all that apply.
- A pin gives a rule for each layer that it must be above or below. A `gone` gives one for each layer
  that supplies the path: one of those that would hide it must sit above that one.
- A rule with several reasons is listed once. It shows a pin if it has one, and of those that are left
  to choose from, the highest layer's. Pins and `gone` lines count among its other needs.
- An unmet pin is one broken need, which names every layer on its wrong side. A pin isn't in the tree,
  and Enter does nothing on it, or on a rule that shows it as the reason.
- `a` puts a top-pinned layer on top, an unpinned one just below the top-pinned layers that head the
  lane, and a bottom-pinned one just above the bottom-pinned layers that end it. It selects the new
  layer, and only says "on top" if it is. `+` and `-` can put a layer anywhere.
- A lane whose list is refused or gone keeps that layer. It's drawn as if the layer were empty and
  unpinned, and isn't judged, repaired or exported.
- Repair moves a layer down only as far as it has to, and is all or nothing. It may change who wins a
  file that nobody needs, and it never adds a layer.
- One circle is shown at a time. If several layers could supply a copy or hide a path, it takes in all
  of them. A need that clashes with a pin head-on is preferred to a longer way round.
- Exporting a broken lane that can be repaired writes the repaired order, says so, and leaves the
  lane as it is. An export replaces that team's last one, and stays if the team is renamed or deleted.
- A team with no working order doesn't stop the sheet, so that one team's circle doesn't hold up the
  others' patches.
- `E` replaces the sheet even if it has no rows, so a team that's left out loses its earlier rows.
  The message counts the teams that have rows. Then it names those left out, each with its
  reason, and those whose rows are repaired. It's a warning if any is left out. An empty lane isn't
  named.
- `E` doesn't write or remove the teams' own exports, and `e` doesn't touch the sheet.
- The sheet is for a script, so a name such as `=1+1` isn't altered to suit a spreadsheet.
- The screen and repair go by the lists as they were last loaded.
- Any change to a list's bytes stops `e` and `E`, even in a comment or in a list that was refused. One
  that couldn't be read and still can't hasn't changed. If one that was loaded can't be read now, the
  export fails with the disk's error.
- `e` and `E` look for changes once, just after the key, so one that's made while they write is missed.
- A change that can't be saved doesn't happen. If someone else has changed the lanes, changes are
  refused until they're loaded again, and that clears the undo history. So does quitting. If the disk
  fails just as a save ends, the screen says that the file may have the change even so. If it has,
  that counts as someone else's, so `l` clears the undo history. An export that fails so late may
  also have replaced the last one.
- A damaged lanes.json stops the program from starting, and is never overwritten. It also stops `e` and
  `E`, as a removed one does.
- A team's name has to be usable as a file's, and to differ from the others by more than case. One
  over 251 bytes, or a Windows device's such as `AUX`, is refused when it's typed, but still loads.
- The tree only has paths that some layer in the lane supplies. A path is contested if the order
  decides what ends up there, so identical copies aren't.
- In each folder, names that some list has something inside come first, so an empty folder is among
  the files. The order is the same in every lane.
- In the tree, `+2` counts the files that lower layers have at that path, and not their folders.
- A broken need is under Breaks on its path's row, or else on the innermost folder that has a row. If
  not even its outermost folder has one, it only shows in the lane and among the broken needs.
- In the same way, `•` is on the row of each path whose copy or deciding layer the last change
  altered, or else on the innermost folder that has a row.
