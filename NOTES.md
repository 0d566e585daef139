# Notes

## Rules that must always hold
1. For each path, the highest layer that supplies or deletes it decides what my agents get.
2. Deleting a folder hides only what lies in lower layers.
3. A layer is shown as broken exactly when one of its own needs is unmet: a copy, a pin or a `gone`.
4. An order that's repaired or exported has the same layers. It, and any that's shown as working,
   meets every recorded need, so every pinned layer is in its place, and nothing is at a path that's
   needed gone.
5. Repair leaves a stack that already works untouched.
6. I'm told that no order works only when none does, and what I'm shown is the reason: a circle, a
   missing copy or a path with no deletion. A circle that's shown or exported has only rules that are
   part of it: from any of them, following the layers that must sit above leads round to all of the
   others.
7. My lanes are never lost: not by a failed save, a second run, or a file list that won't load.
8. A list with one of the slips that README.md gives is refused, and its lane is never shown or
   exported as working.
9. Which blanks stand between a line's keyword, copy and path never changes what it means.
10. I never find half a sheet: it's the whole of the old one or the whole of the new. Read as CSV, it
    gives back the names of my teams and layers exactly, even one such as `=1+1`.
11. `e` and `E` change no lane, and add no step to undo.
12. No export or sheet is written from lanes or lists that had already changed when I pressed the key.
    - Any change to a list's bytes counts, even in a comment or in a list that was refused. So does a
      lanes.json that's been damaged or removed.
    - A list that couldn't be read and still can't hasn't changed. If one that was loaded can't be
      read now, the export fails with the disk's error.
    - The folder is looked at once, just after the key, so a change that's made after that is missed.

## Other rules

### Lists and paths
- Copies are compared exactly, including case, and any layer that has a needed copy meets the need.
- Paths follow Windows. Case is ignored, `\` is the same as `/`, and dots and spaces at the end of a
  name don't count. Case follows Unicode, so Turkish `kır` and `kir` are one file. A path with no drive
  is on `C:`.
- If one layer has a file where another has a folder, the higher one decides. If a layer both
  supplies and deletes a path, its own file or folder stays.
- A list is refused whole if a line is malformed, or a path has wildcards, `.`, `..` or a control
  character such as a tab. It's also refused if it supplies or needs two copies of one file, has a
  file and a folder at one path, or has both pins. A line with several slips gets one reason.
- Lines end in LF or CR LF, and any other ending between two lines is malformed, even after a comment.
  So CR, a form feed or U+2028 doesn't part words. Blanks of any kind at either end of a line don't
  count, even a no-break space after a path.
- The quotes that can't begin a path include `〈〉` and `《》`, though Chinese uses them for titles.
- A repeated line counts once. A list may supply or need a path that it also needs gone.

### Needs, rules and repair
- If no order works, the lane's heading and `r` give the first that applies of "copy missing", "no
  deletion" and "in a circle". The export gives all that apply. The first two give no rule.
- A pin gives a rule for each layer that it must be above or below. A `gone` gives one for each layer
  that supplies the path: one of those that would hide it must sit above that one.
- A rule with several reasons is listed once. It shows a pin if it has one, and of those that are left
  to choose from, the highest layer's. Pins and `gone` lines count among its other needs.
- An unmet pin is one broken need, which names every layer on its wrong side. A pin isn't in the tree,
  and Enter does nothing on it, or on a rule that shows it as the reason.
- One circle is shown at a time. If several layers could supply a copy or hide a path, it takes in all
  of them. A need that clashes with a pin head-on is preferred to a longer way round.
- Repair is all or nothing, so a lane with no working order stays as it is.

### Lanes
- `a` puts a top-pinned layer on top, an unpinned one just below the top-pinned layers that head the
  lane, and a bottom-pinned one just above the bottom-pinned layers that end it. It selects the new
  layer, and only says "on top" if it is. It offers the matches by name, even if a later one is exact.
- After an undo, the selection stays on its row, and doesn't follow its layer.
- A layer whose list is refused or gone is drawn as if it were empty and unpinned, and its lane isn't
  repaired.
- A team's name has to be usable as a file's, and to differ from the others by more than case. One
  over 251 bytes, or a Windows device's such as `AUX`, is refused when it's typed, but still loads.
- If someone else has changed the lanes, changes are refused until they're loaded again, and that
  clears the undo history. So does quitting.
- If the disk fails just as a save ends, the screen says that the file may have the change even so.
  If it has, that counts as someone else's. An export that fails so late may also have replaced the
  last one.
- A damaged lanes.json stops the program from starting.

### Exports
- A team's export says if its order is repaired. It replaces that team's last one, and stays if the
  team is renamed or deleted.
- `E` replaces the sheet even if it has no rows, so a team that's left out loses its earlier rows.
  The message counts the teams that have rows. Then it names those left out, each with its reason,
  and those whose rows are repaired. An empty lane has no rows, and isn't named.

### The tree
- The tree only has paths that some layer in the lane supplies. A path is contested if the order
  decides what ends up there, so identical copies aren't.
- A path is shown as it was first spelled, in the lists taken by name, even if that's on a `gone`
  line. A drive other than `C:` is shown as a folder.
- In each folder, names that some list has something inside come first, so an empty folder is among
  the files. The order is the same in every lane.
- `+2` counts the files that lower layers have at that path, and not their folders.
- A broken need is under Breaks on its path's row, or else on the innermost folder that has a row. If
  not even its outermost folder has one, it only shows in the lane and among the broken needs.
- In the same way, `•` is on the row of each path whose copy or deciding layer the last change
  altered, or else on the innermost folder that has a row.
