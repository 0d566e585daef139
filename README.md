# Desktop Layer Stacker

A full-screen terminal program for stacking the software layers of virtual desktops. It shows whose
copy of each file wins and which applications that breaks. It works out which layers must sit above
which, and exports a working order or what rules one out, such as a circle of needs.

    stet build
    cp -r demo tmp/site
    tmp/main tmp/site

In the demo, press `r` to repair Billing's lane and watch the tree change. Then press `→` twice and
`r` again to see Quality's circle, and `e` to export it.

## The folder
The program works in one folder. Put each layer's file list there as `NAME.layer`, in UTF-8:

    # A comment has a line to itself.
    file   14.38 Windows\System32\msvcp140.dll
    need   14.38 Windows\System32\msvcp140.dll
    folder Users\Public\Desktop
    delete Program Files\Internet Explorer
    gone   Program Files\Internet Explorer
    pin    top

`file` supplies a copy, and `need` says that this layer's application only runs with that copy. A
copy is any one word, such as a version or a hash. The path is the rest of the line. Blanks of any kind
part the words. `folder` is only needed for an empty folder, and `delete` takes a file or a folder.

`gone` and `pin` are needs too, so a lane only works if it meets them:
- **`gone`** says that the desktop must have no file or folder at the path. It deletes nothing itself.
  If some layer supplies the path and none would hide it, the lane says "no deletion".
- **`pin top`** says that the layer must sit above every layer that isn't pinned top, and **`pin
  bottom`** below every layer that isn't pinned bottom. Layers with the same pin may be in any order.

Some slips would be read as another path, and could make a broken lane look as if it works. A list
is refused for these, with the line's number and what to change:
- **A remark after a path:** `#` as a word of its own, in a line that isn't a comment. So a path with
  a lone `#` can't be listed. `C# Samples` and `#unused` are taken as written.
- **A forgotten copy:** a copy that has a `\` in it, or is `Program` in any case. A copy may have `/`
  or `:`. Other forgotten copies, as in `file My Tools\x.dll`, are taken as written.
- **A copy of several words:** a copy that ends in a comma, a path in a `file` or `need` line that
  begins with `(`, or any path with a `:` other than after its drive letter. A real folder of that
  kind is `C:\(old)`. Other copies of several words can't be told from a path, so
  `file 1.0 beta x.dll` is copy `1.0` of `beta x.dll`, and a clash over `x.dll` goes unseen.
- **An invisible character:** a no-break space (U+00A0) inside a path, or U+200B or U+FEFF in a copy or
  a path. Other spaces inside a path are taken as written, and a list may begin with a byte order mark.
- **Quotes:** a path that has a `"`, or begins with an apostrophe, a backtick or any language's
  quotation mark. Further in, those are ordinary characters, as in `C:\'s-Hertogenbosch`.
- **A variable:** a path that begins with `%`, such as `%SystemRoot%\x.dll`. Write the folder out. A
  `%` anywhere else is an ordinary character, so a real folder of that kind is `C:\%odd%`.

These rules can't catch every slip. A short name such as `PROGRA~1` is taken as written too.

The lanes are saved in `lanes.json` at every change, and exports go to `exports/TEAM.txt`.

`e` and `E` write nothing until you press `l` if someone else has changed the lanes, or if a list has
other contents than were loaded, or has gone or appeared. `e` looks at its own lane's lists, and `E`
at every lane's.

## The sheet
`E` exports all the teams to `exports/teams.csv`, in place of the last sheet. It's UTF-8 with no byte
order mark, and its lines end in CR LF. Teams come from the left, and each one's layers from the top:

    team,position,layer
    "Sales, East",1,crm
    "Sales, East",2,windows-11

The sheet only has orders that work, so read the message before you deploy:
- A broken lane that can be repaired gets its repaired order, as with `e`, and stays as it is.
- A lane with no working order, or with a list that isn't loaded, has no rows. The other teams are
  still exported.

The message names each such team. In the demo it's "Exported 2 teams to exports/teams.csv. Left out
Quality (in a circle). Used a repaired order for Billing." A team with no layers has no rows either.

## Keys
The top of a lane is its highest layer.

| Key | What it does |
|-|-|
| `←` `→` `↑` `↓` | Choose a team and a layer. In the tree, move, and close or open a folder |
| `+` `-`, or Shift with `↑` `↓` | Raise or lower the layer, even while you're in the tree |
| `a` `x` | Add layers to the lane, or take one out. An unpinned one goes just below the top-pinned ones |
| `n` `c` `m` `D` | Make, copy, rename or delete a team's lane. Deleting asks first |
| `r` `e` `u` | Repair the order, export it, undo |
| `E` | Export all the teams to one sheet |
| `l` | Load the folder again, after adding or editing a list |
| `1` `2` `3` | Show the tree, the broken needs, or the rules and any circle |
| Tab, Enter | Go between the lanes and the list below; show every layer's say on a row's path |
| `f` `/` | Show all files, contested ones or just what agents get; find a name |
| `?` `q` | Help, quit |

## What's proved
A need is a copy, a pin or a `gone`, and an order works if it meets every need of the lane's layers.

These rules hold for the lists as this run last loaded them, and the lanes as it shows them.

**Who wins a file**
- The highest layer that has a say on a path decides it. A layer has a say if it supplies or deletes
  the path, deletes a folder above it, or has a file in place of such a folder.
- A deletion never hides a file of its own layer or of a higher one.

**A lane's verdict**
- A lane is judged exactly when all of its lists are loaded. Its verdict keeps up with every change,
  undo and reload.
- In a judged lane, a layer's need is listed as broken exactly when it's unmet. A lane is only judged
  to work if it does, to be repairable if another order does, and to be hopeless if none does.
- An order that works has every pinned layer in its place, and no file or folder at a path that's
  needed gone.
- The reason given for a hopeless lane is true. A missing copy is given first, then a missing
  deletion, and then a circle.
- If a lane's pins are in place, the position that's worked out for a new layer keeps them in place.

**Repair and export**
- Repair only saves the selected lane's own layers, in an order that meets every need. The other
  teams' lanes stay as they were. If any order works, the lane ends up with one unless the save fails.
- Repair saves nothing if the lane already works.
- An export numbers the lane's layers in an order that works, which is the lane's own if that does.
  If no order works, it begins by saying so.
- Nothing is exported for a lane with a list that isn't loaded, and exporting never changes a lane.

**The sheet**
- Read as CSV, it has its first line and then just a row for each layer of each lane that has a
  working order, with the exact names. Teams come from the left, and positions count from 1.
- Each team's rows are in an order that meets every need, which is the lane's own if that works. A
  lane with no such order, or with a list that isn't loaded, has no rows.
- The message is a warning exactly when there's such a lane, or the sheet is refused or can't be saved.
  That it names the teams left out or repaired is only tested.
- `E` changes no lane and no step to undo, and writes the whole sheet in a single save.

**Rules and circles**
- A rule says that one of some layers must sit above another. Each follows from a need in the lane.
- A copy is missing exactly when no layer in the lane has it. A deletion is missing exactly when one
  of them supplies a `gone` path and none would hide it.
- Any other needed copy or `gone` has a rule for each layer that would break it. The rule names all
  the layers that have the copy, or would hide the path.
- A pin has a rule for each layer without that pin, and the rule's reason is a pin.
- A circle is made of those rules, and every order breaks one of the needs that it cites.
- A circle has no bystanders: from any of its rules, following the layers that must sit above leads
  round to all of the others. It has one rule for each layer in it.
- In the list of rules, a rule is only marked `↻` if it's in the circle. If no order works, an export
  puts no other rule into words.
- A judged lane has a circle, a missing copy or a missing deletion exactly when no order works.

**Saving**
- The program only writes by saving the lanes, an export or the sheet, and only a change or an undo
  saves lanes.
- A change or an undo only takes effect in this run once its save has succeeded.
- Each change adds one step to undo, and an undo brings back the lanes from before the last one.
  Loading someone else's change to the lanes clears those steps.
- A save never replaces a lanes.json that's damaged, or whose lanes someone else has changed.
- An export or the sheet is only written once lanes.json has been read again, and has this run's lanes.
- Nor is it written until each list of its lanes has been read again, and has the SHA-256 hash that's
  kept for it. One that was missing or unreadable has to be so still.
- Loading keeps each lane as it was read, even if one of its lists won't load.

The proofs start at the layers that were read, and stop at what's handed to the screen or the disk.
They don't rule out a panic, and don't say that a save or an export will succeed.

## What's only tested
- Reading the lists, refusing the slips and bad pins, and matching their paths. That takes in
  that supplying anything inside a folder supplies the folder.
- Which key does what, and all else that's drawn: the lanes, the tree, the lists and the boxes. That
  takes in showing no verdict for a lane that isn't judged, and what's said when a save fails.
- The rest of an export: its file's name, the heading's remark on a repair, and the sentences about
  rules, circles, missing copies and missing deletions.
- The rest of the sheet: its file's name, its line endings, which names are quoted, the words of its
  message, and that a repaired order is the one that `e` gives. So is that a full or failing disk, a
  power cut or two runs at once leave the whole of one sheet.
- That the screen and the export leave out none of a circle's rules, how many needs a rule counts,
  which of several circles is shown, and that repair moves a layer no further than it has to.
- What moving, adding, removing, naming and deleting do to the lanes, including just where `a` puts
  a layer.
- The rest of the check before an export: that it reads the right files, that a list's hash is of the
  bytes that were loaded, that it passes if nothing has changed, and what it says. After drawn edits
  to the lists and the lanes, `e` and `E` have to be refused or do just what they do in a new run.
- That lanes.json reads back as it was saved, and survives a full or failing disk, power cuts and
  several runs at once.

Drawn sites of up to five layers are compared with a slow model that installs the layers on an empty
disk, in every order. Their lists have files, folders, deletions, needed copies, pins, `gone` lines and
mixed spellings. The comparison takes in each lane's verdict and marks, a new layer's place, every
cell of the tree, every sentence about a need, a rule or a path, and every line of an export or of
the sheet. Drawn lines that only look like slips have to load as they were meant, and with a slip put
in, their lane mustn't be judged, repaired or exported. A drawn line has to mean the same whichever
blanks part its words.

Whenever lanes are saved or loaded, it's checked that the teams' names are usable and differ, and
that no lane has a layer twice.

test/large.stet runs the built program on 42 layers with 700,000 files and 40,000 needs, and again
with three pins and 29,000 `gone` lines. There it takes 2 to 8 s to start and 0.3 to 1.4 s to move a
layer, depending on the machine, in about 250 MB. An export's check of the lists has to take under a
third of the time of `l`, and takes about 50 ms.
