# Desktop Layer Stacker

A full-screen terminal program for stacking the software layers of virtual desktops. It shows whose
copy of each file wins and which applications that breaks. It works out which layers must sit above
which, and exports a working order or the circle of needs that rules one out.

    stet build
    cp -r demo tmp/site
    tmp/main tmp/site

In the demo, press `r` to repair Billing's lane and watch the tree change. Then press `→` twice and
`r` again to see Quality's circle, and `e` to export it.

## The folder
The program works in one folder. Put each layer's file list there as `NAME.layer`, in UTF-8:

    # A comment has a line to itself.
    file   14.38 Windows\System32\msvcp140.dll
    need   14.38 Windows\System32\msvcp140.dll
    folder Users\Public\Desktop
    delete Program Files\Internet Explorer

`file` supplies a copy, and `need` says that this layer's application only runs with that copy. A
copy is any one word, such as a version or a hash. The path is the rest of the line. `folder` is only
needed for an empty folder, and `delete` takes a file or a folder.

The lanes are saved in `lanes.json` at every change, and exports go to `exports/TEAM.txt`.

## Keys
The top of a lane is its highest layer.

| Key | What it does |
|-|-|
| `←` `→` `↑` `↓` | Choose a team and a layer. In the tree, move, and close or open a folder |
| `+` `-`, or Shift with `↑` `↓` | Raise or lower the layer, even while you're in the tree |
| `a` `x` | Add layers to the lane, or take one out |
| `n` `c` `m` `D` | Make, copy, rename or delete a team's lane |
| `r` `e` `u` | Repair the order, export it, undo |
| `l` | Load the folder again, after adding or editing a list |
| `1` `2` `3` | Show the tree, the broken needs, or the rules and any circle |
| Tab, Enter | Go between the lanes and the list below; show every layer's say on a row's path |
| `f` `/` | Show all files, contested ones or just what agents get; find a name |
| `?` `q` | Help, quit |

## What's proved
For any stack of layers, once their lists have been read:

- The highest layer that has a say on a path decides it. A layer has a say if it supplies or deletes
  the path, deletes a folder above it, or has a file in place of such a folder.
- A deletion never hides a file of its own layer or of a higher one.
- A need is listed as broken exactly when the desktop doesn't get that copy.
- A repaired order has the same layers and meets every need. A stack that works keeps its order.
- Repair only finds no order when none works.
- A circle has no way out: each layer that one of its rules puts on top is held down by another.

It's also proved that a change or an undo whose save fails leaves the lanes on the screen as they
were. What the save writes is only tested.

## What's only tested
Reading the lists and matching their paths, the tree, deriving the rules that a circle is made of,
finding a circle whenever there is one, the exports' text and the whole screen. The tree, the rules,
repair and exports are compared with a slow model that installs the layers on an empty disk, in every
order. Saving is tested with a full disk, power cuts and two runs at once.

test/large.stet runs the built program on 42 layers with 700,000 files and 40,000 needs. There it
takes about 2 s to start and 0.3 s to move a layer, in about 230 MB.
