# Desktop Layer Stacker

This is a full-screen terminal program for the technician who builds virtual desktops by stacking
software layers. A higher layer's files hide those below it, so the wrong order can take away the
copy of a file that an application needs.

Each team has a *lane*, which is its layers from the highest to the lowest. The program shows whose
copy of each file wins, and which applications that breaks. It finds an order that works, or tells
you why there's none, and it exports the teams' orders to one sheet for your deployment script.

## From the demo to the sheet
Run these from the top of the project. They build the program, and open a fresh copy of the demo.

    stet build
    rm -rf tmp/site
    cp -r demo tmp/site
    tmp/main tmp/site

You'll see three lanes, with the selected lane's folder tree below them. A `✗` marks a layer that
doesn't get what it needs.

    ╭ ▸ Billing ─────────────╮╭ Sales ──────────────────╮╭ Quality ────────────────╮
    │2 broken, can repair    ││Works                    ││1 broken, in a circle    │
    │✓ hardening             ││  vc-runtime             ││✓ recorder               │
    │✓ crm                   ││✓ crm                    ││✗ softphone              │
    │✗ billing-portal        ││✓ softphone              ││✓ crm                    │
    │✗ softphone             ││  windows-11             ││  windows-11             │
    │  windows-11            ││                         ││                         │
    ╰────────────────────────╯╰─────────────────────────╯╰─────────────────────────╯

1. Press `r` to repair Billing's lane. The bottom of the screen says "Repaired. Mends billing-portal,
   softphone." In the tree, Internet Explorer is no longer removed.
2. Press `→` twice to go to Quality, and press `r` again. It says "No order works: the needs go in a
   circle." The softphone and the recorder need different copies of opus.dll, so you're shown this:

       ↻ softphone must sit above recorder
       ↻ recorder must sit above softphone

3. Press `E`, with Shift, to export the sheet. It says "Exported 2 teams to exports/teams.csv. Left
   out Quality (in a circle)."
4. Press `q` to quit, and run `cat tmp/site/exports/teams.csv` to see the sheet:

       team,position,layer
       Billing,1,billing-portal
       Billing,2,hardening
       Billing,3,softphone
       Billing,4,crm
       Billing,5,windows-11
       Sales,1,vc-runtime
       Sales,2,crm
       Sales,3,softphone
       Sales,4,windows-11

## Keys

| Key | What it does |
|-|-|
| `←` `→` `↑` `↓` | Choose a team and a layer. In the tree, move, and close or open a folder |
| `+` `-`, or Shift with `↑` `↓` | Raise or lower the layer to any place, even while you're in the tree |
| `a` `x` | Add layers to the lane, or take one out. An unpinned one goes just below the top-pinned ones |
| `n` `c` `m` `D` | Make, copy, rename or delete a team's lane. Deleting asks first |
| `r` `e` `u` | Repair the order, export it, or undo |
| `E` | Export all the teams to one sheet |
| `l` | Load the folder again, after you add or edit a list |
| `1` `2` `3` | Show the tree, the broken needs, or the rules and any circle |
| Tab | Go between the lanes and the list below them |
| Enter | Show every layer's say on a row's path |
| `f` | Show all files, the contested ones, or just what agents get |
| `/` | Find a name in the tree |
| `?` `q` | Show the help, or quit |

## Your own layers
The program works in one folder, which you name when you start it. Put each layer's file list there
as `NAME.layer`, in UTF-8. Then press `n` to make a team's lane, and `a` to add layers to it. The
lanes are saved in `lanes.json` at every change.

    # A comment has a line to itself.
    file   14.38 Windows\System32\msvcp140.dll
    need   14.38 Windows\System32\msvcp140.dll
    folder Users\Public\Desktop
    delete Program Files\Internet Explorer
    gone   Program Files\Internet Explorer
    pin    top

A *copy* is any one word, such as a version or a hash, and the path is the rest of the line. Blanks
of any kind part the words. Three kinds of line say what the layer does:
- **`file`** supplies a copy of a file.
- **`folder`** supplies a folder. You only have to list one that's empty.
- **`delete`** hides a file or a folder that lies in lower layers.

The other three are *needs*, and an order *works* if it meets every need of the lane's layers:
- **`need`** says that this layer's application only runs with that copy.
- **`gone`** says that the desktop must have no file or folder at the path. It deletes nothing itself.
  If some layer supplies the path and none would hide it, the lane says "no deletion".
- **`pin top`** says that the layer must sit above every layer that isn't pinned top, and **`pin
  bottom`** below every layer that isn't pinned bottom. Layers with the same pin may be in any order.

## Exports and the sheet
`e` writes the selected lane's working order, or why it has none, to `exports/TEAM.txt`. `E` writes
all the teams to `exports/teams.csv`, in place of the last sheet. Neither touches the other's file.

The sheet is UTF-8 with no byte order mark, and its lines end in CR LF. Teams come from the left, and
each one's layers from the top. A name is quoted if it has to be, as in `"Sales, East",1,crm`. The
sheet only has orders that work, so read the message before you deploy. It names two kinds of team:
- A broken lane that can be repaired gets its repaired order, as with `e`, and stays as it is.
- A lane with no working order, or with a list that isn't loaded, has no rows. The other teams are
  still exported.

The screen and repair go by the lists as they were last loaded. So `e` and `E` write nothing until
you press `l` if someone else has changed the lanes, or if a list has changed, gone or appeared. `e`
looks at its own lane's lists, and `E` at every lane's.

## Slips in a list
Some slips would be read as another path, and could make a broken lane look as if it works. A list
is refused for these, with the line's number and what to change:
- **A remark after a path** is a `#` as a word of its own, in a line that isn't a comment. So a path
  with a lone `#` can't be listed, but `C# Samples` can.
- **A forgotten copy** is one that has a `\` in it, or is `Program` in any case. A copy may have `/`
  or `:`. Other forgotten copies, as in `file My Tools\x.dll`, are taken as written.
- **A copy of several words** shows as a copy that ends in a comma, a path in a `file` or `need` line
  that begins with `(`, or any path with a `:` other than after its drive letter. Write a real folder
  of that kind as `C:\(old)`. Other copies of several words can't be told from a path, so
  `file 1.0 beta x.dll` is copy `1.0` of `beta x.dll`, and a clash over `x.dll` goes unseen.
- **An invisible character** is a no-break space (U+00A0) inside a path, or U+200B or U+FEFF in a copy
  or a path. Other spaces inside a path stay as written, including U+202F and U+2007, and a list may
  begin with a byte order mark.
- **A quoted path** is one that has a `"`, or begins with an apostrophe, a backtick or any language's
  quotation mark. Further in, those others are ordinary characters, as in `C:\'s-Hertogenbosch`.
- **A variable** is a `%` at the start of a path, as in `%SystemRoot%\x.dll`. Write the folder out.
  Write a real folder of that kind as `C:\%odd%`.

## Limits
- Not every slip is caught. `#old`, `// old`, a network path, a variable further in and a short name
  such as `PROGRA~1` are all taken as part of a path.
- An empty list loads, a file named `B.LAYER` is passed over, and a link out of the folder is refused.
- A repaired order that's exported may change who wins a file that nobody needs. The tree only shows
  that after you press `r`.
- A team's old export stays when `e` refuses.
- If lanes.json is removed, `l` drops the lanes.
- `/` takes no wildcards, so look for `.dll` and not `*.dll`.
- Twelve lanes with 40,000 clashing needs, or with 400,000 needs, can take from 20 seconds to two
  minutes to open.

## What's proved
Stet's prover has shown that these hold for every input. They're about the lists as this run last
loaded them, and the lanes as it shows them.

1. **The highest layer decides.** What's at a path is up to the highest layer that supplies it,
   deletes it, deletes a folder above it, or has a file in place of such a folder. A deletion never
   hides a file of its own layer or of a higher one.
2. **A lane's verdict is right.** A lane is judged exactly when all of its lists are loaded, and the
   verdict keeps up with every change, undo and reload. It says truly whether this order works, only
   another does, or none does. The needs that it lists as broken are just those that aren't met.
3. **If no order works, the reason is true.** A needed copy is in none of the lane's layers, or none
   of them would hide a path that's needed gone, or the rules go in a circle. Each rule about which
   layer must sit above which follows from a need, and no rule is left out. A circle has only rules
   that are part of it, and every order breaks one of the needs that it cites.
4. **Repair finds a working order if there is one.** Unless the save fails, the lane ends up with the
   same layers, in an order that meets every need. A lane that already works is left untouched, and
   so are the other teams' lanes.
5. **Only working orders are exported.** A team's export lists such an order, which is the lane's own
   if that works, or else begins by saying that there's none. The sheet, read as CSV, has its first
   line and just those orders, under the exact names, and you get a warning if a team is left out.
   Nothing is exported for a lane with a list that isn't loaded, and exporting never changes a lane.
6. **The folder is read again before an export.** Nothing is written unless lanes.json still has this
   run's lanes, and each list of the exported lanes matches the hash that's kept for it. A list that
   was missing or unreadable has to be so still.
7. **A change or an undo only takes effect once it's saved.** An undo brings back the lanes from
   before the last change. A save never replaces a lanes.json that's damaged, or whose lanes someone
   else has changed. A lane keeps a layer whose list won't load. The program writes nothing but the
   lanes, the exports and the sheet.

The proofs start at the layers that were read, and stop at what's handed to the screen or the disk.
They don't rule out a crash, and don't say that a save or an export will succeed.

## What's only tested
- **Reading the lists is only tested.** That takes in refusing the slips, matching the paths'
  spellings, and that supplying anything inside a folder supplies the folder.
- **The keys and the screen are only tested.** That takes in the tree, the messages, which of several
  circles is shown and that all of it is, and what moving, adding, removing and naming do to a lane.
  So is that repair moves a layer no further than it has to.
- **The rest of an export is only tested.** That's the files' names, the sentences that explain an
  order, the sheet's line endings and quotes, and the teams that its message names.
- **The rest of the check before an export is only tested.** That's whether it reads the right files,
  keeps the hash of the bytes that were loaded, and passes when nothing has changed.
- **What reaches the disk is only tested.** lanes.json has to read back as it was saved. It and the
  sheet have to stay whole through a full or failing disk, a power cut and several runs at once.

The tests draw sites of up to five layers at random. They compare the screen, the exports and the
sheet with a slow model, which installs the layers on an empty disk in every order. Whenever lanes
are saved or loaded, the program checks that the teams' names are usable and differ, and that no lane
has a layer twice.

test/large.stet runs the built program on 42 layers with 700,000 files and 40,000 needs that can all
be met. There it takes 2 to 8 s to start and 0.3 to 1.4 s to move a layer, depending on the machine,
in about 250 MB.

To run the proofs and the tests yourself, use `stet prove --thorough` and
`stet test --thorough --scripts`.
