# Reviews

## 2027-01-07, at 909de96
I ran the built program on a terminal, and tried:
- 3,000 drawn lanes of up to six layers with deletions, pins and `gone` lines. The sheet agreed on all
  of them with a model of my own that installs every order.
- 2,500 random keys and clicks while resizing, pastes, odd key sequences, and keys while a box is
  open. Nothing panicked, and neither a paste nor a key behind a box changed a lane.
- Two runs at once, and a lanes.json that's empty, cut short, edited by hand or removed.
- Links, byte order marks, UTF-16, odd spellings of paths, odd and 251-byte names, and 24 teams in
  one message.
- Sites of 40 layers with up to 40,000 needs that clash.

### Bugs
**1. `E` replaces the sheet with out-of-date lanes, and doesn't warn.**
- Input: open a copy of the demo in two runs, A and B. In B, select Sales, press `c`, type `Support`
  and Enter, and press `E`. The sheet has Support's four rows. In B, take vc-runtime out of Sales.
  Now press `E` in A.
- Right answer: a sheet of the saved lanes, or a warning that someone else has changed them, as A
  gives for any change. README.md says that `E` exports all the teams, and the ticket is there so that
  no team is skipped. NOTES.md lets an export go by the *lists* as last loaded, but doesn't say so of
  the lanes.
- What it did: A said "Exported 2 teams to exports/teams.csv. Left out Quality (in a circle). Used a
  repaired order for Billing." Support was in lanes.json, but lost its rows and wasn't named. Sales
  was given vc-runtime, which its saved lane no longer had.

**2. A path in curly or single quotes is accepted, and a broken lane is exported as working.**
- Input: Sales has `hardening` above `win`. win's list is `file 1 Program Files\IE\ie.exe`, and
  hardening's is `gone “Program Files\IE”`, as pasted from a mail, or `gone 'Program Files\IE'`, as
  in PowerShell.
- Right answer: the list is refused. NOTES.md says so of a path that has quotes, and it is with `"`.
  With no quotes the lane is "1 broken, no deletion". An apostrophe inside a name, as in
  `Users\O'Neil`, is of course no quote.
- What it did: the lane said "Works", and `E` said "Exported 1 team to exports/teams.csv."

**3. Lanes with many clashing needs take minutes to open.** This takes an unusually tangled site,
though one with no more layers or needs than README.md's large one.
- Input: 40 layers, each with `file V Windows\sN.dll` and `need V Windows\sN.dll` for a random 1,000
  of 2,000 values of N, where V is a random one of three copies. Twelve lanes have all 40, each in
  another order. Each lane is in a circle, with 79,730 rules.
- Right answer: seconds. If every need is for copy 0, and one more layer has all of those, the lanes
  can be repaired. With 26,612 rules each, they open in 4 s, and a move takes 0.4 s.
- What it did: it took 113 s to open, and 11 s to move a layer.

### For the owner to decide
These follow README.md and NOTES.md, or neither rules them out, but each could hurt. I saw them all.
- **Should `E` notice a list that has changed since it was loaded?** Edit a list so that no order
  works, and press `E` without `l`. The team is exported with no warning. That's easy to do just after
  the month's patches.
- **Should the sheet have repaired orders that nobody has looked at?** Take the lane app, win, rt.
  app has `file 1 x.dll` and `file app hosts`, win has `file stock hosts`, and rt supplies and needs
  copy 2 of `x.dll`. The sheet gives win, rt, app, so agents get the stock hosts file, while the tree
  still shows app's. The order rt, app, win would work too, and keep app's. The message only says
  that a repaired order was used.
- **Should a team with no working order stop `E`?** This is NOTES.md's open question. The team loses
  its rows, and the script can't tell that from a deleted team.
- **Should more slips be refused?** With win as in bug 2, each of these says "Works" and is exported:
  `gone Program Files\IE #old`, the same with `# old` and a no-break space beside the `#`,
  `gone 1 Program Files\IE`, `gone $env:ProgramFiles\IE` and `gone PROGRA~1\IE`. So does
  `gone Users\%USERNAME%\x` above a layer that has `Users\bob\x`.
- **Should an empty list be refused?** One that a failed copy has left at 0 bytes loads as a layer with
  no files and no needs, and its lane says "Works".
- **Should `e` withdraw an old export?** If a list stops loading, `e` refuses, and the team's last
  export stays, still saying "this order meets every need".
- **Should a run be able to save its lanes again if lanes.json is removed?** Changes are refused, and
  the `l` that it asks for drops the lanes and the undo history, which were the last copy.
- **Should links out of the folder work?** A list, lanes.json or `exports` that's such a link gives
  "access is denied", and README.md doesn't mention it.
