# Reviews

## 2027-01-07, at 909de96
I ran the built program on a terminal, and tried:
- 3,000 drawn lanes of up to six layers with deletions, pins and `gone` lines. The sheet agreed on all
  of them with a model of my own that installs every order.
- 2,500 random keys and clicks while resizing, pastes, odd key sequences, and keys while a box is
  open. Nothing panicked, and neither a paste nor a key behind a box changed a lane.
- Two runs at once, and a lanes.json that's empty, cut short, edited by hand or removed.
- Links, byte order marks, UTF-16, odd spellings of paths, odd and 251-byte names, and 24 teams in
  one message.
- Sites of 40 layers with up to 40,000 needs that clash.

### Bugs
**1. `E` replaces the sheet with out-of-date lanes, and doesn't warn.**
- Input: open a copy of the demo in two runs, A and B. In B, select Sales, press `c`, type `Support`
  and Enter, and press `E`. The sheet has Support's four rows. In B, take vc-runtime out of Sales.
  Now press `E` in A.
- Right answer: a sheet of the saved lanes, or a warning that someone else has changed them, as A
  gives for any change. README.md says that `E` exports all the teams, and the ticket is there so that
  no team is skipped. NOTES.md lets an export go by the *lists* as last loaded, but doesn't say so of
  the lanes.
- What it did: A said "Exported 2 teams to exports/teams.csv. Left out Quality (in a circle). Used a
  repaired order for Billing." Support was in lanes.json, but lost its rows and wasn't named. Sales
  was given vc-runtime, which its saved lane no longer had.

**2. A path in curly or single quotes is accepted, and a broken lane is exported as working.**
- Input: Sales has `hardening` above `win`. win's list is `file 1 Program Files\IE\ie.exe`, and
  hardening's is `gone “Program Files\IE”`, as pasted from a mail, or `gone 'Program Files\IE'`, as
  in PowerShell.
- Right answer: the list is refused. NOTES.md says so of a path that has quotes, and it is with `"`.
  With no quotes the lane is "1 broken, no deletion". An apostrophe inside a name, as in
  `Users\O'Neil`, is of course no quote.
- What it did: the lane said "Works", and `E` said "Exported 1 team to exports/teams.csv."

**3. Lanes with many clashing needs take minutes to open.** This takes an unusually tangled site,
though one with no more layers or needs than README.md's large one.
- Input: 40 layers, each with `file V Windows\sN.dll` and `need V Windows\sN.dll` for a random 1,000
  of 2,000 values of N, where V is a random one of three copies. Twelve lanes have all 40, each in
  another order. Each lane is in a circle, with 79,730 rules.
- Right answer: seconds. If every need is for copy 0, and one more layer has all of those, the lanes
  can be repaired. With 26,612 rules each, they open in 4 s, and a move takes 0.4 s.
- What it did: it took 113 s to open, and 11 s to move a layer.

### For the owner to decide
These follow README.md and NOTES.md, or neither rules them out, but each could hurt. I saw them all.
- **Should `E` notice a list that has changed since it was loaded?** Edit a list so that no order
  works, and press `E` without `l`. The team is exported with no warning. That's easy to do just after
  the month's patches.
- **Should the sheet have repaired orders that nobody has looked at?** Take the lane app, win, rt.
  app has `file 1 x.dll` and `file app hosts`, win has `file stock hosts`, and rt supplies and needs
  copy 2 of `x.dll`. The sheet gives win, rt, app, so agents get the stock hosts file, while the tree
  still shows app's. The order rt, app, win would work too, and keep app's. The message only says
  that a repaired order was used.
- **Should a team with no working order stop `E`?** This is NOTES.md's open question. The team loses
  its rows, and the script can't tell that from a deleted team.
- **Should more slips be refused?** With win as in bug 2, each of these says "Works" and is exported:
  `gone Program Files\IE #old`, the same with `# old` and a no-break space beside the `#`,
  `gone 1 Program Files\IE`, `gone $env:ProgramFiles\IE` and `gone PROGRA~1\IE`. So does
  `gone Users\%USERNAME%\x` above a layer that has `Users\bob\x`.
- **Should an empty list be refused?** One that a failed copy has left at 0 bytes loads as a layer with
  no files and no needs, and its lane says "Works".
- **Should `e` withdraw an old export?** If a list stops loading, `e` refuses, and the team's last
  export stays, still saying "this order meets every need".
- **Should a run be able to save its lanes again if lanes.json is removed?** Changes are refused, and
  the `l` that it asks for drops the lanes and the undo history, which were the last copy.
- **Should links out of the folder work?** A list, lanes.json or `exports` that's such a link gives
  "access is denied", and README.md doesn't mention it.

## 2027-01-07, at 75f4589
A second review of the same code, so the bugs above still stand. I ran the built program on a
terminal, and tried:
- Invisible characters, copies of several words, and other spellings of a path in a list.
- A full disk, by a limit on file size, under a change, `e` and `E`, and 40 kills and hang-ups among
  saves. Each file stayed whole, and no temporary file was left after the next save.
- The folder replaced, removed or reached by a link that changes, all while in use. Names of files
  that aren't UTF-8, misspelled and repeated keys in lanes.json, and running with no terminal.
- Searching, adding, typing ahead, clicking behind a box, and boxes that overflow 80 by 24.
- 200,000 clashing needs in one folder, 300 layers with 200 pins, a path 5,000 folders deep, and 40
  layers that share 20,000 files. No step took over 1.5 s.

I didn't try a failing sync or a power cut.

### Bugs
**1. A no-break space before a path makes it another path, and a broken lane is exported as working.**
Below, `⍽` stands for U+00A0. Mail and web pages often turn a run of spaces into `space ⍽ space`, so
a pasted list can have it if its columns are lined up, as README.md's and the demo's are.
- Input: Sales has win above crm. crm's list is `file 2 Windows\net.dll` and `need 2 Windows\net.dll`,
  and win's is `file 1 ⍽ Windows\net.dll`.
- Right answer: "1 broken, can repair", as with three plain spaces, or else a refused list. The two
  lines look the same in an editor. The program takes `⍽` for a blank at either end of a line, and
  refuses the list if one comes straight after `gone`.
- What it did: the lane said "Works", and the tree had a second Windows folder. `E` said "Exported 1
  team to exports/teams.csv." and put win above crm, which breaks crm. It's the same if win has
  `file ⍽ 1 Windows\net.dll` or `delete ⍽ Windows\net.dll`.
- With `gone`, nothing on the screen gives it away. Put hardening, with `gone ⍽ Program Files\IE`,
  above a win that has `file 1 Program Files\IE\ie.exe`. The lane should be "1 broken, no deletion",
  but it said "Works", hardening had a `✓`, and `e` and `E` exported it.
- `gone ⍽ %ProgramFiles%\IE` did the same, though NOTES.md's rule 8 says that a list with a variable
  is refused. With plain spaces it is.

### For the owner to decide
These follow README.md and NOTES.md, or neither rules them out, but each could hurt. I saw them all.
- **Should a copy of several words be caught?** Windows gives versions such as
  `10.0.22621.1 (WinBuild.160101.0800)` and `1, 0, 0, 1`. Use either as win's copy in bug 1, with
  plain spaces, and all but its first word becomes part of the path. The lane says "Works", and the
  sheet has the order that breaks crm. That's so even with `C:\` in the middle of the resulting path.
- **Should invisible characters inside a path be refused?** With win supplying IE as in bug 1,
  `gone Program⍽Files\IE` says "Works". So does that path with a zero-width space after it, or a byte
  order mark before it, and so do `gone \\pc\c$\Program Files\IE` and `gone Program Files\IE // old`.
- **Should `/` take wildcards, or say that it doesn't?** In the demo, `*.dll` gives "No files.",
  though `.dll` finds them. Someone who's checking that a kind of file is absent would be misled.
- **Should the selection follow a layer on undo?** In the demo's Billing, select crm, and press `-`,
  `u` and `x`. That takes out billing-portal, since the highlight stays on the row that crm has left.
  Likewise, a click on a layer in another lane selects that lane, but not that layer.
- **Should `a` prefer an exact name?** With layers `office` and `ms-office-addin`, typing `office` and
  Enter adds `ms-office-addin`, which is first in the list.
- **Should a list named `X.LAYER` be loaded, or mentioned?** It's passed over without a word.
- **Is half a minute too long to load a site whose applications need all of their own files?** With
  40 applications of 10,000 files and 11,000 needs each, a base of 150,000 files, and twelve lanes in
  different orders, starting took 33 s, `l` 30 s and a move 2.7 s. That's eleven times the needs of
  README.md's large site, and 1,000 of each application's were for a missing copy.
