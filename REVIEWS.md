# Reviews

## 2027-01-07, at 5f2c32f
I ran the built program in a terminal, and found one bug.

### Bug: an Esc that's typed ahead is lost, and what was canceled is then done
It takes an Esc and the next key reaching the program together. At an ordinary typing speed, that
happens while a large plan is being saved.

**Input.** The sample catalog, and a plan with an empty rack A (6U, 1000 mm) followed by 1,000 full
racks like those in test/large.py. A save of it takes about 0.45 s. Type `patch` and Enter, so that
the panel is in hand. Then press Ctrl-S, Esc, `g`, `p`, `u`, Enter and Enter, 150 ms apart.

**Right answer.** Esc cancels the panel, as README.md and the key hints say, and GPU Server 4U is
placed at U1-U4. The same keys at the same speed do that if A is the only rack.

**What it did.** It placed the canceled Patch Panel 24-port at U1, and no server, in 3 runs of 3.
Nothing said that a key was lost, and the next save had the panel.

The same happens to a move and a correction:
- In that plan, with a 1U device at U1 of A, press Enter, Up and Up, and then the same seven keys.
  The device should stay at U1. It was moved to U3, in 3 runs of 3.
- With A as the only rack, press Ctrl-E and `2`. Send Esc and `g` in one write, as a link that stalls
  could deliver them, and then press `p`, `u` and Enter. The ticket says that a canceled correction
  changes nothing (rule 15 in NOTES.md). The rack was renamed `A2pu`.

While the program is idle, an Esc was lost if the next key came 40 ms later, but not 60 ms later. With
300 full racks and keys 100 ms apart, a save was too quick to lose it.

### For the owner to decide
These are as NOTES.md or README.md says, but could hurt a user.
- **A corrected catalog doesn't reach placed devices, and nothing warns of it.** I put Edge Server 1U
  Short (450 mm) and Leaf Switch 25G (460 mm) in U1 of a 1000 mm rack, and then changed the server to
  650 mm in the catalog. The plan reopened with "U1 has 90 mm free", though the two now need 1110 mm.
  A second server was placed as 650 mm, so the rack had one model at two depths.
- **There's no recovery file.** A hangup, or Ctrl-C twice, lost all the work since the last save.
- **Ctrl-R keeps no copy of what it replaces.** The other editor's saved device was gone from the file,
  and the question doesn't say what differs.
- **A correction that's too small for the devices is refused whole,** even its name. This is the open
  question in NOTES.md. The refusals that I tried named the right devices, and changed nothing.

### What else I tried, and found right
- Corrections that are too low or too shallow, and one to just the depth that's needed. Names with
  tabs, control characters, accents, emoji and 200 characters, both kept and edited. Pastes in a form.
- 23 catalogs, with byte-order marks, stray quotes, wrong cell counts and the largest numbers, and 26
  searches with case, accents and punctuation.
- Plans that are empty, cut short or doubled, or have a repeated key, a repeated device, an unknown
  field or the largest numbers. Each bad one was refused and left alone.
- Two editors on one plan, and a plan that's reached through a link, deleted, or loses its folder.
  Another program's write in the middle of a save was noticed in 10 runs of 10. A kill in the middle
  of a save left the old file whole.
- 60 sessions of 1,500 random keys or short runs of keys, on screens as small as 12 by 7. None
  crashed, and each saved plan passed a separate check of its depths, labels and elevation.
- Resizing down to 1 by 1, and Ctrl-Z and `fg` with unsaved changes.
- 5,000 racks of 40 devices opened in 1 s, and took 50 ms a key. 20,000 empty racks took 12 s to open.
  With 50,000 models, pasting 44 KB of the catalog into the search took 1 s. A paste of that size in
  which every word matches every model took 53 s, but I don't think that a user would have one.

I ran as root, so I couldn't try a plan or a folder that the user may not write.

## 2027-01-07, at 5cf867c
A second look at the same code, where the review above didn't go. I ran the built program in a
terminal, and found one small bug. I didn't try the lost Esc again, and it hasn't been mended.

### Bug: a whole name that's pasted can list another model first
It takes a doubled space in the name, and another model with the same words, so it will be rare.

**Input.** A plan with an empty rack A (10U, 1000 mm), and this catalog, with two spaces after `LC` in
its last row:

    model,height_u,depth_mm,mount
    Fiber Panel SC to LC,1,100,front
    Fiber Panel LC  to SC,2,350,front

While browsing, paste `Fiber Panel LC  to SC`, exactly as the catalog has it. Press Enter twice and Ctrl-S.

**Right answer.** The 2U, 350 mm panel is placed at U1-U2. README.md says that a search for a model's
whole name lists that model first, and NOTES.md says so too. It is placed if the same text is typed,
or pasted after Space has opened the list.

**What it did.** It listed Fiber Panel SC to LC first, and placed and saved that, as 1U and 100 mm.
The order of the rows makes no difference.

The wrong panel was also placed with a no-break space or a line break in place of the two spaces, when
the name was typed as the screen shows it. With the line break, pasting the name didn't help either.

### For the owner to decide
No rule forbids these, but they could hurt a user.
- **A no-break space in the search hides a model that's there.** With the sample catalog, I pasted
  `GPU Server 4U` with no-break spaces, as a web page may give it. It looks the same on the screen, but
  the answer was "Nothing in the catalog matches." A Chinese keyboard's wide space does that too. A
  catalog's `C9300‑48P`, with a no-break hyphen, isn't found by `c9300-48p`.
- **Ctrl-R also replaces what was saved after the question came up.** While one editor was asking,
  another opened the plan, placed a panel and saved. Ctrl-R then erased the panel without asking again.
- **A hangup or SIGTERM drops a save that's under way.** With 1,000 full racks, a hangup 0.3 s after
  Ctrl-S left the old file, whole but without the change. One after 0.45 s left the new file.
- **A save splits a plan that has a hard link.** Two editors, one on each name, both said "Saved.", and
  neither was told of the other's change.
- **A long model name pushes the numbers off the status line.** At 80 columns, a name of 120 characters
  and a label hid the unit's free depth, and the lowest fit after "Can't go at".

### What else I tried, and found right
- 120 sessions of 120 random keys, each sent both a key at a time and typed ahead, with a pause around
  each Esc. The screens at those pauses and the saved plans were the same both ways.
- Permissions, as a process that can't override them: a read-only plan or folder, an unreadable plan,
  and a colleague's plan in a sticky folder. Each was refused with a reason, and "Save and quit" stayed
  open. So was a save that was too large for a file size limit, which left the old file whole.
- A save kept the plan's mode, access list and extended attributes. It kept the owner too, unless the
  process wasn't allowed to give a file away.
- A link that's pointed elsewhere, and a folder that's swapped or made again, while the plan is open.
  Paths that are long or not UTF-8, swapped arguments, and one file as both the catalog and the plan.
- Catalogs with CR endings, semicolons, UTF-16, Windows-1252, and depths such as `1.050` and `1,050`.
  Each was refused. An empty file, or one device with no header, opens as an empty catalog.
- Searches in Greek, Turkish, Russian, Chinese and Korean. Odd numbers, tabs and undo in a rack's form.
  Series from `a0099`, `r1.9` and `9`. A correction and the question on quitting, down to 40 by 8.
- With 198,000 labels, Ctrl-F, 13 letters and Enter took under 1 s. After 900 more keys and 15 saves
  the editor held 380 MB. A temporary file that a kill left behind was gone after later saves.
