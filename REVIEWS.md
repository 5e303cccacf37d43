# Reviews

## 2027-01-07, at 5f2c32f
I ran the built program in a terminal, and found one bug.

### Bug: an Esc that's typed ahead is lost, and what was canceled is then done
It takes an Esc and the next key reaching the program together. At an ordinary typing speed, that
happens while a large plan is being saved.

**Input.** The sample catalog, and a plan with an empty rack A (6U, 1000 mm) followed by 1,000 full
racks like those in test/large.py. A save of it takes about 0.45 s. Type `patch` and Enter, so that
the panel is in hand. Then press Ctrl-S, Esc, `g`, `p`, `u`, Enter and Enter, 150 ms apart.

**Right answer.** Esc cancels the panel, as README.md and the key hints say, and GPU Server 4U is
placed at U1-U4. The same keys at the same speed do that if A is the only rack.

**What it did.** It placed the canceled Patch Panel 24-port at U1, and no server, in 3 runs of 3.
Nothing said that a key was lost, and the next save had the panel.

The same happens to a move and a correction:
- In that plan, with a 1U device at U1 of A, press Enter, Up and Up, and then the same seven keys.
  The device should stay at U1. It was moved to U3, in 3 runs of 3.
- With A as the only rack, press Ctrl-E and `2`. Send Esc and `g` in one write, as a link that stalls
  could deliver them, and then press `p`, `u` and Enter. The ticket says that a canceled correction
  changes nothing (rule 15 in NOTES.md). The rack was renamed `A2pu`.

While the program is idle, an Esc was lost if the next key came 40 ms later, but not 60 ms later. With
300 full racks and keys 100 ms apart, a save was too quick to lose it.

### For the owner to decide
These are as NOTES.md or README.md says, but could hurt a user.
- **A corrected catalog doesn't reach placed devices, and nothing warns of it.** I put Edge Server 1U
  Short (450 mm) and Leaf Switch 25G (460 mm) in U1 of a 1000 mm rack, and then changed the server to
  650 mm in the catalog. The plan reopened with "U1 has 90 mm free", though the two now need 1110 mm.
  A second server was placed as 650 mm, so the rack had one model at two depths.
- **There's no recovery file.** A hangup, or Ctrl-C twice, lost all the work since the last save.
- **Ctrl-R keeps no copy of what it replaces.** The other editor's saved device was gone from the file,
  and the question doesn't say what differs.
- **A correction that's too small for the devices is refused whole,** even its name. This is the open
  question in NOTES.md. The refusals that I tried named the right devices, and changed nothing.

### What else I tried, and found right
- Corrections that are too low or too shallow, and one to just the depth that's needed. Names with
  tabs, control characters, accents, emoji and 200 characters, both kept and edited. Pastes in a form.
- 23 catalogs, with byte-order marks, stray quotes, wrong cell counts and the largest numbers, and 26
  searches with case, accents and punctuation.
- Plans that are empty, cut short or doubled, or have a repeated key, a repeated device, an unknown
  field or the largest numbers. Each bad one was refused and left alone.
- Two editors on one plan, and a plan that's reached through a link, deleted, or loses its folder.
  Another program's write in the middle of a save was noticed in 10 runs of 10. A kill in the middle
  of a save left the old file whole.
- 60 sessions of 1,500 random keys or short runs of keys, on screens as small as 12 by 7. None
  crashed, and each saved plan passed a separate check of its depths, labels and elevation.
- Resizing down to 1 by 1, and Ctrl-Z and `fg` with unsaved changes.
- 5,000 racks of 40 devices opened in 1 s, and took 50 ms a key. 20,000 empty racks took 12 s to open.
  With 50,000 models, pasting 44 KB of the catalog into the search took 1 s. A paste of that size in
  which every word matches every model took 53 s, but I don't think that a user would have one.

I ran as root, so I couldn't try a plan or a folder that the user may not write.
