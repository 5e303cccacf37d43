# Notes

## Open questions about the spec
None.

## Rules that must always hold
1. Two devices share a unit only if one is on the front rails, the other is on the rear rails, and
   their depths add up to no more than the rack's. Two on the same rails never do, however shallow.
2. No device reaches above the top unit, below the bottom one, or past the rack's depth. One that's
   deeper than its rack is refused, even alone in a unit.
3. The cursor snaps to the lowest position where the device fits. If there's none, the editor says so.
4. Removing a device frees exactly the units and depth that it held.
5. A placement or a move that's refused changes nothing, and a move never loses or copies a device.
6. The saved file shows what's on the front and the rear of each unit, and opens as the same plan.
7. A save never leaves half a file, and never replaces someone else's changes without asking. No
   key that's used for editing can agree to that, since it may have been typed ahead.
8. Starting the editor never changes or replaces a plan that exists, even one that someone else has
   only just created.
9. No rack has more than 100 units, whether it came from the form or from a file.
10. A plan that opens has exactly one device for each entry in its file.
11. No two devices in a plan have the same label, ignoring case, whether it was typed, counted up or
    read from a file.
12. A series is placed whole or not at all, and changes no other device.
13. A label stays with its device through every move, save and reopening.
14. Correcting a rack never moves, removes or relabels a device, and changes no other rack.
15. A correction that's refused or canceled changes nothing.
16. What the technician cancels is never done, however fast they type. The only exception is an Esc
    that can't be told from the start of a special key, and README.md says when that is.
17. A placed device whose height, depth or mount differs from the catalog's is never passed over in
    silence.
18. Ctrl-R replaces only the file that the technician was asked about.

## Other rules
- Heights are whole units, and depths are whole millimeters. Both are at least 1. Depths have no
  limit. Nor has a catalog device's height, so one that's taller than any rack is listed with no room.
- Names can't be blank. No two racks, and no two catalog models, have names that differ only in case,
  in the spaces around them, or in how an accent is typed.
- A tab or a line break in a name is shown as a space, and saved as it is.
- The search ignores case. The models whose whole name was typed come first: the one that's spaced as
  typed, then those that look so on the screen, then the rest, in the catalog's order. Next come the
  matches that have every typed word as a whole word, in any order, and then the others. Those two
  groups are each in order of how well their letters match.
- A line break in a pasted search becomes a space, as it's shown. So of two names that differ only by
  a line break for a space, a paste of either lists the one with the space first.
- Only spaces of any kind, tabs and line breaks separate a name's words, so `24` isn't a word of
  "24-port". An accent counts in a whole word, as in a name.
- The catalog's other columns are ignored, and one bad row stops the editor from starting. So does a
  column that's needed and is there twice. A catalog may have no devices.
- A placed device keeps the size that it was placed with, even if the catalog changes later. It's
  compared with the model that has the same name by the rule above, so the spaces inside a name count.
- The first device that differs from the catalog is by the racks' order, then the lowest bottom unit,
  then front before rear. The status has two rows, but takes more if such a warning needs them.
- A device that's picked up stays at its position until it's moved or snapped. One that's carried to
  another rack snaps there. With only one rack, Tab does nothing.
- Being asked whether to quit or to replace the file cancels a search, a device in hand, a form or
  the list of labels. With a series' form, the device in hand goes too.
- A new rack's form starts with the size of the rack that's shown, or else with 42 units and 1,000 mm.
  The first text that's typed or pasted in either field replaces that value. After Backspace, Delete,
  Left, Right, Home or End there, or a readline key that moves or deletes, typing edits it instead.
- A correction offers the rack's size in the same way.
- A new rack or a correction is refused for the first of these: a blank name, bad units, a bad depth,
  another rack's name, and devices that wouldn't fit. If several wouldn't, it names just one, or one
  pair that shares a unit.
- A correction that's too small for the rack's devices is refused whole, its name too.
- A correction that leaves the name's field as it was keeps the name exactly, even its tabs, its line
  breaks and the spaces around it. A name that's edited is taken as the field shows it, and trimmed.
- A correction marks the plan unsaved only if the name, the units or the depth changed.
- Ctrl-S does nothing in a form or the list of labels. Ctrl-Q's "Save and quit" saves the plan
  without what's in the form.
- A label that's typed loses the spaces around it, even no-break ones. One in a file has to be exact,
  so an empty one, or one with a space, is bad.
- A label's field starts with the label, and typing adds to it. Enter on a label that hasn't changed
  doesn't mark the plan unsaved.
- A series' count is offered as a new rack's size is. Ctrl-T does nothing where the device doesn't fit.
- A series is refused for the first of these: its count, a label with no number to count up, the
  earliest label that's bad or taken, and too little room. A label that counts up past 40 characters
  is bad. Every label is checked, even that of a device which wouldn't fit.
- A refusal stays in its form until the text changes.
- Labels are listed with a whole match first, then in the order that Tab shows the racks, then from
  the lowest bottom unit up, front before rear. More typing goes back to the first. Ctrl-F works even
  in a plan with no racks.
- A plan isn't opened if its devices don't fit, if a label is bad or repeated, if its elevation doesn't
  match its devices and their labels, or if it has a field that the editor doesn't know. The racks are
  read in order, each one's devices before its elevation, and the message gives the first fault.
- A plan is created only once the catalog has been read, and no folder is ever made. If its path is a
  link, it's created where that leads. If someone else creates it first, theirs is opened.
- A plan that's read-only still opens.
- A new plan's permissions follow the umask, and a save keeps those of a plan that exists.
- If a replacement of someone else's changes fails, the next save asks again.
- A file has changed if its bytes differ, or if it has been removed. A save of the same bytes is no change.
- Changes are saved only when the technician asks. With unsaved changes, Ctrl-Q and Ctrl-C ask first,
  and a second Ctrl-C discards them. A signal or a closed terminal discards them too. There's no
  recovery file.
