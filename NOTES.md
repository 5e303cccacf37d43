# Notes

## Open questions about the spec
None.

## Rules that must always hold
1. Two devices share a unit only if one is on the front rails, the other is on the rear rails, and
   their depths add up to no more than the rack's. Two on the same rails never do, however shallow.
2. No device reaches above the top unit, below the bottom one, or past the rack's depth, even alone
   in a unit.
3. No rack has more than 100 units, and no two devices in a plan have the same label, ignoring case.
   That holds whether they were typed, counted up or read from a file.
4. The cursor snaps to the lowest position where the device fits. If there's none, the editor says so.
5. Removing a device frees exactly the units and depth that it held.
6. What's refused or canceled changes nothing, however fast the technician types. So a series or a
   correction is done whole or not at all. The only exception is an Esc that can't be told from part
   of a terminal's own message, and README.md says when that is.
7. An action changes only what it's about. A move never loses or copies a device or its label, a
   series changes no other device, and a correction changes no device and no other rack.
8. The saved file is never half written. It shows what's on the front and the rear of each unit, and
   opens as the same plan, with its labels and exactly one device for each entry.
9. Someone else's file is replaced only at Ctrl-R, and only as it was when the technician was asked
   about it. No key that's used for editing can agree to that, since it may have been typed ahead.
   Starting the editor never changes a plan that exists, even one that has only just been created.
10. A placed device whose height, depth or mount differs from the catalog's is never passed over in
    silence.

## Other rules
### Sizes and names
- Heights are whole units, and depths are whole millimeters. Both are at least 1. Depths have no
  limit. Nor has a catalog device's height, so one that's taller than any rack is listed with no room.
- Names can't be blank. Two are the same if they differ only in case, in the spaces around them, or in
  how an accent is typed, so the spaces inside a name count. No two racks have the same name, nor do
  two catalog models, and a placed device is compared with the model that has its name.
- A tab or a line break in a name is shown as a space, and saved as it is.

### The catalog and the search
- The catalog's other columns are ignored, and one bad row stops the editor from starting. So does a
  column that's needed and is there twice. A catalog may have no devices.
- The search ignores case. After the whole match that's spaced as typed come those that look so on the
  screen, and then the other whole matches, each in the catalog's order. Next come the matches that
  have every typed word as a whole word, in any order, and then the rest. Those two groups are each in
  order of how well their letters match.
- Only spaces of any kind, tabs and line breaks separate a name's words, so `24` isn't a word of
  "24-port". An accent counts in a whole word, as in a name.
- A line break in a pasted search becomes a space, as it's shown. So of two names that differ only by
  a line break for a space, a paste of either lists the one with the space first.

### The screen
- A device that's picked up stays at its position until it's moved or snapped. With only one rack, Tab
  does nothing.
- Devices go in the order that Tab shows the racks, then from the lowest bottom unit up, front before
  rear. That's the order of the list of labels, after a whole match, and it decides which device is the
  first to differ from the catalog.
- In the list of labels, more typing goes back to the first. Ctrl-F works even in a plan with no racks.
- The status has two rows, but takes more if a warning that the catalog differs needs them.
- Being asked whether to quit or to replace the file cancels a search, a device in hand, a form or
  the list of labels, so a form's text isn't saved. With a series' form, the device in hand goes too.

### Forms
- A new rack is offered the size of the rack that's shown, or else 42 units and 1,000 mm. A series is
  offered a count of 1. A paste replaces an offered number as typing does, and a readline key that
  moves or deletes keeps it to be edited.
- A refusal stays in its form until the text changes.
- A rack whose fields are all good is refused for another rack's name before it's refused for devices
  that wouldn't fit. If several wouldn't, the form names just one, or one pair that shares a unit.
- A correction that leaves the name's field as it was keeps the name exactly, even its tabs, its line
  breaks and the spaces around it. A name that's edited is taken as the field shows it, and trimmed.
- A label's field starts with the label, and typing adds to it. Enter on a label that hasn't changed
  doesn't mark the plan unsaved.
- A label that's typed loses the spaces around it, even no-break ones. One in a file has to be exact,
  so an empty one, or one with a space, is bad.
- A series is refused for the first of these: its count, a label with no number to count up, the
  earliest label that's bad or taken, and too little room. A label that counts up past 40 characters
  is bad. Every label is checked, even that of a device which wouldn't fit.

### The plan's file
- A plan isn't opened if its devices don't fit, if its elevation doesn't match its devices and their
  labels, or if it has a field that the editor doesn't know. The racks are read in order, each one's
  devices before its elevation, and the message gives the first fault.
- A plan is created only once the catalog has been read, and no folder is ever made. If its path is a
  link, it's created where that leads. If someone else creates it first, theirs is opened.
- A new plan's permissions follow the umask. A save keeps those of a plan that exists, and writes
  through a link. A plan opens even if it's read-only.
- A file has changed if its bytes differ, or if it has been removed. If a replacement of someone else's
  changes fails, the next save asks again.
