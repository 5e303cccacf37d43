# Notes

## Open questions about the spec
- **May two devices on the same rails share a unit?** Read by itself, the rule about depths would
  let two shallow front panels share one. They'd need the same holes and the same space, so the
  editor refuses that. Only a front device and a rear device can share a unit.
- **May a device be deeper than its rack?** The spec speaks only of pairs. The editor takes the
  usable depth as a limit for a single device too, and says that there's no room for a deeper one.

## Rules that must always hold
1. Two devices share a unit only if one is on the front rails, the other is on the rear rails, and
   their depths add up to no more than the rack's.
2. No device reaches above the top unit, below the bottom one, or past the rack's depth.
3. The cursor snaps to the lowest position where the device fits. If there's none, the editor says so.
4. Removing a device frees exactly the units and depth that it held.
5. A placement or a move that's refused changes nothing, and a move never loses or copies a device.
6. The saved file shows what's on the front and the rear of each unit, and opens as the same plan.
7. A save never leaves half a file, and never replaces someone else's changes without asking.
