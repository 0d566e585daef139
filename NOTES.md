# Notes

## Open questions
- **Is "the exact copy" a particular layer's file, or a particular content?** Taken as content: a
  need names a version or a hash, and any layer that supplies that copy meets it.
- **Are the desktops Windows?** Taken as yes, so paths ignore case, and `\` is the same as `/`.
- **What if one layer has a file where another has a folder?** The higher one decides. A file hides
  what lower layers keep in a folder of its name, as a deletion would.

## Rules that must always hold
1. For each path, the highest layer that supplies or deletes it decides what my agents get.
2. Deleting a folder hides only what lies in lower layers.
3. An application is shown as broken exactly when it doesn't get a copy that it needs.
4. An order that's repaired or exported has the same layers, and meets every recorded need.
5. Repair leaves a stack that already works untouched.
6. I'm told that no order works only when none does, and the circle that I'm shown is the reason.
7. My lanes are never lost: not by a failed save, a second run, or a file list that won't load.
