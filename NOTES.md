# Notes

## Open questions about the spec
- **Are there folders?** The spec speaks only of paths and contents. Here a folder is just the start of some paths, and takes no room, so an empty folder can't betray a deleted file. One result is that `a` and `a/b` can both be files.
- **What's "few blocks at moderate fullness"?** It's taken to mean that, up to half full, adding or dropping a block moves fewer than 0.75 others on average, and at three quarters full fewer than 2.75, whatever the volume's size. A rename has to rewrite its whole file, since positions come from the name.
- **Does the volume have to be on a real device?** The spec calls it simulated, so it's an image in memory, which the caller saves and loads.

## Rules that must always hold
1. Two volumes with the same settings, paths and contents are identical byte for byte, whatever their histories.
2. A contested position always goes to the same block.
3. Adding and then deleting a file restores the earlier image exactly. Nothing that was deleted, overwritten or cut off is left anywhere in it.
4. Every file reads back as it was written, however its blocks have been moved.
5. A call that's refused changes nothing.
6. The checker accepts an image only if it's the one that a fresh rebuild of its files gives.
7. At moderate fullness, ordinary calls move few blocks.
