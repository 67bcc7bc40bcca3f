# Notes

## Open questions about the spec
- **Are there folders?** The spec speaks only of paths and contents. Here a folder is just the start of some paths, and takes no room, so an empty folder can't betray a deleted file. One result is that `a` and `a/b` can both be files.
- **What's "few blocks at moderate fullness"?** It's taken to mean that, up to half full, adding or dropping a block moves fewer than 0.75 others on average, and at three quarters full fewer than 2.75, whatever the volume's size. That's an average over paths and salts, so one small volume can be above it. A rename has to rewrite its whole file, since positions come from the name.
- **Must few blocks move when paths are chosen to collide?** It's taken that they needn't. The salt defaults to zeros, and whoever knows it can make each call move thousands of blocks in a half-empty volume. Requiring a salt would stop sources who haven't seen the image, and break callers that give none. Refusing a crowded layout would stop anyone, and refuse some files while there's room.
- **Do paths have to be safe to export on Windows?** Only `/` separates names, so `..\a` and `C:\a` are valid names, and a program that exports them has to check. Refusing them would stop any image that has one from opening.
- **Does the volume have to be on a real device?** The spec calls it simulated, so it's an image in memory, which the caller saves and loads.

## Rules that must always hold
1. Two volumes with the same settings, paths and contents are identical byte for byte, whatever their histories.
2. A contested position always goes to the same block.
3. Adding and then deleting a file restores the earlier image exactly. Nothing that was deleted, overwritten or cut off is left anywhere in it.
4. Every file reads back as it was written, however its blocks have been moved.
5. A call that's refused changes nothing.
6. The checker accepts an image only if it's the one that a fresh rebuild of its files gives.
7. At moderate fullness, ordinary calls move few blocks.
8. No call panics or runs for ever, whatever image, path or `Size` it's given, as long as there's enough memory.

## Other rules
- A path has no empty name, no name that's `.` or `..`, and no NUL. It has no length limit. Paths are compared by their bytes, so case and Unicode forms matter.
- Every file takes at least one block, and its path and 16 more bytes count toward its size. So a rename to a longer path can fail on a full volume.
- Replacing or renaming a file needs room only for the result, and not for a second copy.
- Renaming a file to its own path fails with `:already_exists`.
- `append`, `write_at` and `resize` don't create a file. `write_at` with no bytes does nothing, even past the end.
- Gaps take room like any other bytes, so a file's blocks don't show how it was written.
- `read_at` returns fewer bytes, or none, at the end of a file. `has` returns false for a bad path.
- No failure holds a path or contents, so logging one can't name a source.
- `open` refuses an image that fails the check, and doesn't repair it.
- `:broken_file` names a leftover block, and not the whole file beside it. Of two copies of a block, it names one that a read wouldn't reach.
