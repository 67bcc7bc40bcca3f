# Notes

## Open questions about the spec
- Should rule 13 cover a crash that spoils a whole sector, when blocks are smaller than the disk's sectors? That may be past recovery today, and README.md gives it as a limit.

## Rules that must always hold
1. Two volumes with the same settings, paths and contents are identical byte for byte, whatever their histories, even if one grew to that size.
2. A contested position always goes to the same block.
3. Adding and then deleting a file restores the earlier image exactly. Nothing that was deleted, overwritten or cut off is left anywhere in it.
4. Every file reads back as it was written, however its blocks have been moved. Growing loses no file, adds none, and changes no path or contents.
5. A call that's refused changes nothing.
6. The checker accepts an image only if it's the one that a fresh rebuild of its files gives.
7. At moderate fullness, ordinary calls move few blocks, whatever the volume's size. Adding or dropping a block moves fewer than 0.75 others up to half full, and fewer than 2.75 at three quarters full. Those are averages over paths and salts, and paths that were chosen to collide may be slow.
8. No call panics or runs for ever, whatever image, update bytes, path or `Size` it's given, as long as there's enough memory.
9. Writing each update in turn over the stored image makes it the volume's image at that update, byte for byte, if the caller keeps README.md's rule for showing it. That's so whatever a shown image held, and nothing is left of any other tip.
10. An update, and its bytes, depend only on the new image and on which pages differ. They show nothing of the order of the calls. They hold no deleted contents, of the volume or of an image that it was shown, and no hash of those. But their offsets and salt can confirm a guess at a deleted path.
11. However much of an update was written before a crash, in whatever order, recovery gives exactly the volume that it was taken from. It never gives any other.
12. An update's cost follows the pages that calls have touched since the last, and not the volume's size. Growing touches every page, and so does showing an image with fewer blocks. The volume keeps no second image, not even one that it was shown, and no copy of deleted contents.
13. With README.md's steps or its example, once a save or a start has reported success, no later crash or power loss loses a saved tip, whatever failed before.

## Other rules
- A path has no empty name, no name that's `.` or `..`, and no NUL. It has no length limit. Paths are compared by their bytes, so case and Unicode forms matter.
- Only `/` separates names, so `..\a` and `C:\a` are valid ones, and a program that exports them on Windows has to check.
- A folder is only the start of some paths, so `a` and `a/b` can both be files.
- Every file takes at least one block, and its path and 16 more bytes count toward its size. So a rename to a longer path can fail on a full volume.
- Replacing or renaming a file needs room only for the result, and not for a second copy.
- Renaming a file to its own path fails with `:already_exists`.
- `append`, `write_at` and `resize` don't create a file. `write_at` with no bytes does nothing, even past the end.
- Gaps take room like any other bytes, so a file's blocks don't show how it was written.
- `read_at` returns fewer bytes, or none, at the end of a file. `has` returns false for a bad path.
- No failure holds a path or contents, so logging one can't name a source.
- `:broken_file` names a leftover block, and not the whole file beside it. Of two copies of a block, it names one that a read wouldn't reach.
- An empty update still names its image, so recovering with it refuses any other.
- Update bytes are refused, even with a right checksum, unless their pages are whole, inside the image and in rising order.
- `recover` reports an image that fails the checker as `WrongImage`, with no `Damage`.
- Showing counts only for the next update, and growing in between doesn't undo it.
- A shown image with several faults is refused for the first of these: its header, its length, its block size, its salt and its count.
