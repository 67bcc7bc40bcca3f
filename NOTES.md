# Notes

## Open questions about the spec
None.

## Rules that must always hold
1. Two volumes with the same settings, paths and contents are identical byte for byte, whatever their histories.
2. A contested position always goes to the same block.
3. Adding and then deleting a file restores the earlier image exactly. Nothing that was deleted, overwritten or cut off is left anywhere in it.
4. Every file reads back as it was written, however its blocks have been moved.
5. A call that's refused changes nothing.
6. The checker accepts an image only if it's the one that a fresh rebuild of its files gives.
7. At moderate fullness, ordinary calls move few blocks.
8. No call panics or runs for ever, whatever image, update bytes, path or `Size` it's given, as long as there's enough memory.
9. Writing each update in turn over the stored image makes it the volume's image at that update, byte for byte, if the caller keeps README.md's rule for showing it.
10. An update, and its bytes, depend only on the new image and on which pages differ. They show nothing of the order of the calls, and hold nothing of deleted contents, not even a hash.
11. However much of an update was written before a crash, in whatever order, recovery gives exactly the volume that it was taken from. It never gives any other.
12. An update's cost follows the pages that calls have touched since the last, and not the volume's size. The volume keeps no second image, and no copy of deleted contents.
13. Growing loses no file, adds none, and changes no path or contents.
14. A grown volume's image is, byte for byte, that of a volume made with that many blocks and given the same files.
15. With README.md's steps or its example, once a save or a start has reported success, no later crash or power loss loses a saved tip, whatever failed before.
16. Writing the next update over an image that the volume was shown makes it the volume's image, byte for byte, with nothing left of any other tip.
17. A volume keeps no copy of an image that it was shown, and its updates hold none of that image's deleted contents.

## Other rules
- A folder is only the start of some paths, so `a` and `a/b` can both be files.
- "Few blocks" means that, up to half full, adding or dropping a block moves fewer than 0.75 others on average, and at three quarters full fewer than 2.75, whatever the volume's size. That's an average over paths and salts, and paths that were chosen to collide may be slow.
- Only `/` separates names, so `..\a` and `C:\a` are valid ones, and a program that exports them on Windows has to check.
- A path has no empty name, no name that's `.` or `..`, and no NUL. It has no length limit. Paths are compared by their bytes, so case and Unicode forms matter.
- Every file takes at least one block, and its path and 16 more bytes count toward its size. So a rename to a longer path can fail on a full volume.
- Replacing or renaming a file needs room only for the result, and not for a second copy.
- Renaming a file to its own path fails with `:already_exists`.
- `append`, `write_at` and `resize` don't create a file. `write_at` with no bytes does nothing, even past the end.
- Gaps take room like any other bytes, so a file's blocks don't show how it was written.
- `read_at` returns fewer bytes, or none, at the end of a file. `has` returns false for a bad path.
- No failure holds a path or contents, so logging one can't name a source.
- `open` refuses an image that fails the check, and doesn't repair it.
- `:broken_file` names a leftover block, and not the whole file beside it. Of two copies of a block, it names one that a read wouldn't reach.
- An empty update still names its image, so recovering with it refuses any other.
- Update bytes are refused, even with a right checksum, unless their pages are whole, inside the image and in rising order.
- `recover` runs the checker too, and reports an image that fails it as `WrongImage`, with no `Damage`.
- Recovery accepts an image that was cut short if the update holds every page that's wholly or partly missing. It refuses any other short image, even if only zeros are missing, and any that's too long.
- A volume grows only when it's asked to. Asking for the count that it has does nothing, and asking for fewer is refused, even if the files would fit.
- Growing isn't a save. The next update has the pages that differ from the image at the last, and every page past that image's end, even one of zeros. Rules 9 and 11 need those.
- Growing touches every page, so under rule 12 the next update may cost as much as the whole image. So does showing an image with fewer blocks. Showing any other touches just the pages that differ.
- Showing isn't a save, and counts only for the next update. Growing in between doesn't undo it.
- A shown image with several faults is refused for the first of these: its header, its length, its block size, its salt and its count.
