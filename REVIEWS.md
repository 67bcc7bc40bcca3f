# Reviews
The three bugs below have since been fixed, and so have the second review's gaps 2 and 4.

## 2027-01-08, at 1df849d

### Bug: saving in place can keep a deleted tip, or leave an image that won't open
It happens when the image was stored whole while the volume had changes that no update had taken. README.md's first example stores it that way, and "Saving in place" says just "Store it whole once. From then on, save in three steps".

**Input.** With `save` as README.md gives it, which takes an update and writes its pages over `stored`:

```stet
var volume = Volume.new(Settings { block_count: 1024 })
volume.create("tips/harbor", "kept")
volume.create("tips/withdrawn", "secret")
var stored = copy volume.image()  // Store it whole once.
volume.remove("tips/withdrawn")
volume.create("tips/new", "new")
save(edit volume, edit stored)
```

**The right answer.** `stored` is the volume's image, with `tips/harbor` and `tips/new` and nothing of `secret`. NOTES.md's rules 3, 9 and 11 say so, and README.md called it proved for every volume after any calls.

**What it did.** No call failed, but `stored` still holds `secret`. It passes `Volume.open`, which lists `tips/withdrawn` with the other two. `Volume.recover(stored, update)` fails with `WrongImage`, so after a crash in that save, README.md's steps couldn't start again.

It happens after growing too, where storing the image whole is tempting, since the update is most of it. Both of these start with 8 blocks of 64 bytes and a salt of zeros.
- Create `a` with `secret`, take an update, grow to 9, store the image whole, remove `a` and save. The stored image opens, and still has `a`.
- Grow to 16, create `b` with `secret`, store the image whole, remove `b` and save. `open` refuses the stored image ("the block in slot 13 isn't part of a whole file"), and so does `recover`.

Each update is what README.md's table says of `take_update`. example/main.stet isn't affected, since it only stores an empty volume whole.

### Gaps for the owner to decide
I saw each of these. README.md or NOTES.md names all but the last.
1. **A damaged tip reads back with no warning.** With one bit changed in the stored contents, `secret` opens as `secreu`. And if a save is cut off and its stored update is later damaged, README.md says to open the image, which gave a file that was part old and part new.
2. **One stray bit locks away every tip.** With a bit set in a vacant slot, `open` refuses the image, and no call gets the healthy files out. Skipping one update and writing the next did the same.
3. **The default salt lets sources stall the volume.** 16,000 chosen paths in 65,536 blocks took 16 s and 64 million moves to create. With another salt they took 0.05 s.
4. **Deleted tips stay in memory by default.** After growing, renaming and removing a tip, its text was still in the process. With `must wipe memory` I found none.
5. **An old update brings a deleted tip back.** `recover` accepted one, given the image from after the tip was removed.
6. **Growing past the memory ends the program,** with any unsaved tips. `grow(1 << 31)` on 4 KiB blocks is in range, and exits with 102.
7. **`..\..\a` is a valid path,** which could escape a folder when exported on Windows.
8. **The host's file times show when the last tip came or went.** The example's desk/image has the time of its last save. "What it doesn't hide" doesn't mention that.

### Tried, with nothing found
- 3,000 random histories of 80 steps, against a Python model written from README.md. It compared every answer, refusal, image and update's bytes. They started with 1 to 40 blocks of 32 to 1,000 bytes, and had growth, full volumes, odd Unicode paths, and images as contents.
- In those, 34,000 recoveries of torn, short and overlong images. Just the right ones were accepted.
- Growing 1 GiB, half full and full, with one huge file, many small ones, paths of 4,000 bytes and blocks of 64 KiB. Each took under 1.5 s, and was recovered from its update. A full volume of 2 million blocks grew in 2.7 s.
- The example, with 30 runs at once, arguments that aren't UTF-8, a full volume, and an image that's cut short, reached through a link, or behind a dangling one.
- A panic and an endless loop, planted in a scratch copy's `Update.from_bytes`. The prover reported both.

## 2027-01-08, at 092dc9d
A second look, mostly at storing a volume. The bug above is still open.

### Bug: one failed sync while saving a grown volume can lose tips that were saved long before
I saw this on Stet's simulated disk, which the example's tests use, and couldn't try it on a real one.

**Input.** Use `start` and `save` from example/main.stet, as README.md's "Growing" says to, on 64 blocks of 4 KiB with a salt of zeros. Each step is a run of its own.
1. Write `a` with `one`, and save. It exits with 0.
2. Grow to 128 and save, and have the sync of desk/image fail. `set_disk_fault(:error_after(13), checks_next_run: false)` does that. It exits with 1.
3. With the disk working again, start. It recovers, lists `a` in 128 blocks, and exits with 0.
4. Call `power_loss()`, or just the disk's `drop_cache()`, and start again.

**The right answer.** `a` reads `one`. README.md says of this save that "recovery works wherever that was interrupted", and that it's tested with a failing disk at each file operation. Step 3 reported success.

**What it did.** Step 4 fails with "the block in slot 102 isn't part of a whole file". The tip is no longer in desk/image and desk/update is empty, so there's nothing to recover from, and the volume doesn't open. The same fault in a save that doesn't grow did no harm.

The project's own kind of test finds it too. With eight tips and `grow(128)`, `check_all_or_nothing("grow", reads: [""])` fails under `--thorough`: "exited with 0 when it was run again, but a power loss then undid its work". The committed test has one tip and grows to 66, and it still passed when I changed only that number to 128.

### Bug: undoing a change by going back to a copy of the volume leaves the tip in the stored image
It ends like the last review's bug, but here the image is only stored whole while it's empty, and every update is written in turn.

**Input.** `save` takes an update and writes its pages over `stored`.

```stet
var volume = Volume.new(Settings { block_count: 1024 })
var stored = copy volume.image()
volume.create("tips/harbor", "kept")
save(edit volume, edit stored)
before = copy volume
volume.create("tips/withdrawn", "secret")
save(edit volume, edit stored)
volume = before  // Undo.
volume.create("tips/new", "new")
save(edit volume, edit stored)
```

**The right answer.** `stored` is the volume's image, with nothing of `secret`, by NOTES.md's rule 9. A `Volume` can be copied like any value, and the caller has followed all of "Saving in place". "What's proved" does say which stored image the proofs need, but nothing says that a copy mustn't be saved.

**What it did.** No call failed, but `stored` opens with `tips/withdrawn` and its text, which the volume doesn't have. With 64 blocks in place of 1,024, `open` refuses it ("differs from a fresh rebuild at byte 188416"). Restoring by `volume = Volume.open(backup)` and then saving keeps the tip too, though that empty update is what README.md's table promises.

### Gaps for the owner to decide
I saw each of these, and none is in the list above.
1. **A deletion's update confirms a guess at the deleted path.** From the update's bytes alone, its offsets and salt picked `tips/source4711` out of 100,000 guesses in under 2 s, for a tip of five blocks. README.md says only that it shows "where one was deleted", and rule 10 that it holds "not even a hash".
2. **Wiping an update with zeros alone can give a torn tip.** If the file isn't also cut to nothing, as the example's is, a shorter update that's stored over it is refused. After a crash in step 2, README.md then says to open the image, which gave a tip of 4,096 new bytes and 5,904 old ones, with no warning. Step 3 just says "wipe".
3. **Blocks smaller than the disk's sector aren't safe if a crash spoils the sector.** With blocks of 64 bytes, I zeroed the 512 bytes around one of an update's pages. `recover` and `open` both refuse that image. README.md gives no advice on the block size.
4. **README.md's first example lets other users read the tips.** tips.img gets mode 0644 under the usual umask. The second example's folder is private.
5. **In the example, one tip can forge or hide another.** It prints a tip's newlines and terminal codes as they are, so the text `x`, a newline and `tips/mayor: forged` lists as two tips.
6. **The example's delete exits with 0 when it deletes nothing,** even for a bad path such as `/tips/a` or `./tips/a`. The only sign is that the tip is still listed.
7. **If desk/image is missing, the example starts an empty volume,** and says nothing.

### Tried, with nothing found
- Every value of every byte of three small images, 519,000 in all. Each that opened was the image of its files, written afresh.
- The example's save without growth, with the disk failing from each of its first 14 syncs on, then a good run and a power loss.
- Moves for 2 to 200,000 blocks, with many salts, beside one large file. The averages were at most 0.65 at half full and 2.19 at three quarters.
- With `must wipe memory`, a search of the process for removed and renamed paths, and for overwritten and cut-off contents, after growing and recovering. None was left, and bench/main.stet runs as fast with it.
- Offsets and sizes of 2^56, and 6,000 random calls in an optimized and a development build, which gave the same images and updates. I didn't run a JavaScript or Wasm build.
- Both of README.md's examples in new projects, by `stet add`, and a release of the second. Their `may edit` lines have to be indented under a line `limits`, which README.md leaves out.
