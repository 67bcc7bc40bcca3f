# Reviews

## 2027-01-08, at 1df849d

### Bug: saving in place can keep a deleted tip, or leave an image that won't open
It happens when the image was stored whole while the volume had changes that no update had taken. README.md's first example stores it that way, and "Saving in place" says just "Store it whole once. From then on, save in three steps".

**Input.** With `save` as README.md gives it, which takes an update and writes its pages over `stored`:

```stet
var volume = Volume.new(Settings { block_count: 1024 })
volume.create("tips/harbor", "kept")
volume.create("tips/withdrawn", "secret")
var stored = copy volume.image()  // Store it whole once.
volume.remove("tips/withdrawn")
volume.create("tips/new", "new")
save(edit volume, edit stored)
```

**The right answer.** `stored` is the volume's image, with `tips/harbor` and `tips/new` and nothing of `secret`. NOTES.md's rules 3, 9 and 11 say so, and README.md called it proved for every volume after any calls.

**What it did.** No call failed, but `stored` still holds `secret`. It passes `Volume.open`, which lists `tips/withdrawn` with the other two. `Volume.recover(stored, update)` fails with `WrongImage`, so after a crash in that save, README.md's steps couldn't start again.

It happens after growing too, where storing the image whole is tempting, since the update is most of it. Both of these start with 8 blocks of 64 bytes and a salt of zeros.
- Create `a` with `secret`, take an update, grow to 9, store the image whole, remove `a` and save. The stored image opens, and still has `a`.
- Grow to 16, create `b` with `secret`, store the image whole, remove `b` and save. `open` refuses the stored image ("the block in slot 13 isn't part of a whole file"), and so does `recover`.

Each update is what README.md's table says of `take_update`. example/main.stet isn't affected, since it only stores an empty volume whole.

### Gaps for the owner to decide
I saw each of these. README.md or NOTES.md names all but the last.
1. **A damaged tip reads back with no warning.** With one bit changed in the stored contents, `secret` opens as `secreu`. And if a save is cut off and its stored update is later damaged, README.md says to open the image, which gave a file that was part old and part new.
2. **One stray bit locks away every tip.** With a bit set in a vacant slot, `open` refuses the image, and no call gets the healthy files out. Skipping one update and writing the next did the same.
3. **The default salt lets sources stall the volume.** 16,000 chosen paths in 65,536 blocks took 16 s and 64 million moves to create. With another salt they took 0.05 s.
4. **Deleted tips stay in memory by default.** After growing, renaming and removing a tip, its text was still in the process. With `must wipe memory` I found none.
5. **An old update brings a deleted tip back.** `recover` accepted one, given the image from after the tip was removed.
6. **Growing past the memory ends the program,** with any unsaved tips. `grow(1 << 31)` on 4 KiB blocks is in range, and exits with 102.
7. **`..\..\a` is a valid path,** which could escape a folder when exported on Windows.
8. **The host's file times show when the last tip came or went.** The example's desk/image has the time of its last save. "What it doesn't hide" doesn't mention that.

### Tried, with nothing found
- 3,000 random histories of 80 steps, against a Python model written from README.md. It compared every answer, refusal, image and update's bytes. They started with 1 to 40 blocks of 32 to 1,000 bytes, and had growth, full volumes, odd Unicode paths, and images as contents.
- In those, 34,000 recoveries of torn, short and overlong images. Just the right ones were accepted.
- Growing 1 GiB, half full and full, with one huge file, many small ones, paths of 4,000 bytes and blocks of 64 KiB. Each took under 1.5 s, and was recovered from its update. A full volume of 2 million blocks grew in 2.7 s.
- The example, with 30 runs at once, arguments that aren't UTF-8, a full volume, and an image that's cut short, reached through a link, or behind a dangling one.
- A panic and an endless loop, planted in a scratch copy's `Update.from_bytes`. The prover reported both.
