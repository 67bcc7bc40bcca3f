# pastless: a disk without a past

This Stet package stores a newsroom's tips so that their layout doesn't show in what order they arrived, or what was deleted. It's a small file system, called a *volume*, that lives in memory. You store the volume's bytes, called its *image*, wherever you like. The image depends only on the volume's settings and on the paths and contents that it has now.

Nothing is encrypted, so whoever gets the image can read the tips that are in it, and whoever gets two can see what changed. Read [what it doesn't hide](#what-it-doesnt-hide) before you trust it with a source.

## Store and read a tip
In an empty folder, make a program and add the package. Change `../pastless` to the folder that has this page.

```sh
stet new . tool empty
stet add ../pastless newsroom/pastless
```

The package needs no permissions, but your program needs one to save the image. In package.stet, add a `may edit` line, indented under the `limits` line, so that it reads:

```
limits src/main.stet
  may run nothing
  may edit tips.img
```

Replace src/main.stet with this program, which is example/whole.stet.

```stet
import io
import newsroom/pastless { Settings, Volume }

fn main() {
  var volume = Volume.new(Settings { block_count: 1024 })  // It holds 4 MiB.
  volume.create("tips/harbor", "The contract was signed before the bids came in.")
  before = copy volume.image()

  volume.create("tips/withdrawn", "Please forget that I wrote.")
  volume.remove("tips/withdrawn")
  Console.print("{volume.image() == before}")  // true

  io.save_private("tips.img", volume.image())
  reopened = Volume.open(io.read("tips.img"))
  Console.print(reopened.read("tips/harbor").utf8_lossy())
}
```

Run it with `stet run`. It prints:

```
true
The contract was signed before the bids came in.
```

The first line shows that the withdrawn tip left no trace in the image. The second is the other tip, read back from tips.img, which only its owner can read.

That program saves the whole image. For a large volume you can [save in place](#saving-in-place) instead, by writing an *update*, which holds just the pages of the image that changed.

## What's proved
These hold for every volume, whether it was made or opened, with any settings and after any calls. proved.stet states the main rules in terms of the public calls, and pastless.stet has each call's claims.

### Files and images
- **Two volumes are identical byte for byte** if they have the same settings, list the same paths and read the same contents. An image holds only its header and whole files, and every other byte is zero.
- **A contested position always goes to the same block.** Of any two blocks the same one always wins, and a block is only ever past its preferred slot because the slots in between hold blocks that beat it.
- **Adding and then deleting a file restores the earlier image.**
- **A file reads back as it was written,** by any mix of the calls that change it, and a call changes no file but those that it names. `paths` lists all the files with the prefix and nothing else, in order and each once.
- **A file call is refused only when it has to be:** for a bad path, a file that's missing or already there, or too few free blocks. It then changes nothing.
- **`open` accepts an image exactly when it's the one that its files should have.** So one with a leftover or a misplaced block is refused, and an image that was stored whole always opens again. There are no checksums, so a change to a file's contents just makes it another file.
- **Growing loses no file, adds none, and changes no path or contents.** It keeps the block size and the salt, and every added block is free. Only asking for fewer blocks is refused. Asking for fewer, or for the same number, changes nothing.
- **A grown volume's image is that of a volume made with that many blocks** and given the same files, byte for byte.

### Updates
- **Writing each update in turn over the stored image makes it the volume's,** byte for byte. An update has exactly the pages that differ since the last one or were added by growing, each once and by rising offset. Taking it leaves the image as it is.
- **Writing the next update over an image that the volume was [shown](#showing-the-stored-image) makes it the volume's,** byte for byte, whatever it held. That update has exactly the pages that differ from it or lie past its end, and the two rules below hold for it too. Showing leaves the volume's image as it is. It's refused just if the header or the length isn't what the volume's settings give, with as many blocks or fewer, and then it changes nothing.
- **An update and its bytes depend only on the new image and on which pages differ,** and not on what those held or on the calls that changed them.
- **Recovery gives the volume that the update was taken from,** whatever a crash left in the update's pages, even if some of them are missing from the image's end. It refuses an image that's too long, that's missing any other page or part of one, or that differs from that volume's outside the update's pages. Even a forged update can't give a volume that fails the checker.
- **An update's bytes read back as that update,** and the only bytes that are accepted are some update's, with the right length and checksum.

### Any input
**No call panics or runs for ever,** whatever image, update bytes, path or `Size` it's given. That doesn't cover running out of memory, and says nothing of how long a call takes. A `Size` is from 0 to 2^56, and any other number panics in your own code, as does a setting that's out of range. So check one from outside with `Size.of`, `BlockCount.of` or `BlockSize.of`.

### What the proofs assume
**Writing updates and recovering are only proved to work from the right stored image.** That's the volume's image when its last update was taken or, before the first, when it was made, opened or recovered. If it has been shown any since, it's the last of those. Nothing checks this as you save, so keep to [the rule for showing](#showing-the-stored-image).

It's proved that a file is known by 192 bits of the SHA-256 hash of the salt and its whole path, and it's assumed that no two paths share those. Two that did would name one file. The proofs about updates likewise assume that SHA-256 doesn't collide on the two images that they compare. The hash's code is Stet's `sha256`, which is marked as experimental: **no cryptographer has read it.**

## What's only tested
- **The image is in [its format](#the-image).** The proofs take which bits of the hash are kept, each block's preferred slot and priority, and the bytes of the header and of a tag from the code, so they'd hold for other choices too. Histories, with and without growing, are compared after every call with a plain model, on blocks of 32 bytes to 64 KiB. A script takes 256 MiB through two histories.
- **An update's bytes are in [their format](#an-updates-bytes).** The same histories compare them with the plain model.
- **Damage to an update's bytes breaks its checksum.** Each bit of two updates is tried.
- **The saving example makes a change whole or not at all,** and so do its functions when they save a grown volume. A kill, a power loss and a failing disk are tried at each file operation, on a simulated disk and not a real one.
- **Nothing is lost once a save or a start has succeeded,** with that example or with the written steps. Both meet random series of those simulated faults, which also strike during recovery.
- **Only the owner can read the files that the examples create.**
- **Showing an image makes no copy of it,** judging by how much memory it asks for.
- **A small update takes under a millisecond, showing about as long as opening, and growing under ten seconds.** Scripts time them on 1 GiB. The other times and amounts of memory on this page are only measured.
- **Just the valid paths are accepted.** NOTES.md has that rule, and the proofs take it from the code.
- **A refusal gives the right `Problem`, `Damage` or `Mismatch`,** with the right number in it.
- **Few blocks move** at a half and three quarters full, and calls return the right counts of moves.
- **`check` notices damage to the image in memory.** It runs the same checker as `open`, but no call can damage a volume, so all that's proved of `check` itself is that it passes.

To check all this, run `stet prove --thorough` and `stet test --thorough --scripts` in this folder.

## What it doesn't hide
- **The files that are there.** Nothing is encrypted. A date or a serial number in a path gives the order away, and so does appending tips to one file.
- **The difference between two images.** Whoever has yesterday's and today's can see what changed.
- **What an update changed.** It shows which pages differ and what's in them now, so it gives away the newest tips, and where one was deleted. The first after growing, or after showing a smaller image, has nearly every file, and shows the earlier size. It holds the salt too, so guard it as you do the image.
- **Which path was deleted.** A deletion's update can confirm a guess at it, by its offsets and salt.
- **What's in an old update.** Replaying one can bring back a deleted tip, so wipe each once it's written.
- **Hashes in the volume's memory.** Until the next update is taken, the volume knows which pages were touched, though not in what order, and has a hash of what each held at the last, or in an image that it has been shown. That could confirm a guess at a deleted tip.
- **When the last save was.** The host's file times show it.
- **What's under the image.** Some hosts keep overwritten pages anyway, as SSDs, snapshots and copy-on-write file systems do, and neither saving in place nor wiping reaches those. Backups, swap and freed memory keep their own pasts too. `rename`, `grow`, `check`, `open`, `recover` and dropping an update or its bytes free copies of contents, so put `must wipe memory` at the top of your main file to have those zeroed.

## Other limits
- **With blocks smaller than the disk's sector, a crash that spoils a sector may be past recovery,** since it can damage pages that the update doesn't hold.
- **A damaged image isn't repaired.** One stray bit can make `open` refuse it all, and one in a tip's contents goes unnoticed. If a save is cut off and its stored update is then damaged, a tip may open part old and part new.
- **An update's checksum isn't a signature,** so whoever can write the stored update can change the files.
- **Paths that were chosen to collide can make each call move thousands of blocks.** If sources can choose paths, make the salt once from random bytes, with `var salt = [u8(0); 16]` and `salt[..].copy_from(Random.bytes(16))`. That won't stop anyone who has seen the image, since it holds the salt.
- **The whole image has to fit in memory,** and growing needs room for two. Running out ends the program.

## Calls
A path is names joined by single slashes, such as `tips/harbor`. A file call fails with a `Problem`: `:bad_path`, `:missing`, `:already_exists` or `:full(blocks_short)`. Each call that changes a file returns how many moves of blocks it made, which you may ignore.

| Call | What it does |
|-|-|
| `Volume.new(settings)` | Makes an empty volume. The settings are `block_count` (1 to 2^31), `block_size` (32 to 65,536, or else 4,096) and a 16-byte `salt` (or else zeros). |
| `Volume.open(image)` | Loads an image, if it passes the checker that `check` runs. |
| `create(path, bytes)`, `write(path, bytes)` | Add a file. If there's one already, `create` fails and `write` replaces it. |
| `append(path, bytes)`, `write_at(path, offset, bytes)`, `resize(path, size)` | Change a file. Any gap is filled with zeros. |
| `rename(from, to)`, `remove(path)` | A rename never replaces a file. |
| `read(path)`, `read_at(path, offset, size)`, `size(path)`, `has(path)` | Read a file, or ask about it. |
| `paths(prefix)` | Lists paths in sorted order. It scans the whole volume. |
| `image()`, `settings()`, `free_blocks()` | Describe the volume. |
| `check()` | Compares the volume with a fresh rebuild of its files, or fails with a `Damage` that says where they differ. |
| `grow(block_count)` | [Grows](#growing) the volume to that many blocks in all, up to 2^31. Fewer than it has fails with `CannotShrink`. |
| `take_update()` | Gives an `Update` of the pages that differ from when the last was taken, or else from when the volume was made, opened or recovered. If it has been shown an image since, they're the pages that differ from that one. |
| `show_stored(image)` | [Shows](#showing-the-stored-image) the volume the stored image, so that its next update has exactly the pages that differ from it or lie past its end. It fails with a `Mismatch`. |
| `update.pages()` | Lists each `Page`'s `offset` and new `bytes`, by rising offset. There may be none. |
| `update.to_bytes()`, `Update.from_bytes(bytes)` | Keep an update. Bytes that are cut short, lengthened, damaged or wiped fail with `DamagedUpdate`. |
| `Volume.recover(image, update)` | Gives the volume that the update was taken from, if putting its pages into the image gives that volume's image. The image may be cut short, if the update holds every page that's wholly or partly missing. Otherwise it fails with `WrongImage`. |

## Saving in place
Think of the whole image as pages of the block size. Store it whole once, and [show](#showing-the-stored-image) it to the volume. From then on, follow these steps, and sync each write, cut or rename before the next. To *wipe* a file, overwrite it with zeros, and then cut it to nothing.

### To save
1. Take an update.
2. Store its bytes in an empty draft file, and rename that over the stored update.
3. Write its pages over the stored image.
4. Wipe the stored update.

**Only ever store an update in an empty file.** Over anything longer, even zeros, it's refused as lengthened, and a crash in step 3 can then leave a tip part old and part new. The rename keeps a start from using an update that isn't yet on the disk.

Every update that you take has to be written before the next, which won't repeat its pages. So **if a step fails, drop the volume and start again,** as after a crash.

### To start, or to recover from a crash
1. Wipe the draft.
2. Sync the folder, in case a crash came just after the rename.
3. Read the stored update.
4. If there's none, or its bytes are refused, open the image and go to step 10.
5. Otherwise call `Volume.recover` with the image and the update.
6. Going back from the recovered image's last page, find how many in a row the update holds.
7. Overwrite those pages with zeros in the stored image.
8. Cut them off it.
9. Write the update's pages over the stored image, since `recover` only mends the one in memory.
10. Wipe the stored update, even a refused one, since a crash may have cut its wipe short.

Step 4 is safe because a crash can only spoil the update's bytes while the image is whole. Steps 6 to 8 are there because, after a failed sync, a file's new space may keep nothing until it has been cut off.

### The saving example
[example/main.stet](example/main.stet) follows those steps in its functions `save` and `start`, and keeps its files in the folder desk/. To try it in the program that you made above, change `may edit tips.img` to `may edit desk`, and copy it in with the package's full name:

```sh
sed 's|import pastless|import newsroom/pastless|' ../pastless/example/main.stet > src/main.stet
```

A path and a text store a tip, and a path alone deletes it. Each run then lists the tips.

```
$ stet run -- tips/harbor "Ask about the bids."
tips/harbor: Ask about the bids.
$ stet run -- tips/mayor "Follow the money."
tips/harbor: Ask about the bids.
tips/mayor: Follow the money.
$ stet run -- tips/harbor
tips/mayor: Follow the money.
```

It has these limits, and so will your copy:
- It never grows past its 64 blocks, so it holds at most 64 tips.
- It prints tips raw, newlines and terminal codes included, so one tip can pose as two.
- It says nothing when a delete finds no tip.
- If desk/image is missing, it starts an empty volume, and says nothing.
- An image that's already there keeps its mode, even if that lets others read it.

## Showing the stored image
A volume can't see what's stored, so there's one rule: **before you save, call `volume.show_stored(image)` with the stored image, unless this very volume was loaded from it or shown it, and all of its own updates, and nothing else, have been written there since.** So show it after you store the image whole, go back to a copy of the volume, or open a backup. The saving example needn't, since it only saves the volume that it loaded. Without this no call fails, but the update misses pages, and the stored image may keep a deleted tip, lack a new one or not open.

The next update then has exactly the pages that differ from the shown image or lie past its end, and is saved and recovered like any other. You can show it before or after your changes, and if you show several, the last counts. Showing changes no file, keeps no copy, and may take as long as opening. It doesn't stand in for starting again after a crash or a failed save, since what an image reads back as may not be on the disk then.

The image needn't pass the checker, and may have fewer blocks. It's refused, with nothing changed, for a `:bad_header`, a `:wrong_size(size)` for its header, an `:other_block_size`, an `:other_salt` or `:more_blocks(count)` than the volume. So to go back to a backup from before growing, grow it to that count first.

## Growing
`volume.grow(2048)` makes it a volume of 2,048 blocks, with the same block size, salt and files. The added blocks are free at once, even if it was completely full, and its image is the one that it would have if it had been made that large. Asking for the count that it has does nothing. Asking for fewer is refused, even if the files would fit, and a volume never grows by itself.

Save it as you would any other change. The next update has the pages that differ and every added page, even those of zeros, so writing it lengthens the stored image, and recovery works wherever that was interrupted. Growing rebuilds the whole image, so that update is most of it.

## Speed
bench/main.stet measured these on a volume of 1 GiB, in blocks of 4 KiB, with files of one block.

| Fullness | Others moved to add or drop a block | Create and remove a file | Read a file |
|-|-:|-:|-:|
| 50% | 0.6 | 3 to 5 µs | 1 to 3 µs |
| 75% | 2.2 | 5 µs | 2 µs |
| 90% | 7.8 | 9 µs | 2 µs |

Every block can be used, but the last few percent are slow: one file that takes them all is written in 2.5 s. That grows faster than the number of blocks, to 25 s for 2 million. A check takes 1 to 2 s, and memory for a second image and some 200 bytes a block.

On that volume at half full, adding a 2 KB tip and turning its update into bytes takes 30 µs, and gives 11 KB on average. Making the volume takes 0.1 s. Opening or recovering it takes 1.3 s, of which about 0.6 s is for hashing its pages. Showing it an image takes 0.7 s, and the next update then costs only as much as what differs, unless that image has fewer blocks. A volume keeps 35 bytes of hashes and marks for each page, which adds under 1% to its memory with blocks of 4 KiB, and doubles it with blocks of 32 bytes.

Taking that volume to 2 GiB takes 0.5 to 2 s at half full, and about 1 s when it's full. Meanwhile it needs 3 GiB for the two images, and some 200 bytes for each block that's in use. At half full, the next update takes 1 to 3 s and 1.6 GiB of memory, and its bytes take as much again. Small blocks are slower: doubling a half-full volume of 8 million blocks of 32 bytes takes 6 s.

Those times are for paths that nobody chose to collide. An image with 131,072 that do still opens in 0.2 s, but takes 17 s to list.

## The image
Numbers are little-endian, and every byte that isn't described here is zero.

1. **A header** of 32 bytes: `PASTLES1`, the block size and the block count in 4 bytes each, and the salt.
2. **A tag** of 32 bytes for each slot, which is all zeros if the slot is vacant. Otherwise it's the first 24 bytes of the SHA-256 of the salt and the path, and then the block's number in its file, from 1, in 8 bytes.
3. **The slots,** one block each, from the next multiple of the block size.

A file's blocks hold the sizes of its contents and of its path, in 8 bytes each, then the path, and then the contents.

Read a tag as four 64-bit words `a`, `b`, `c` and `n`, and let `s(x)` be the `n`th output of SplitMix64 from the seed `x`. The block's home, or preferred slot, is `s(a) * block_count / 2^64`, rounded down, and its priority is `(s(b), a, b, c, n)`. The layout is what you'd get if the blocks chose in turn, highest priority first, each taking the first vacant slot from its home on and wrapping around.

## An update's bytes
Numbers are little-endian here too.

| Size | What it holds |
|-|-|
| 8 | `PASTUPD1` |
| 32 | The image's header, since a crash may have damaged the stored one |
| 32 | The hash of the whole new image |
| 8 | The number of pages |
| 8 + the block size, for each page | Its offset and its bytes. Offsets rise, and are multiples of the block size inside the image |
| 32 | The SHA-256 of all the bytes before it |

To hash an image, put the SHA-256 of each of its pages in a queue, in order. While there's more than one, take 16 from the front, or all if there are fewer, and add the SHA-256 of those, end to end, at the back. The one that's left is the image's hash.
