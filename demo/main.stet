// Two desks at a newsroom get the same tips in different ways, and end up with the same image.
import codec
import pastless { Settings, Volume }
import sha256

// The volume is tiny, so that blocks collide and the whole of it fits on a line.
const settings = Settings { block_count: 12, block_size: 32 }

const harbor = "The dredging contract was signed before the bids came in."
const mayor = "Ask who paid for the trip in March."
const school = "The roof report was rewritten."

// Draws each slot as the first letter of its file's name and its block's number. A block is known
// by its tag, and the tags follow the image's 32-byte header.
fn draw(volume: Volume) -> Text {
  cells = volume.image()[32..][..settings.block_count * 32].chunks(32).map(tag => {
    path = volume.paths().first_where(path => tag.starts_with(owner_of(path))) else return ".."
    "{path.first_bytes(1)}{tag.load_le64(24)}"
  })

  cells.join(" ")
}

fn owner_of(path: Str) -> List<u8> { copy sha256.sha256(concat([settings.salt, path]))[..24] }

fn show(volume: Volume, step: Str, moves: Size) {
  Console.print("  {step.pad_end(24)} {draw(volume)}   {moves} moved")
}

fn first_desk() -> Volume {
  Console.print("The first desk")
  var volume = Volume.new(settings)
  for (path, tip) in [("harbor", harbor), ("mayor", mayor), ("school", school)] {
    moves = volume.create(path, tip)
    show(volume, "create {path}", moves)
  }

  volume
}

fn second_desk() -> Volume {
  Console.print("The second desk")
  var volume = Volume.new(settings)
  var moves = volume.create("draft", school)
  show(volume, "create draft", moves)
  moves = volume.create("withdrawn", "Please forget that I wrote. They know that it was me.")
  show(volume, "create withdrawn", moves)
  moves = volume.create("mayor", mayor)
  show(volume, "create mayor", moves)
  moves = volume.create("harbor", harbor)
  show(volume, "create harbor", moves)
  moves = volume.remove("withdrawn")
  show(volume, "remove withdrawn", moves)
  moves = volume.rename("draft", "school")
  show(volume, "rename draft to school", moves)
  volume
}

fn verdict(image: [u8]) -> Text {
  _ = Volume.open(image) catch damage { return "{damage}" }
  "the image matches a fresh rebuild"
}

fn main() {
  (first, second) = (first_desk(), second_desk())
  Console.print("SHA-256 of the first image:  {codec.hex(sha256.sha256(first.image()))}")
  Console.print("SHA-256 of the second image: {codec.hex(sha256.sha256(second.image()))}")
  Console.print("The checker: {verdict(second.image())}")

  var marked = copy second.image()
  marked[marked.size - 1] = 1
  Console.print("With a mark in its padding: {verdict(marked)}")
}
