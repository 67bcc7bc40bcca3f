// Runs the example on a simulated machine.
import server/scenarios { check_all_or_nothing, check_concurrent, read_file_bytes, run_command }

const readme: [u8] = embed "../README.md"
const source: [u8] = embed "main.stet"

test "README.md shows this program" {
  expect readme.contains(source.replace("import pastless", "import newsroom/pastless"))
}

fn with_desk(scene: fn()) { scenarios.run(main, autostart: false, scene) }

test "a deleted tip is in none of the files, and the image is as it was before" with scenarios {
  with_desk(() => {
    expect run_command("a one").stdout == "a: one\n"
    before = read_file_bytes("desk/image")
    expect run_command("b secret").stdout == "a: one\nb: secret\n"
    expect run_command("b").stdout == "a: one\n"
    expect read_file_bytes("desk/image") == before
    expect read_file_bytes("desk/draft") is none and read_file_bytes("desk/update")?.size == 0
  })
}

test "whatever fails, and wherever, a change is made whole or not at all" with scenarios {
  set_time_limit(120s)
  command = each("c three", "a One", "b")
  with_desk(() => {
    for earlier in ["a one", "b {"two".repeat(2000)}"] {
      expect run_command(earlier).exit_code == 0
    }

    check_all_or_nothing(command, reads: [""])
  })
}

test "so is the first, which stores the whole image" with scenarios {
  with_desk(() => check_all_or_nothing("a one", reads: [""]))
}

// Grows the volume if it's given an argument, and prints its size and its tips.
fn grow_desk() {
  io.make_private_folders("desk")
  var volume = start()
  if not volume.has("a") { volume.create("a", "one") }
  if not Env.args().is_empty() { volume.grow(66) }
  save(edit volume)
  Console.print("{volume.settings().block_count}: {volume.read("a").utf8_lossy()}")
}

fn growing_main() -> u8 {
  grow_desk() catch _ { return 1 }
  0
}

test "so is growing, which the same steps save by lengthening the image" with scenarios {
  set_time_limit(120s)
  scenarios.run(growing_main, autostart: false, () => {
    expect run_command("").stdout == "64: one\n"
    check_all_or_nothing("grow", reads: [""])
  })
}

test "after a crash, the next start leaves no update behind, and later saves work" with scenarios {
  with_desk(() => {
    expect run_command("a one").exit_code == 0
    before = read_file_bytes("desk/image")
    _ = simulate(() => run_command("b secret"))

    expect run_command("").exit_code == 0
    for name in ["desk/draft", "desk/update"] { expect read_file_bytes(name)?.size == 0 }
    for later in ["c three", "b", "c"] { expect run_command(later).exit_code == 0 }
    expect read_file_bytes("desk/image") == before
  })
}

test "two runs at once act as if one came after the other" with scenarios {
  with_desk(() => {
    expect run_command("a one").exit_code == 0
    check_concurrent("b two", each("c three", "a"))
  })
}
