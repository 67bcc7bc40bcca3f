// Runs the example on a simulated machine.
import file_details
import server/scenarios {
  CommandResult, check_all_or_nothing, check_concurrent, main_host, power_loss, read_file_bytes,
  run_command, set_disk_fault,
}
import system { FakeDisk, Rewind }
import ./faults

const readme: [u8] = embed "../README.md"

fn with_desk(scene: fn()) { scenarios.run(main, autostart: false, scene) }

test "README.md shows what the saving example prints" with scenarios {
  commands = [`tips/harbor "Ask about the bids."`, `tips/mayor "Follow the money."`, "tips/harbor"]
  with_desk(() => {
    runs = commands.map(command => "$ stet run -- {command}\n{run_command(command).stdout}")
    expect readme.contains("{runs.join("")}```")
  })
}

test "a deleted tip is in none of the files, and the image is as it was before" with scenarios {
  with_desk(() => {
    expect run_command("a one").stdout == "a: one\n"
    before = read_file_bytes("desk/image")
    expect run_command("b secret").stdout == "a: one\nb: secret\n"
    expect run_command("b").stdout == "a: one\n"
    expect read_file_bytes("desk/image") == before
    expect read_file_bytes("desk/draft") is none and read_file_bytes("desk/update")?.size == 0
  })
}

test "only the owner can read the files, even if the folder was already there" with scenarios {
  with_desk(() => {
    if each(true, false) { main_host().run_function(() => io.make_folders("desk")) }
    for command in ["a one", ""] { expect run_command(command).stdout == "a: one\n" }
    for path in [image_file, draft_file, update_file] {
      expect main_host().run_function(() => file_details.metadata(path, true)?.mode) == 0o600
    }
  })
}

test "a full desk refuses a tip, and no refusal or idle delete changes its image" with scenarios {
  with_desk(() => {
    paths = List.filled_by(64, number => "t{number}")
    for path in paths { expect run_command("{path} x").exit_code == 0 }
    before = read_file_bytes("desk/image")

    full = run_command("t64 x")
    expect full.exit_code == 1 and full.stderr.contains("the volume is 1 block short")
    expect read_file_bytes("desk/image") == before

    listing = paths.sorted().map(path => "{path}: x\n").join("")
    for command in ["nothing", "/t0"] {
      expect run_command(command) == CommandResult { stdout: listing }
      expect read_file_bytes("desk/image") == before
    }

    for command in ["/t0 x", "t0 x y"] {
      refused = run_command(command)
      expect refused.exit_code == 1 and refused.stdout == ""
      expect read_file_bytes("desk/image") == before
    }
  })
}

test "whatever fails, and wherever, a change is made whole or not at all" with scenarios {
  set_time_limit(120s)
  command = each("c three", "a One", "b")
  with_desk(() => {
    for earlier in ["a one", "b {"two".repeat(2000)}"] {
      expect run_command(earlier).exit_code == 0
    }

    check_all_or_nothing(command, reads: [""])
  })
}

test "whatever fails in the first run, its tip is stored whole or not at all" with scenarios {
  with_desk(() => check_all_or_nothing("a one", reads: [""]))
}

// The example never grows, so this program uses its functions on a volume that does. `grow COUNT`
// grows it, and `PATH TEXT` stores a tip. It prints the block count and the tips.
fn use_growing_desk() {
  io.make_private_folders("desk")
  if not io.exists(image_file) { store_empty_image() }
  var volume = start()
  match Env.args().map(arg => "{arg}") {
    ["grow", count] => volume.grow(count.to_int() else panic("the tests give a number"))
    [path, text] => _ = volume.write(path, text)
    else => {}
  }

  save(edit volume)
  tips = volume.paths().map(path => "{path}={volume.read(path).utf8_lossy()}")
  Console.print("{volume.settings().block_count}: {tips.join(" ")}")
}

fn growing_main() -> u8 {
  use_growing_desk() catch e { return io.report(1, "{e}") }
  0
}

fn with_growing_desk(scene: fn()) { scenarios.run(growing_main, autostart: false, scene) }

// A salt of zeros fixes the tips' slots. In 128 blocks, `a` is in the part that growing added.
fn store_unsalted_image() {
  main_host().run_function(() => {
    io.make_private_folders("desk")
    io.save(image_file, Volume.new(Settings { block_count: 64 }).image())
  })
}

test "whatever fails, and wherever, a volume grows whole or not at all" with scenarios {
  set_time_limit(120s)
  with_growing_desk(() => {
    expect run_command("a one").stdout == "64: a=one\n"
    check_all_or_nothing("grow 66", reads: [""])
  })
}

// A run syncs once for its folder, 7 times to start, 4 times to store its update and once to open
// the image. The next is `image.sync()` in `write_pages`.
const syncs_before_image_sync = 13

test "a tip outlasts a failed sync of the grown image, a start and a power loss" with scenarios {
  with_growing_desk(() => {
    store_unsalted_image()
    expect run_command("a one") == CommandResult { stdout: "64: a=one\n" }
    set_disk_fault(:error_after(syncs_before_image_sync))
    failed = run_command("grow 128")
    expect failed.exit_code == 1 and failed.stderr.contains("desk/image")

    // The pages were written first, so the fault didn't come as the image was opened.
    expect read_file_bytes("desk/image")?.size == Settings { block_count: 128 }.image_size()

    set_disk_fault(:ok)
    expect run_command("") == CommandResult { stdout: "128: a=one\n" }
    power_loss()
    expect run_command("") == CommandResult { stdout: "128: a=one\n" }
  })
}

test "eight tips outlast any fault in growing, another try and a power loss" with scenarios {
  set_time_limit(120s)
  with_growing_desk(() => {
    store_unsalted_image()
    for number in 0..8 { expect run_command("t{number} tip{number}").exit_code == 0 }
    tips = List.filled_by(8, number => "t{number}=tip{number}").join(" ")
    small = CommandResult { stdout: "64: {tips}\n" }
    large = CommandResult { stdout: "128: {tips}\n" }

    grown = simulate(() => run_command("grow 128"))
    next = run_command("")
    expect next == large or (next == small and grown.exit_code != 0)
    expect run_command("grow 128") == large
    power_loss()
    expect run_command("") == large
  })
}

test "no series of faults loses what a save or a start has reported" (seed: u16)
    with Fs, Disk, FileInfo, FileControl, Rewind = FakeDisk.new() {
  faults.expect_no_loss(each(1000, 4096, 5000), seed, start, save)
}

test "after a crash, the next start leaves no update behind, and later saves work" with scenarios {
  with_desk(() => {
    expect run_command("a one").exit_code == 0
    before = read_file_bytes("desk/image")
    _ = simulate(() => run_command("b secret"))

    expect run_command("").exit_code == 0
    for name in ["desk/draft", "desk/update"] { expect read_file_bytes(name)?.size == 0 }
    for later in ["c three", "b", "c"] { expect run_command(later).exit_code == 0 }
    expect read_file_bytes("desk/image") == before
  })
}

test "two runs at once act as if one came after the other" with scenarios {
  with_desk(() => {
    expect run_command("a one").exit_code == 0
    check_concurrent("b two", each("c three", "a"))
  })
}
