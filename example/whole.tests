// Runs README.md's first example on a simulated machine, whose umask is 022.
import file_details
import server/scenarios { CommandResult, main_host, run_command }

const readme: [u8] = embed "../README.md"
const source: [u8] = embed "whole.stet"
const output = "true\nThe contract was signed before the bids came in.\n"

test "README.md shows the first example and what it prints" {
  expect readme.contains(source.replace("import pastless", "import newsroom/pastless"))
  expect readme.contains(output)
}

test "the first example prints its tip, and only the owner can read its file" with scenarios {
  scenarios.run(main, autostart: false, () => {
    expect run_command("") == CommandResult { stdout: output }
    expect main_host().run_function(() => file_details.metadata("tips.img", true)?.mode) == 0o600
  })
}
