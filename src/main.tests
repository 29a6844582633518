// What the tests in src/scenes share. A scene runs the real main on a simulated machine.
import server/scenarios { HostProcess, becomes_true, run_command }
import ./helpers { tiny }

// Every second commit of a run brings on a checkpoint.
pub const scene_tuning = Tuning { ..tiny, log_blocks: 2 }

// These run a scene on a machine that has no book yet.
pub fn with_real_sizes(scene: fn()) { scenarios.run(main, autostart: false, scene) }

pub fn with_tiny_sizes(scene: fn()) {
  scenarios.run(() => main_with(scene_tuning), autostart: false, scene)
}

// Runs a scene with a book in the folder b, where offers 1 to 3 sell 2 at 100, and 4 sells 2
// at 101.
pub fn with_book(scene: fn()) {
  with_tiny_sizes(() => {
    for command in ["create", "sell 1 100 2", "sell 2 100 2", "sell 3 100 2", "sell 4 101 2"] {
      _ = output_of("b {command}")
    }

    scene()
  })
}

// Adds offers 5 to 7 of owner 7's, on both sides, and offer 10 of owner 8's.
pub fn with_owned_book(scene: fn()) {
  with_book(() => {
    _ = output_of("b run", "sell 5 100 2 7\nbuy 6 90 2 7\nsell 7 99 2 7\nsell 10 100 1 8\n")
    scene()
  })
}

// Adds offer 8, which at 100 would take three pages of offers and still have some left to queue.
pub fn with_large_bid(scene: fn()) {
  with_owned_book(() => {
    _ = output_of("b buy 8 90 12 9")
    scene()
  })
}

pub const reads: List<Text> = ["b levels", "b matches", "b check"]

pub const owned_reads: List<Text> = reads + ["b waiting 7", "b waiting 8", "b trades 7"]

pub fn output_of(arguments: Str, input: Str = "") -> Text {
  result = run_command(arguments, input)
  expect (result.exit_code, result.stderr) == (0, "")
  result.stdout
}

// Sends one change to a run, and waits for its answer.
pub fn send(process: HostProcess, change: Str) {
  answered = process.stdout().count("waiting=")
  process.type_text("{change}\n")
  expect becomes_true(1s, () => process.stdout().count("waiting=") > answered)
}

pub fn match_lines(output: Str) -> List<Str> {
  output.lines().filter(line => line.starts_with("match "))
}
