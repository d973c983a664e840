// The helpers for the tests in scenes/, which has a file for each subject. They run the real main
// on a simulated machine, with the innings in the folder "game".
import server/scenarios { CommandResult, read_file_bytes, run_command, write_file }
import ./records { entry_bytes }
import ./tampering { EntryField, offset_of, with_bit_flipped, with_forged_checkpoint }

with scenarios

pub const log = "game/balls.log"
pub const checkpoints = "game/checkpoints"
pub const mark = "game/balls.log.unsynced"

// Runs a command that has to succeed, and returns what it printed.
pub fn scorer(command: Str) -> Text {
  outcome = run_command("game {command}")
  expect outcome.exit_code == 0 and outcome.stderr == ""
  outcome.stdout
}

pub fn failure(exit_code: Int, message: Str) -> CommandResult {
  CommandResult { exit_code, stderr: "scorer: {message}\n" }
}

// Runs the command on a folder that has just these bytes.
pub fn run_on(log_contents: [u8], checkpoint_contents: [u8], command: Str) -> CommandResult {
  write_file(log, log_contents)
  write_file(checkpoints, checkpoint_contents)
  run_command("game {command}")
}

pub fn contents(path: Str) -> List<u8> {
  read_file_bytes(path) else panic("the test made this file")
}

pub fn with_empty_disk(scene: fn()) { scenarios.run(main, autostart: false, scene) }

// Runs the scene on an innings that has this many legal balls, of one run each.
pub fn with_singles(count: Int, scene: fn()) {
  with_empty_disk(() => {
    expect scorer("start") == "started a new innings\n"
    for _ in 0..count { _ = scorer("ball 1") }
    scene()
  })
}

// Runs the scene at 374/3 after one over of six legal balls, whose runs and wickets vary so that a
// score shows which of them it counts.
pub fn with_varied_over(scene: fn()) {
  with_singles(0, () => {
    for ball in ["67 --out", "66", "2", "64 --out", "66 --out", "109"] { _ = scorer("ball {ball}") }
    scene()
  })
}

// Runs the scene at 44/3 in 1.5 overs, with wides or no-balls in both. Over 1 is balls 1 to 9 and
// ends at 36/3, and the next legal ball is the 17th, which finishes over 2.
pub fn with_extras(scene: fn()) {
  with_singles(0, () => {
    for ball in [
      "15 --out", "4 --no-ball", "1 --wide", "0 --out", "1 --no-ball", "4", "6", "4", "1 --out",
      "1 --no-ball", "2 --no-ball", "2", "0", "1", "0", "2",
    ] {
      _ = scorer("ball {ball}")
    }

    scene()
  })
}

pub fn damage_entry(entry: Int, field: EntryField = :runs) {
  write_file(log, with_bit_flipped(contents(log), offset_of(entry, field)))
}

pub fn cut_log_to(entries: Int) { write_file(log, contents(log)[..entries * entry_bytes]) }

// Gives this over's checkpoint the wrong runs, and good checksums.
pub fn forge_runs(over: Int, runs: Int) {
  write_file(checkpoints, with_forged_checkpoint(contents(checkpoints), over, :runs, runs))
}

// The report of a lost end.
pub fn lost_end(entries: Int, checkpointed: Int) -> Text {
  has = if entries == 1 { "1 entry" } else { "{entries} entries" }
  "scorer: the log has lost its end: it has {has}, but a checkpoint was made from {checkpointed}\n"
}

// The warning of a bad last entry.
pub const torn = "scorer: the log's last entry was half-written or damaged, and isn't counted\n"
