// Helpers that run the real main on a simulated machine. The tests that use them are in src/rules/,
// grouped by the rules in NOTES.md that they check.
import server/scenarios { CommandResult, read_file, read_file_bytes, run_command }

pub const recording = "cell pairs 100\n10\n12\n30\n32\n50\n52\n70\n72\n90\n92\ncell quiet 40\n"

// What the file "old" holds at first.
pub const old_text = "keep me"

const mixed_times = """
  # two mixed cells
  unit,spike_time
  b,0
  a, 0.0039999999999999999999
  b,0.004

  a,4.3e-02
  a,0.172
  b,1
  b,2.0005

  """

fn with_program(program: concurrent fn() -> u8, scene: fn()) {
  scenarios.run(
    program,
    autostart: false,
    files: [("in", recording), ("times", mixed_times), ("old", old_text)],
    scene,
  )
}

// The machine has the files "in", "times" and "old".
pub fn with_tool(scene: fn()) { with_program(main, scene) }

// check_all_or_nothing takes an exit code of 0 as a promise that the output survives a power cut.
// A run that warns has withdrawn that promise, so this gives it a code of its own.
fn main_or_warning() -> u8 {
  with Log = system.FakeLog.new() {
    exit_code = main()
    if exit_code == 0 and not Log.lines.is_empty() { 3 } else { exit_code }
  }
}

pub fn with_tool_that_warns(scene: fn()) { with_program(main_or_warning, scene) }

pub fn saved_bytes(name: Str) -> List<u8> { read_file_bytes(name) else panic("nothing was saved") }

// Compresses `recording` into the file "packed".
pub fn save_packed() { expect run_command("compress in -o packed").exit_code == 0 }

pub fn failure(exit_code: u8, message: Str) -> CommandResult {
  CommandResult { exit_code, stderr: "spikes: {message}\n" }
}

// Runs a command with `-o old`. It has to exit with 1 and just this message, and keep that file.
pub fn expect_refusal(command: Str, message: Str) {
  expect run_command("{command} -o old") == failure(1, message)
  expect_old_file()
}

pub fn expect_old_file() { expect read_file("old") == old_text }

pub const four_cells =
  "cell b 501 4ms\n0\n1\n250\n500\ncell a,\"x\" 4000\n17\n42\ncell quiet 1000\ncell empty 0 0.5ms\n"

pub const csv_heading =
  "cell,bins,width_ms,depth,spikes,hz,rate_only,actual,saved_percent,tree_full\n"

pub const four_cells_csv = csv_heading + """
  b,501,4,32,4,2.0,8.406,10.000,-19.0,0
  "a,""x""\",4000,1,32,2,0.5,12.408,16.000,-28.9,0
  quiet,1000,1,32,0,0.0,,,,0
  empty,0,0.5,32,0,,,,,0

  """

// This belongs with src/rules/saving.tests, but needs private names.
test "a file that another run saved meanwhile isn't taken for the new output"
    with Fs, Disk, FileInfo, FileControl = system.FakeDisk.new() {
  io.save("out", "old")
  draft = Draft { size: 3, replaces: io.stat("out") }
  io.save("out", "another's")
  expect not is_in_place("out", draft)
}
