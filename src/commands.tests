// What the commands' tests share. They run the real main on a simulated machine.
import server/scenarios { CommandResult, read_file_bytes, run_command, write_file }
import ./main as gapring

// Its slots are 43 bytes, and the gap moves after each write.
pub const small_chip = "--pages 3 --page-size 8 --journal 8 --gap-every 1"

// Its pages can hold a mark. Its slots are 47 bytes, and a commit holds three pages.
pub const wide_chip = "--pages 5 --page-size 12 --journal 12 --gap-every 2 --endurance 1000"

pub fn on_new_machine(scene: fn()) { scenarios.run(gapring.main, autostart: false, scene) }

// Runs the scene with a file named chip, which is formatted with these options.
pub fn with_chip(options: Str, scene: fn()) {
  on_new_machine(() => {
    _ = printed("format chip {options}")
    scene()
  })
}

pub fn chip_bytes() -> List<u8> { read_file_bytes("chip") else panic("it was just made") }

// Where a slot's cell is in the file. It follows the label, and has the slot's wear and its bytes.
pub fn cell_start(slot: Int) -> Int {
  page_size = chip_bytes().be32(12) else panic("the label has the page size")
  32 + slot * (4 + 35 + page_size)
}

fn flip_bit(at: Int) {
  var bytes = chip_bytes()
  bytes[at] ^= 1
  write_file("chip", bytes)
}

// Damages the record in a slot, and leaves its wear count alone.
pub fn damage_slot(slot: Int) { flip_bit(cell_start(slot) + 18) }

// Makes a slot's wear count over 16 million.
pub fn damage_wear_count(slot: Int) { flip_bit(cell_start(slot)) }

// The output of a command that has to succeed, with no warning.
pub fn printed(command: Str) -> Text {
  outcome = run_command(command)
  expect outcome.exit_code == 0 and outcome.stderr == ""
  outcome.stdout
}

pub fn failure(exit_code: Int, message: Str) -> CommandResult {
  CommandResult { exit_code, stderr: "gapring: {message}\n" }
}

// Runs a `format` that has to make its chip, but warn of it.
pub fn expect_warning(command: Str, advice: Str = "") {
  warning = "gapring: the chip may wear out early, before a busy page has gone round it{advice}\n"
  expect run_command(command) == CommandResult { exit_code: 0, stderr: warning }
}

// Makes a chip whose slots are 36 bytes and take one write each, and cuts its first commit.
pub fn cut_frail_chip(bytes: Int) {
  expect_warning("format chip --pages 3 --page-size 1 --journal 8 --endurance 1")
  expect run_command("write chip 0=aa 1=bb --cut-after {bytes}").exit_code == 3
  expect run_command("recover chip").exit_code == 4
}

pub const unfinished_line =
  "gapring: the log ends with an unfinished line, which is left for the next run\n"
