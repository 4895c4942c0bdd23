// A program that catches a comparison's failure at the call. It's a script, and not a test, since
// what it checks first is that an importer's code compiles.

import flashmap { Options }

fn outcome_of_writing(address: Int, label_room: Int?) -> Text {
  options = Options { capacity: 100, page_size: 1, label_room }
  reports = flashmap.compare_errors(options, [0, 4], (edit drive) => drive.write(address, "x"))
    catch problem { return "{problem}" }

  reports.map(row => "{row.mapped_addresses} mapped, {row.buffered_addresses} buffered").join("; ")
}

fn check(outcome: Str, expected: Str) {
  if outcome != expected {
    Log.line("expected {expected}, but got {outcome}")
    panic("a comparison had the wrong outcome")
  }
}

fn main() {
  check(outcome_of_writing(0, label_room: 5), "a label needs at least 6 bytes, and the room is 5")
  check(outcome_of_writing(100, label_room: none), "the drive has no address 100")
  check(outcome_of_writing(0, label_room: none), "1 mapped, 0 buffered; 1 mapped, 0 buffered")
}
