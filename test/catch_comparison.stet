// A program that catches a comparison's failure at the call. It's a script, and not a test, since
// what it checks first is that an importer's code compiles.

import flashmap { Drive, Options, Problem }

type BadTrace { line: Int }

const small = Options { capacity: 100, page_size: 1 }

fn outcome_of_writing(address: Int, label_room: Int?) -> Text {
  options = Options { ..small, label_room }
  reports = flashmap.compare_errors(
    options,
    [0, 4],
    (edit drive) => drive.write(address, "x"),
  ) catch problem {
    return "{problem}"
  }

  reports.map(row => "{row.mapped_addresses} mapped, {row.buffered_addresses} buffered").join("; ")
}

fn read_past_the_end(edit drive: Drive) { _ = drive.read(100) }

fn outcome_of_a_named_workload() -> Text {
  _ = flashmap.compare_errors(small, [0], read_past_the_end) catch Problem(p) { return "{p}" }
  "no failure"
}

fn outcome_of_catching_one_case() -> Text {
  _ = flashmap.compare_errors(
    small,
    [0],
    (edit drive) => drive.write(0, "xyz"),
  ) catch :wrong_page_size(size) {
    return "{size} bytes"
  }

  "no failure"
}

// This workload fails with a Problem or with a failure of its own.
fn outcome_of_a_trace(line: Str) -> Text {
  _ = flashmap.compare_errors(small, [0], (edit drive) => {
    drive.write(line.to_int() else fail BadTrace { line: 1 }, "x")
  }) catch failure {
    return match failure {
      Problem(problem) => "{problem}"
      BadTrace(bad) => "bad line {bad.line}"
    }
  }

  "no failure"
}

fn outcome_of_only_its_own_failure() -> Text {
  _ = flashmap.compare_errors(small, [0], (edit _) => fail BadTrace {
    line: 2,
  }) catch BadTrace(bad) {
    return "bad line {bad.line}"
  }

  "no failure"
}

fn outcome_of_a_workload_that_cant_fail() -> Text {
  options = Options { ..small, label_room: 0 }
  _ = flashmap.compare_errors(options, [0], (edit drive) => drive.compact()) catch problem {
    return "{problem}"
  }

  "no failure"
}

fn check(outcome: Str, expected: Str) {
  if outcome != expected {
    Log.line("expected {expected}, but got {outcome}")
    panic("a comparison had the wrong outcome")
  }
}

fn main() {
  check(outcome_of_writing(0, label_room: 5), "a label needs at least 6 bytes, and the room is 5")
  check(outcome_of_writing(100, label_room: none), "the drive has no address 100")
  check(outcome_of_writing(0, label_room: none), "1 mapped, 0 buffered; 1 mapped, 0 buffered")
  check(outcome_of_a_named_workload(), "the drive has no address 100")
  check(outcome_of_catching_one_case(), "3 bytes")
  check(outcome_of_a_trace("-1"), "the drive has no address -1")
  check(outcome_of_a_trace("one"), "bad line 1")
  check(outcome_of_a_trace("1"), "no failure")
  check(outcome_of_only_its_own_failure(), "bad line 2")
  check(outcome_of_a_workload_that_cant_fail(), "a label needs at least 6 bytes, and the room is 0")
}
