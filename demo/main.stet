// A program that uses the package. It writes four patterns to a drive at several errors, reads
// everything back, and prints what each error saved in RAM and cost in extra reads. Then it ages a
// drive under several budgets, and prints what each one cost in flash writes.

import flashmap { ByteCount, Drive, Options, Report }
import random

const capacity = 65_536
const budgets: List<ByteCount?> = [none, 131_072, 65_536, 32_768, 16_384, 8192]

table Pattern | title: Str {
  sequential  | "Every address in order"
  patchy      | "In order, skipping a third of the addresses at random"
  extents     | "Extents of 1 to 64 pages at random, twice the drive's size in all"
  scattered   | "Single pages at random, twice the drive's size in all"
}

fn addresses_for(pattern: Pattern) -> List<Int> {
  var rng = random.new(1)
  match pattern {
    :sequential => List.filled_by(capacity, address => address)
    :patchy => List.filled_by(capacity, address => address).filter(_ => rng.below(3) > 0)
    :extents => {
      var addresses = List<Int>()
      while addresses.size < 2 * capacity {
        start = rng.below(capacity - 64)
        for address in start..=start + rng.below(64) { addresses.push(address) }
      }

      addresses
    }
    :scattered => List.filled_by(2 * capacity, _ => rng.below(capacity))
  }
}

fn write_and_read_back(edit drive: Drive, addresses: [Int]) {
  for address in addresses { drive.write(address, u32(address).le_bytes()) }
  drive.flush()
  drive.compact()
  for address in 0..capacity { _ = drive.read(address) }
}

// Fills a drive, and then overwrites it with single pages at random.
fn aged_report(map_budget: ByteCount?) -> Report {
  var drive = Drive(Options { capacity, page_size: 4, map_budget })
  for address in addresses_for(:sequential) + addresses_for(:scattered) {
    drive.write(address, u32(address).le_bytes())
  }

  drive.flush()
  for address in 0..capacity { _ = drive.read(address) }
  drive.report()
}

// The table of reports, with each row's budget on its left.
fn print_budgets() {
  labels: List<Text> = ["budget"] + budgets.map(budget => budget?.with_commas() else "none")
  rows = flashmap.format_reports(budgets.map(budget => aged_report(budget)))
  Console.print("A full drive, aged by single pages at random, under several budgets")
  for i, row in rows.lines() { Console.print("{labels[i].pad_start(7)}  {row}") }
}

fn main() {
  for pattern in Pattern.all {
    addresses = addresses_for(pattern)
    reports = flashmap.compare_errors(
      Options { capacity, page_size: 4 },
      [0, 1, 4, 16],
      (edit drive) => write_and_read_back(edit drive, addresses),
    )

    Console.print(pattern.title)
    Console.print(flashmap.format_reports(reports))
  }

  print_budgets()
}
