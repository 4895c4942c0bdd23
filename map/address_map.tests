import random

fn AddressMap.compact(edit self) {
  while @compact_next() is not none {}
}

test "a newer segment hides only the addresses that it covers" {
  var map = AddressMap(256, 0)
  map.learn([10, 11, 12, 13, 14], 100)
  map.learn([9, 11, 13], 200)
  expect List.filled_by(8, i => map.guess(u32(8 + i))) == [none, 200, 100, 201, 102, 202, 104, none]
}

test "the newest wins between points and long segments" {
  var map = AddressMap(256, 0)
  for address in 1..=4 { map.learn([u32(address)], u32(address * 10)) }
  map.learn([1, 3], 100)
  map.learn([3], 200)
  map.learn([4], 300)
  expect List.filled_by(5, i => map.guess(u32(i))) == [none, 100, 20, 200, 300]
}

test "a run can end on the last page that there can be" {
  var map = AddressMap(512, 4)
  map.learn([254, 255, 256], u32.max_value() - 2)
  expect map.guess(255) == u32.max_value() - 1
  expect map.guess(256) == u32.max_value()
}

test "compaction drops a hidden segment, cuts a partly hidden one and makes a point of a remnant" {
  var map = AddressMap(256, 0)
  map.learn([0, 1, 2], 100)
  map.learn([10, 11, 12, 13, 14], 200)
  map.learn([20, 21], 300)
  map.learn([0, 1, 2], 400)
  map.learn([12, 20], 500)
  expect map.census() == Census { addresses: 10, segments: 5, overlaps: 5 }
  expect map.bytes == 32 + 5 * 9

  // The cut segment gains one byte of bitmap.
  map.compact()
  expect map.census() == Census { addresses: 10, segments: 4 }
  expect map.bytes == 32 + 9 + 9 + 10 + 5
  expect map.guess(13) == 203 and map.guess(12) == 500 and map.guess(21) == 301
}

test "a group compacts itself once it has learned enough pages" {
  var map = AddressMap(512, 0, compact_after: 6)
  map.learn([300, 301], 0)
  map.learn([300, 301], 2)
  overlaps = List.filled_by(6, round => {
    map.learn([0, 1], u32(10 + round * 2))
    map.census().overlaps
  })

  expect overlaps == [2, 4, 2, 4, 6, 2]  // The other group's two stay.
}

pub const test_capacity = 600

// Run n starts at page n * run_spacing, so a guess shows which run it came from.
pub const run_spacing = 1000

pub fn random_run(edit rng: random.Rng) -> List<u32> {
  var run = List<u32>(), address = rng.below(test_capacity)
  (size, widest_step) = (1 << rng.below(9), 1 << rng.below(7))
  while run.size < size and address < test_capacity {
    run.push(u32(address))
    address += 1 + rng.below(widest_step)
  }

  run
}

fn expect_near(guess: Int, address: u32, runs: [List<u32>], max_miss: u8) {
  run = runs[guess / run_spacing]
  position = run.find(address) else panic("the segment covers an address that its run lacks")
  expect guess % run_spacing < run.size
  expect (guess % run_spacing - position).abs() <= max_miss
}

fn added_up_size(map: AddressMap) -> Int { map.groups.sum(each_group => each_group.memory_size()) }

// Checks every segment, hidden or not, and the guess for every address.
fn expect_map_of(map: AddressMap, runs: [List<u32>], max_miss: u8) {
  expect map.bytes == added_up_size(map)
  for index, each_group in map.groups {
    each_group.each_segment((fitted, covered) => {
      var members = List<u8>()
      covered.append_to(edit members)
      for offset in members {
        expect_near(fitted.page_at(offset), u32(index * 256 + offset), runs, max_miss)
      }
    })
  }

  var newest_run = Map<u32, Int>()
  for number, run in runs {
    for address in run { newest_run[address] = number }
  }

  for address in 0..test_capacity {
    guess = map.guess(u32(address))
    expect guess.map(page => Int(page) / run_spacing) == newest_run.get(u32(address))
    if guess is some(page) { expect_near(page, u32(address), runs, max_miss) }
  }
}

test "every segment is within max_miss, and each address finds its newest run" (seed: Int) {
  var rng = random.new(seed), runs = List<List<u32>>()
  max_miss = u8((1 << rng.below(9)) - 1)
  var map = AddressMap(test_capacity, max_miss, compact_after: each(none, 1, 100))
  for number in 0..1 + rng.below(60) {
    runs.push(random_run(edit rng))
    map.learn(runs[number], u32(number * run_spacing))
  }

  expect_map_of(map, runs, max_miss)

  guesses = List.filled_by(test_capacity, address => map.guess(u32(address)))
  map.compact()
  expect_map_of(map, runs, max_miss)
  expect map.census().overlaps == 0
  for address, guess in guesses { expect map.guess(u32(address)) == guess }
}

fn slow_guess(first_guess: Int, slope: Int, distance: Int) -> Int {
  first_guess + (distance * slope + 128) / 256
}

// How many addresses a line serves from `run[start]` on, where `run[i]` is on page i.
fn slow_length(run: [u32], start: Int, first_guess: Int, slope: Int, max_miss: u8) -> Int {
  for page in start..run.size {
    guess = slow_guess(first_guess, slope, run[page] - run[start])
    is_served = (guess - page).abs() <= max_miss and 0 <= guess < run.size
    if not is_served or run[page] / 256 != run[start] / 256 { return page - start }
  }

  run.size - start
}

// Tries every first guess and every slope, and returns the best line's guesses.
fn slow_line(run: [u32], start: Int, max_miss: u8) -> List<Int> {
  var lines = List<(Int, Int, Int)>()
  for first_guess in start - max_miss..=start + max_miss {
    for slope in 1..=256 {
      lines.push((slow_length(run, start, first_guess, slope, max_miss), first_guess, slope))
    }
  }

  longest = lines.map(((length, _, _)) => length).max() else panic("there are lines")
  width = Int(run[start + longest - 1] - run[start])
  chord = if width == 0 { 256 } else { ((longest - 1) * 256 + width / 2) / width }
  (_, first, best_slope) = lines
      .filter(((length, _, _)) => length == longest)
      .min_by(((_, guess, slope)) => ((guess - start).abs(), -guess, (slope - chord).abs()))
    else panic("one is the longest")

  run[start..start + longest].map(address => slow_guess(first, best_slope, address - run[start]))
}

// Stretches that are each dense or sparse, and regular or not, so that the run bends both ways.
fn bent_run(edit rng: random.Rng) -> List<u32> {
  var run = List<u32>(), address = rng.below(test_capacity)
  for _ in 0..1 + rng.below(12) {
    (stride, jitter) = (1 + rng.below(1 << rng.below(7)), 1 << rng.below(3))
    for _ in 0..1 + rng.below(1 << rng.below(8)) {
      if address < test_capacity { run.push(u32(address)) }
      address += stride + rng.below(jitter)
    }
  }

  run
}

test "each line is the longest of all, and then the one that starts nearest its page" (seed: Int) {
  var rng = random.new(seed)
  for _ in 0..4 {
    (run, max_miss) = (bent_run(edit rng), u8(rng.below(2 << rng.below(6))))
    var expected = List<Int>(), segments = 0
    while expected.size < run.size {
      expected.append(slow_line(run, expected.size, max_miss))
      segments += 1
    }

    var map = AddressMap(test_capacity, max_miss)
    map.learn(run, run_spacing)
    expect map.census().segments == segments
    for i, address in run { expect map.guess(address) == u32(run_spacing + expected[i]) }
  }
}

test "a compaction is the same as flattening every group" (seed: Int) {
  var rng = random.new(seed), map = AddressMap(test_capacity, 2, compact_after: each(none, 100))
  for number in 0..60 {
    map.learn(random_run(edit rng), u32(number * run_spacing))
    if rng.chance(0.5) { continue }

    var expected = copy map.groups
    for edit each_group in expected { each_group.flatten() }
    map.compact()
    expect map.groups == expected and map.bytes == added_up_size(map)
  }
}
