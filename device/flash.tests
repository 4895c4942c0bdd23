// Each page holds the run's number and its own position in the run.
fn Flash.program_run(edit self, first_page: u32, run: [u32], number: u8) {
  var pages = Batch(2)
  for i, address in run { pages.push(address, [number, u8.wrap(i)]) }
  @program(first_page, run, pages, 0)
}

// Two runs lie side by side in the second block, and both have address 7.
fn flash_with_two_runs(label_reach: u8) -> Flash {
  var flash = Flash(2, 8, 2, label_reach)
  flash.program_run(8, [1, 3, 4, 6, 7], 1)
  flash.program_run(13, [7, 9], 2)
  flash
}

test "a page reads back with its own address" {
  var flash = flash_with_two_runs(each(0, 2, 255))
  expect flash.read_page(14, (contents, label) => contents == [2, 1] and label.address == 9)
  expect flash.reads == 1 and flash.writes == 7
}

test "a label lists its neighbors, as far as it reaches" {
  var flash = flash_with_two_runs(1)
  flash.read_page(10, (_, label) => {
    expect label.find(3) == 9 and label.find(4) == 10 and label.find(6) == 11
    expect label.find(1) is none and label.find(5) is none and label.find(7) is none
    for page in 0..16 { expect label.lists_page(u32(page)) == (9 <= page <= 11) }
  })
}

test "a label stops at the ends of its run" {
  var flash = flash_with_two_runs(255)
  expect flash.read_page(14, (_, label) => label.find(7)) == 13
  expect flash.read_page(13, (_, label) => label.find(6)) is none
  expect flash.read_page(12, (_, label) => label.find(9)) is none
}

type BlockPages = Int where 1 <= it <= 600

test "the size of a label is that of the largest one that a block can hold" (
  pages_per_block: BlockPages,
  label_reach: u8,
) {
  var flash = Flash(1, pages_per_block, 2, label_reach)
  flash.program_run(0, List.filled_by(pages_per_block, address => u32(address)), 1)

  // Each address takes four bytes, and the count for each side takes one.
  sizes = List.filled_by(pages_per_block, page => {
    flash.read_page(u32(page), (_, label) => label.neighbors.size * 4 + 2)
  })

  expect sizes.max() == flash.label_size()
}

test "an erased block is programmed from its start" {
  var flash = flash_with_two_runs(2)
  flash.erase(1)
  flash.program_run(8, [5], 3)
  expect flash.read_page(8, (contents, label) => contents == [3, 0] and label.find(3) is none)
  expect flash.erases == 1
}
