import ./device/batch { WriteBuffer }

// Each page holds its address and a version.
fn Store.write_version(edit self, addresses: [u8], version: u8) {
  var buffer = WriteBuffer(2)
  for address in addresses { buffer.put(address, [address, version]) }
  buffer.drain((edit pages) => { _ = @write(edit pages) })
}

fn Store.version_of(edit self, address: u8) -> u8? {
  var page = [u8(0); 2]
  if not @read_into(address, edit page) { return none }
  expect page[0] == address
  page[1]
}

test "a near miss costs one extra read, and an unwritten neighbor costs none" {
  var store = Store(AddressMap(256, 2), 18, 16, 2)
  store.write_version([10, 0, 1, 2, 8, 9], 1)
  expect store.map.census().segments == 1

  expect store.version_of(0) == 1 and store.flash.reads == 1
  expect store.map.guess(2) == 1
  expect store.version_of(2) == 1 and store.flash.reads == 3
  expect store.version_of(3) is none and store.flash.reads == 3
  expect store.reads == 2 and store.extra_reads == 1
}

test "a stale copy on the very next page isn't returned" {
  var store = Store(AddressMap(256, 255), 18, 16, 2)
  store.write_version([0, 1, 2, 50], 1)
  store.write_version([49, 50, 51, 200], 2)
  expect store.map.guess(50) == 4  // The stale copy is on page 3, and the newest on page 5.
  expect store.version_of(50) == 2
}

test "reclaiming a block moves only the newest copies, as one run" {
  var store = Store(AddressMap(7, each(0, 1, 255)), 2, 8, 2)
  store.write_version([1, 3], 1)
  store.write_version([2, 3, 4], 2)
  store.write_version([1, 3, 4], 3)
  store.write_version([6], 4)
  expect store.flash.erases == 1 and store.moved_pages == 4
  expect List.filled_by(6, address => store.version_of(u8(address))) == [none, 3, 2, 3, 3, none]

  while store.compact_next() is not none {}
  expect store.map.census().segments == 2
}

test "a page that's moved partway through a batch doesn't hide that batch's version" {
  var store = Store(AddressMap(7, 4), 2, 8, 2)
  store.write_version([0, 1, 2, 3, 4, 5], 1)
  store.write_version([0, 1, 2, 3, 4, 5], 2)
  expect store.moved_pages > 0
  for address in 0..6 { expect store.version_of(u8(address)) == 2 }
}

test "a wholly stale block is erased without being read" {
  var store = Store(AddressMap(7, 4), 3, 4, 2)
  for version in 1..=5 { store.write_version([0, 1, 2, 3], u8(version)) }
  expect store.flash.erases == 3 and store.flash.reads == 0
  expect store.version_of(3) == 5
}
