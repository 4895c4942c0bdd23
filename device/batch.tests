test "a buffer yields the newest page of each address, in order" (rounds: List<List<(u32, u8)>>) {
  var buffer = WriteBuffer(2)
  for writes in rounds {
    var model = Map<u32, u8>()
    for (address, value) in writes {
      expect (buffer.get(address) is not none) == model.has(address)
      buffer.put(address, [value, ~value])
      model[address] = value
    }

    for address, value in model {
      expect buffer.get(address) is some(page) and page == [value, ~value]
    }

    buffer.drain((edit batch) => {
      addresses = batch.sort()
      expect addresses == model.keys().sorted()
      for i, address in addresses { expect model.get(address) == batch.page(i)[0] }
    })

    expect buffer.count() == 0
  }
}
