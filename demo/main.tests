test "each pattern stays inside the drive" {
  addresses = addresses_for(each(Pattern.all))
  expect addresses.size > capacity / 2
  expect addresses.all(address => 0 <= address < capacity)
}
