// A set of the numbers below some limit. Emptying it takes time for its members alone, however
// large the limit is.

import ../order { has_no_repeats }

pub type Worklist { members: List<Size>, is_member: List<Bool> }
  claim has_no_repeats(@members) and every member in @members { member < @is_member.size }
  claim every number in 0..@is_member.size { @is_member[number] == @members.has(number) }

pub fn Worklist.new(limit: Size) -> Worklist {
  claim result.limit() == limit and every number: Int { not result.has(number) }

  Worklist { members: [], is_member: List.filled(limit, false) }
}

pub spec fn Worklist.limit(self) -> Int { @is_member.size }

pub spec fn Worklist.count(self) -> Int { @members.size }

pub spec fn Worklist.has(self, number: Int) -> Bool {
  0 <= number < @limit() and @is_member[number]
}

pub fn Worklist.add(edit self, number: Size) {
  proved require number < @limit()
  claim @limit() == (old self).limit()
  claim every other: Int { @has(other) == (other == number or (old self).has(other)) }

  if @is_member[number] { return }
  @is_member[number] = true
  @members.push(number)
}

// Removes any one member.
pub fn Worklist.pop(edit self) -> Size? {
  claim @limit() == (old self).limit()
  claim every other: Int { @has(other) == (result != other and (old self).has(other)) }
  claim if result is some(number) {
    (old self).has(number) and @count() < (old self).count()
  } else {
    every number: Int { not @has(number) }
  }

  number = try @members.pop()
  @is_member[number] = false
  number
}
