// Words for claims about lists of addresses and offsets.

// Each item is greater than those before it.
pub spec fn ascends<T: Exact + Ordered>(items: [T]) -> Bool {
  every j in 0..items.size {
    every i in 0..j { items[i] < items[j] }
  }
}

pub spec fn has_no_repeats<T: Exact + Equal>(items: [T]) -> Bool {
  every j in 0..items.size {
    every i in 0..j { items[i] != items[j] }
  }
}
