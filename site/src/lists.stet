// What claims say of any list.

pub spec fn has_no_repeats<T: Equal>(items: [T]) -> Bool {
  every a in 0..items.size {
    every b in 0..a { items[a] != items[b] }
  }
}
