// Lists whose last item is followed by their first, such as the vertices of a polygon.

// Returns the next position in a ring of `size` items.
pub fn after(at: Size, size: Size) -> Size {
  claim result == successor(at, size)

  if at + 1 < size { at + 1 } else { 0 }
}

// The same as `after`, for proofs, whose lists have no limit on their size.
pub spec fn successor(at: Int, size: Int) -> Int {
  if at + 1 < size { at + 1 } else { 0 }
}

pub spec fn predecessor(at: Int, size: Int) -> Int {
  if at > 0 { at - 1 } else { size - 1 }
}

// Keeps one item from each run of equal ones, including a run that wraps around.
pub fn without_repeats<T: Equal + Copy + Owned>(items: [T]) -> List<T> {
  claim every item in result { items.has(item) }
  claim every item in items { result.has(item) }
  claim is_picked(result, items, run_starts(items))
  claim neighbors_differ(result)

  var kept = copy items
  kept.dedup()
  if kept.size > 1 and kept[kept.size - 1] == kept[0] { _ = kept.pop() }
  kept
}

pub spec fn neighbors_differ<T: Exact>(items: [T]) -> Bool {
  (items.size < 2 or items[items.size - 1] != items[0])
    and every i in 1..items.size { items[i - 1] != items[i] }
}

// Whether `picked` has the items at the first few of these positions, which are in order.
pub spec fn is_picked<T: Exact>(picked: [T], items: [T], positions: [Int]) -> Bool {
  picked.size <= positions.size
    and (every i in 0..picked.size {
      0 <= positions[i] < items.size and picked[i] == items[positions[i]]
    })
    and every j in 0..picked.size {
      every i in 0..j { positions[i] < positions[j] }
    }
}

// Where each run of equal items starts.
pub spec fn run_starts<T: Exact>(items: [T]) -> [Int] {
  claim result.size == items.deduped().size and is_picked(items.deduped(), items, result)

  if items.size == 0 { return [] }
  earlier = run_starts(items[..items.size - 1])
  if items.deduped().size > earlier.size { earlier + [items.size - 1] } else { earlier }
}
