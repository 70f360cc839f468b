// Lists whose last item is followed by their first, such as the vertices of a polygon.

// Returns the next position in a ring of `size` items.
pub fn after(at: Size, size: Size) -> Size {
  if at + 1 < size { at + 1 } else { 0 }
}

// Keeps one item from each run of equal ones, including a run that wraps around.
pub fn without_repeats<T: Equal + Copy + Owned>(items: [T]) -> List<T> {
  claim every item in result { items.has(item) }
  claim every item in items { result.has(item) }

  var kept = copy items
  kept.dedup()
  if kept.size > 1 and kept[kept.size - 1] == kept[0] { _ = kept.pop() }
  kept
}
