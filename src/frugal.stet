// For the many short lists that make up much of a backbone's memory.

// Like `push`, but the list grows in four steps where it would have doubled.
pub fn push<T: Plain>(edit items: List<T>, item: T) {
  size = u64(items.size)
  if size >= 32 and size.trailing_zeros() >= size.bit_width() - 3 {
    items.reserve_exact(1 << (size.bit_width() - 3))
  }

  items.push(item)
}
