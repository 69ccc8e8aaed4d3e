// Buffers whose memory is all resident from the start. A system supplies a page only when it's
// first written, which can stall a call for milliseconds.

// Returns `size` copies of `item`, with every byte written. test/memory.sh checks this.
pub fn resident_list<T: Plain>(size: Size, item: T) -> List<T> {
  // Reserving first gets the same kind of pages whatever the item is, which `List.filled` doesn't.
  var list = List<T>()
  list.reserve_exact(size)
  list.grow_by(size, item)

  // A call that adds items may skip writing zeros, or write only the tag of a case such as `none`.
  list.fill(item)
  list
}
