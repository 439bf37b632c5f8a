// Stops a program that asks a ready-made rule about an item that it wasn't made for. The searches
// and checkers refuse a rule of the wrong size, but can't see one that's inside a custom rule.

// A release leaves out a panic's values. They can't be logged, since a custom rule can use no port.
pub fn check_is_known(item: Int, item_count: Size) {
  claim 0 <= item < item_count

  if not 0 <= item < item_count {
    panic("a ready-made rule was asked about item {item}, but was made for {item_count} items")
  }
}
