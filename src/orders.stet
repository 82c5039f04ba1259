// An order lists some items from first to last, such as the duties by rank or the lines of a frame.
// An item is a position in another list. These definitions are only for claims.

// Where an item first comes in the order, or the order's size if it isn't there.
pub spec fn index_in(order: [Size], item: Int) -> Int {
  opaque

  claim 0 <= result <= order.size and every at in 0..result { order[at] != item }
  claim result == order.size or order[result] == item

  order.find_where(each => each == item) else order.size
}

// Whether the order has each item below `count` once, and no other.
pub spec fn has_each_once(order: [Size], count: Int) -> Bool {
  order.size == count
    and (every at, item in order { item < count and index_in(order, item) == at })
    and every item in 0..count { index_in(order, item) < count }
}
