// The items of a list that's usually short, but may have thousands.

// Drawing this many at once takes no time that anyone would notice.
pub const most_at_once = 50

// A long list only draws the items near those in view. Finding and printing still get the others.
pub view Items<T: Owned + Copy + Equal>(items: [T], item: view(T)) {
  if items.size <= most_at_once {
    for i, one in items key i { item(one) }
  } else {
    for i, one in items key i row_height 80 { item(one) }
  }
}
