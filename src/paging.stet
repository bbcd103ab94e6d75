// Sending a long list in pages.

pub type PageSize = Int where 1 <= it <= 1_000

// `next` is where the following page starts, or none if this is the last.
pub data Page<T> { items: List<T>, next: Int? }

// Returns a page of a list that has `size` entries. `item` is given an entry's position, and
// returns none to leave it out.
pub fn page<T: Owned>(size: Size, from: Size, limit: PageSize, item: fn(Int) -> T?) -> Page<T> {
  var items = List<T>()
  for position in from..size {
    found = item(position) else continue
    if items.size == limit { return Page { items, next: position } }
    items.push(found)
  }

  Page { items, next: none }
}

test "a page skips what's left out, and says where the next one starts" {
  expect page<Int>(7, 0, 2, n => if n % 2 == 0 { n } else { none })
    == Page { items: [0, 2], next: 4 }
  expect page<Int>(8, 4, 2, n => if n % 2 == 0 { n } else { none })
    == Page { items: [4, 6], next: none }
  expect page<Int>(3, 9, 2, n => n).items.is_empty()
}
