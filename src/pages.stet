// MACHINES and MOUNTS list a page at a time: the first names that sort after a given one.
import sorted { SortedMap }

pub const max_page_size = 1_000

// True if these are the map's first names after `after`, in order. The limit is README.md's,
// written out again so that a slip in the constant is caught.
pub spec fn is_page<K: Key + Ordered + Copy + Owned, V>(
  map: SortedMap<K, V>,
  after: K?,
  page: [K],
) -> Bool {
  page.size <= 1_000
    and (every i in 1..page.size { page[i - 1] < page[i] })
    and (every name in page { map.has(name) and is_after(name, after) })
    and every name: K {
      if map.has(name) and is_after(name, after) {
        page.has(name) or (page.size == 1_000 and page[999] < name)
      }
    }
}

spec fn is_after<K: Key + Ordered>(name: K, after: K?) -> Bool {
  if after is some(start) { start < name } else { true }
}

// Returns the page's names. If `after` is none, it's the first page.
pub fn names<K: Key + Ordered + Copy + Owned, V>(map: SortedMap<K, V>, after: K?) -> List<K> {
  proved require map.is_valid()
  claim is_page(map, after, result)

  var page = List<K>()
  spec all = entries_after(map, after).entries()
  for entry in entries_after(map, after) {
    invariant page.size <= max_page_size and page.size <= all.size
    invariant identical(_rest.entries(), all[page.size..])
    invariant every i in 0..page.size { page[i] == all[i].key }

    if page.size == max_page_size { break }
    page.push(entry.key)
  }

  page
}

// Returns how many names the page has, without visiting each.
pub fn size<K: Key + Ordered, V>(map: SortedMap<K, V>, after: K?) -> Size {
  min(entries_after(map, after).count(), max_page_size)
}

fn entries_after<K: Key + Ordered, V>(map: SortedMap<K, V>, after: K?) -> sorted.Iter<K, V> {
  if after is some(name) { map.iter().greater_than(name) } else { map.iter() }
}
