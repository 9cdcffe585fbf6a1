// MACHINES and MOUNTS list a page at a time: the first names that sort after a given one.
import sorted { SortedMap }

pub const max_page_size = 1_000

// Returns the page's names. If `after` is none, it's the first page.
pub fn names<K: Key + Ordered + Copy + Owned, V>(map: SortedMap<K, V>, after: K?) -> List<K> {
  var page = List<K>()
  for entry in entries_after(map, after) {
    if page.size == max_page_size { break }
    page.push(entry.key)
  }

  page
}

// Returns how many names the page has, without visiting each.
pub fn size<K: Key + Ordered, V>(map: SortedMap<K, V>, after: K?) -> Size {
  min(entries_after(map, after).count(), max_page_size)
}

fn entries_after<K: Key + Ordered, V>(map: SortedMap<K, V>, after: K?) -> sorted.Iter<K, V> {
  if after is some(name) { map.iter().greater_than(name) } else { map.iter() }
}
