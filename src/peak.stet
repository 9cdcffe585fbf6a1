// A Map or a Set keeps its room as it empties, and that counts against the memory limit. So each
// one in the state has a Peak, which is told of every removal and gives the room back.
import sorted { SortedMap }

// The most entries that a SortedMap keeps in one block.
const block_size = 512

// The most entries that its collection has had since it was last shrunk.
pub type Peak { size: Size = 0 }

pub fn Peak.new() -> Peak { Peak {} }

pub fn Peak.trim_map<K: Key + Copy, V: Copy>(edit self, edit map: Map<K, V>) {
  claim identical(map.entry_list(), (old map).entry_list())

  if @has_fallen_to(map.size) { map.shrink_to_fit() }
  @update(map.size)
}

pub fn Peak.trim_set<K: Key + Copy>(edit self, edit set: Set<K>) {
  claim identical(set.keys(), (old set).keys())

  if @has_fallen_to(set.size) { set.shrink_to_fit() }
  @update(set.size)
}

// A SortedMap frees its blocks as they empty, but not the spare room in its last. A copy has none.
pub fn Peak.trim_sorted<K: Key + Ordered + Copy>(edit self, edit map: SortedMap<K, ()>) {
  claim identical(map, old map)

  if @has_fallen_to(map.size) and map.size <= block_size { map = copy map }
  @update(map.size)
}

// Removing a third of a full server's state has to make room, so the tables must have shrunk by
// then. But shrinking copies what's left, so it waits until a quarter of the entries have gone.
fn Peak.has_fallen_to(self, size: Size) -> Bool { 4 * size <= 3 * @size }

// The peak rises with its collection, and starts again once that has fallen.
fn Peak.update(edit self, size: Size) {
  if size > @size or @has_fallen_to(size) { @size = size }
}
