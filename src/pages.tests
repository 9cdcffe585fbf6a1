test "a page is measured as long as it is, wherever it starts" {
  var map: SortedMap<Int, ()> = SortedMap.new()
  for key in 1..=1_100 { _ = map.put(2 * key, ()) }

  (after, expected) = each(
    (none, 1_000),
    (some(200), 1_000),
    (some(201), 1_000),
    (some(202), 999),
    (some(2_199), 1),
    (some(2_200), 0),
  )
  expect size(map, after) == expected and names(map, after).size == expected
}
