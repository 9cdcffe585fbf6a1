test "the smallest gap is used first, whatever order the numbers came back in" {
  var pool = Pool.new()
  for number in 1..=2_000 {
    expect pool.smallest_free() == number
    pool.reserve(pool.smallest_free())
  }

  for half in reverse 1..=1_000 { pool.release(half * 2) }
  for half in 1..=1_000 {
    expect pool.smallest_free() == half * 2
    pool.reserve(pool.smallest_free())
  }

  expect pool.smallest_free() == 2_001
}

test "reserving a later number leaves the ones before it free" {
  var pool = Pool.new()
  pool.reserve(3)
  pool.reserve(1)
  expect pool.smallest_free() == 2
  pool.reserve(2)
  expect pool.smallest_free() == 4
}
