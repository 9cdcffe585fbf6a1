// Keeps track of which numbers are taken, and finds the smallest that isn't.
import sorted { SortedMap }
import ./terms { Number }

pub type Pool {
  end: Number = 1,                             // No number from this one up is taken.
  gaps: SortedMap<Int, ()> = SortedMap.new(),  // The numbers below `end` that aren't taken.
}
  claim @gaps.is_valid()
  claim every gap in @gaps.entries() { 1 <= gap.key < @end }

pub fn Pool.new() -> Pool {
  claim every number: Number { not result.is_taken(number) }

  Pool {}
}

pub spec fn Pool.is_taken(self, number: Number) -> Bool { number < @end and not @gaps.has(number) }

pub fn Pool.smallest_free(self) -> Number {
  claim not @is_taken(result)
  claim every number: Number {
    if number < result { @is_taken(number) }
  }

  @gaps.first()?.key else @end
}

pub fn Pool.reserve(edit self, number: Number) {
  claim every each: Number {
    @is_taken(each) == (each == number or (old self).is_taken(each))
  }

  while @end <= number {
    invariant every each: Number { @is_taken(each) == (old self).is_taken(each) }

    _ = @gaps.put(@end, ())
    @end = @end.checked_add(1) else run_out_of_numbers()
  }

  _ = @gaps.remove(number)
}

pub fn run_out_of_numbers() -> never { panic("every number has been issued") }

pub fn Pool.release(edit self, number: Number) {
  claim every each: Number {
    @is_taken(each) == (each != number and (old self).is_taken(each))
  }

  if number < @end { _ = @gaps.put(number, ()) }

  // Gaps take memory, and those at the top aren't needed.
  while @gaps.remove(@end - 1) is not none { @end -= 1 }
}
