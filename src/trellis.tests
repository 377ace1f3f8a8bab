fn candidate(window: Window, pattern: u8, price: u8) -> Candidate {
  Candidate { column: Column { window, pattern }, price }
}

// Returns the sums that these flips change, and what they cost.
fn outcome(candidates: [Candidate], flips: [Bool]) -> (u64, Int) {
  var sums = u64(0), cost = 0
  for i, each_candidate in candidates {
    if flips[i] {
      sums ^= each_candidate.column.checks()
      cost += each_candidate.price
    }
  }

  (sums, cost)
}

fn subset(bits: Int, size: Size) -> List<Bool> { List.filled_by(size, i => (bits >> i) & 1 == 1) }

test "two cheap flips beat a dear one, but not a cheaper one" {
  pair = [candidate(0, 0b011, 2), candidate(1, 0b11, 2)]
  expect cheapest_flips([candidate(0, 0b101, 5)] + pair, 0b101) == [false, true, true]
  expect cheapest_flips([candidate(0, 0b101, 3)] + pair, 0b101) == [true, false, false]
}

test "with no candidates, only leaving the sums alone is possible" {
  expect cheapest_flips([], 0) == []
  expect cheapest_flips([], u64(1) << each(0..64)) is none
}

test "the first and last checks can be reached" {
  ends = [candidate(0, 1, 255), candidate(last_window, 0x80, 255)]
  expect cheapest_flips(ends, 0x8000_0000_0000_0001) == [true, true]
}

type Nudge = Int where 0 <= it <= 2

// Narrow patterns in neighboring windows often stand in for each other, so there's a choice to
// make.
test "matches trying every subset" (
  drawn: [(Nudge, u8, u8); 10],
  lowest: Window,
  is_narrow: Bool,
  picked: u16,
  stray: Window?,
) {
  candidates = drawn
    .map(
      ((nudge, pattern, price)) => candidate(
        min(lowest + nudge, last_window),
        if is_narrow { pattern % 8 } else { pattern },
        price,
      )
    )
    .sorted_by(each_candidate => each_candidate.column.window)
  var wanted = outcome(candidates, subset(picked, 10)).0
  if stray is some(check) { wanted ^= u64(1) << check }

  outcomes = List.filled_by(1024, bits => outcome(candidates, subset(bits, 10)))
  best = outcomes.filter(((sums, _)) => sums == wanted).min()
  expect cheapest_flips(candidates, wanted).map(flips => outcome(candidates, flips)) == best
}
