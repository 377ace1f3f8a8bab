// Why the search finds the cheapest flips. `least` solves the problem with no trellis, by trying
// both choices for every candidate, and each of the search's costs is one of its answers.
part of trellis

// The lowest cost of changing just these sums with the first `count` candidates.
spec fn least(candidates: [Candidate], count: Int, sums: u64) -> Int {
  require 0 <= count <= candidates.size
  claim 0 <= result <= unreachable

  if count == 0 {
    return if sums == 0 { 0 } else { unreachable }
  }

  last = candidates[count - 1]
  min(
    least(candidates, count - 1, sums),
    last.price + least(candidates, count - 1, sums ^ last.column.checks()),
  )
}

// Whether candidate i is worth flipping, if it's the last that can change these sums.
spec fn is_worth_flipping(candidates: [Candidate], i: Int, sums: u64) -> Bool {
  require 0 <= i < candidates.size

  candidates[i].price + least(candidates, i, sums ^ candidates[i].column.checks())
    < least(candidates, i, sums)
}

proof fn nothing_is_cheaper(candidates: [Candidate], flips: [Bool], count: Int) {
  require 0 <= count <= candidates.size == flips.size
  claim least(candidates, count, sums_of(candidates, flips, count))
    <= cost_of(candidates, flips, count)

  if count > 0 { nothing_is_cheaper(candidates, flips, count - 1) }
}

// The forward pass

// The sums that a state stands for: the wanted ones below the window, and none above it.
spec fn sums_at(wanted: u64, window: Window, state: u8) -> u64 {
  (wanted & ~(u64.max_value() <<% window)) | (u64(state) <<% window)
}

spec fn agree_below(a: u64, b: u64, window: Window) -> Bool {
  (a ^ b) & ~(u64.max_value() <<% window) == 0
}

spec fn is_clear_above(sums: u64, window: Window) -> Bool { (sums >> window) >> window_size == 0 }

spec fn is_in_order(candidates: [Candidate]) -> Bool {
  every i in 1..candidates.size {
    candidates[i - 1].column.window <= candidates[i].column.window
  }
}

// None of the first `count` candidates reaches above the window.
spec fn is_within(candidates: [Candidate], count: Int, window: Int) -> Bool {
  0 <= count <= candidates.size and every i in 0..count { candidates[i].column.window <= window }
}

spec fn are_least(
  costs: Costs,
  candidates: [Candidate],
  count: Int,
  wanted: u64,
  window: Window,
) -> Bool {
  0 <= count <= candidates.size and every state in 0..state_count {
    costs[state] == least(candidates, count, sums_at(wanted, window, u8(state)))
  }
}

spec fn are_best(decisions: Decisions, candidates: [Candidate], i: Int, wanted: u64) -> Bool {
  0 <= i < candidates.size and every state in 0..state_count {
    decisions[state]
      == is_worth_flipping(candidates, i, sums_at(wanted, candidates[i].column.window, u8(state)))
  }
}

spec fn is_considered(
  before: Costs,
  after: Costs,
  decisions: Decisions,
  candidate: Candidate,
  count: Int,
) -> Bool {
  0 <= count <= state_count and every state in 0..count {
    flipped = Int(before[u8(state) ^ candidate.column.pattern]) + candidate.price
    decisions[state] == (flipped < before[state])
      and after[state] == min(flipped, Int(before[state]))
  }
}

spec fn is_slid(before: Costs, after: Costs, wanted: u64, window: Window) -> Bool {
  every state in 0..state_count {
    after[state]
      == if state < state_count / 2 {
        before[2 * state + Int((wanted >> window) & 1)]
      } else {
        unreachable
      }
  }
}

proof fn flip_moves_state(wanted: u64, column: Column, state: u8) {
  claim sums_at(wanted, column.window, state) ^ column.checks()
    == sums_at(wanted, column.window, state ^ column.pattern) by bits
}

proof fn slide_moves_state(wanted: u64, window: Window, state: u8) {
  require window < last_window
  claim if state < 128 {
    sums_at(wanted, window + 1, state)
      == sums_at(wanted, window, 2 * state + u8((wanted >> window) & 1))
  } else {
    not is_clear_above(sums_at(wanted, window + 1, state), window)
  } by bits
}

proof fn window_holds(sums: u64, wanted: u64, window: Window) {
  require agree_below(sums, wanted, window), is_clear_above(sums, window)
  claim sums_at(wanted, window, state_of(sums, window)) == sums by bits
}

proof fn flip_stays_in_window(sums: u64, wanted: u64, column: Column, window: Window) {
  claim if column.window <= window {
    is_clear_above(sums ^ column.checks(), window) == is_clear_above(sums, window)
  } by bits

  claim if window <= column.window and agree_below(sums, wanted, column.window) {
    agree_below(sums, wanted, window) and agree_below(sums ^ column.checks(), wanted, window)
  } by bits
}

proof fn above_is_unreachable(candidates: [Candidate], count: Int, sums: u64, window: Window) {
  require is_within(candidates, count, window), not is_clear_above(sums, window)
  claim least(candidates, count, sums) == unreachable

  if count > 0 {
    column = candidates[count - 1].column
    flip_stays_in_window(sums, 0, column, window)
    above_is_unreachable(candidates, count - 1, sums, window)
    above_is_unreachable(candidates, count - 1, sums ^ column.checks(), window)
  }
}

proof fn one_more_candidate(candidates: [Candidate], i: Int, wanted: u64, state: u8) {
  require 0 <= i < candidates.size

  spec column = candidates[i].column
  spec sums = sums_at(wanted, column.window, state)
  spec other_sums = sums_at(wanted, column.window, state ^ column.pattern)
  spec flipped = candidates[i].price + least(candidates, i, other_sums)
  claim least(candidates, i + 1, sums) == min(least(candidates, i, sums), flipped)
  claim is_worth_flipping(candidates, i, sums) == (flipped < least(candidates, i, sums))

  flip_moves_state(wanted, column, state)
}

proof fn considering_is_right(
  before: Costs,
  after: Costs,
  decisions: Decisions,
  candidates: [Candidate],
  i: Int,
  wanted: u64,
) {
  require 0 <= i < candidates.size
  require are_least(before, candidates, i, wanted, candidates[i].column.window)
  require is_considered(before, after, decisions, candidates[i], state_count)
  claim are_least(after, candidates, i + 1, wanted, candidates[i].column.window)
  claim are_best(decisions, candidates, i, wanted)

  column = candidates[i].column
  prove every state in 0..state_count {
    sums = sums_at(wanted, column.window, u8(state))
    after[state] == least(candidates, i + 1, sums)
      and decisions[state] == is_worth_flipping(candidates, i, sums)
  } by {
    other = u8(state) ^ column.pattern
    prove before[other] == least(candidates, i, sums_at(wanted, column.window, other))
    one_more_candidate(candidates, i, wanted, u8(state))
  }
}

proof fn sliding_is_right(
  before: Costs,
  after: Costs,
  candidates: [Candidate],
  count: Int,
  wanted: u64,
  window: Window,
) {
  require window < last_window, is_within(candidates, count, window)
  require are_least(before, candidates, count, wanted, window),
    is_slid(before, after, wanted, window)
  claim are_least(after, candidates, count, wanted, window + 1)

  prove every state in 0..state_count {
    after[state] == least(candidates, count, sums_at(wanted, window + 1, u8(state)))
  } by {
    slide_moves_state(wanted, window, u8(state))
    if state >= 128 {
      above_is_unreachable(candidates, count, sums_at(wanted, window + 1, u8(state)), window)
    }
  }
}

// The way back

// The sums that the winning path leaves for its first `count` candidates to change.
spec fn left_for(candidates: [Candidate], wanted: u64, count: Int) -> u64 {
  require 0 <= count <= candidates.size
  decreases candidates.size - count

  if count == candidates.size { return wanted }
  left = left_for(candidates, wanted, count + 1)
  if is_worth_flipping(candidates, count, left) {
    left ^ candidates[count].column.checks()
  } else {
    left
  }
}

spec fn follows_path(candidates: [Candidate], flips: [Bool], wanted: u64, from: Int) -> Bool {
  from >= 0 and flips.size == candidates.size and every i in from..flips.size {
    flips[i] == is_worth_flipping(candidates, i, left_for(candidates, wanted, i + 1))
  }
}

proof fn path_is_reachable(candidates: [Candidate], wanted: u64, count: Int) {
  require 0 <= count <= candidates.size
  claim least(candidates, count, left_for(candidates, wanted, count))
    <= least(candidates, candidates.size, wanted)
  decreases candidates.size - count

  if count < candidates.size { path_is_reachable(candidates, wanted, count + 1) }
}

proof fn path_keeps_settled_checks(candidates: [Candidate], wanted: u64, i: Int) {
  require 0 <= i < candidates.size, is_in_order(candidates)
  claim agree_below(left_for(candidates, wanted, i + 1), wanted, candidates[i].column.window)
  decreases candidates.size - i

  if i + 1 < candidates.size {
    path_keeps_settled_checks(candidates, wanted, i + 1)
    flip_stays_in_window(
      left_for(candidates, wanted, i + 2),
      wanted,
      candidates[i + 1].column,
      candidates[i].column.window,
    )
  }
}

// The winning path is always in one of the trellis's states, so its decisions were recorded.
proof fn decision_is_found(decisions: Decisions, candidates: [Candidate], wanted: u64, i: Int) {
  require is_in_order(candidates), are_best(decisions, candidates, i, wanted)
  require least(candidates, candidates.size, wanted) < unreachable
  claim decisions[state_of(left_for(candidates, wanted, i + 1), candidates[i].column.window)]
    == is_worth_flipping(candidates, i, left_for(candidates, wanted, i + 1))

  left = left_for(candidates, wanted, i + 1)
  window = candidates[i].column.window
  path_is_reachable(candidates, wanted, i + 1)
  path_keeps_settled_checks(candidates, wanted, i)
  if not is_clear_above(left, window) { above_is_unreachable(candidates, i + 1, left, window) }
  window_holds(left, wanted, window)
}

proof fn path_is_cheapest(candidates: [Candidate], flips: [Bool], wanted: u64, count: Int) {
  require 0 <= count <= candidates.size, follows_path(candidates, flips, wanted, 0)
  require least(candidates, count, left_for(candidates, wanted, count)) < unreachable
  claim sums_of(candidates, flips, count) == left_for(candidates, wanted, count)
  claim cost_of(candidates, flips, count)
    == least(candidates, count, left_for(candidates, wanted, count))

  if count > 0 { path_is_cheapest(candidates, flips, wanted, count - 1) }
}
