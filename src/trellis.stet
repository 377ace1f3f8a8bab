// Syndrome-trellis coding: the Viterbi search for the cheapest flips that change the wanted sums.
//
// Candidates come in the order of their windows. The checks below the current window are settled,
// and nothing has touched those above it, so all that matters about the choices so far is what they
// do to the window's eight checks. That's the state, and each state keeps its cheapest path.
part trellis_proof

import ./parity { Column, Window, group_count, last_window, window_size }

const state_count = 1 << window_size

// The cost of a state that no path reaches. It's more than all the candidates could cost together.
const unreachable = 1 << 30

pub data Candidate { column: Column, price: u8 }

type Cost = u32 where it <= unreachable
type Costs = [Cost; state_count]

// For each state, whether its cheapest path flips a certain candidate.
type Decisions = [Bool; state_count]

// The sums that change when these flips are made among the first `count` candidates.
pub spec fn sums_of(candidates: [Candidate], flips: [Bool], count: Int) -> u64 {
  require 0 <= count <= candidates.size == flips.size

  if count == 0 { return 0 }
  earlier = sums_of(candidates, flips, count - 1)
  if flips[count - 1] { earlier ^ candidates[count - 1].column.checks() } else { earlier }
}

// What those flips cost.
pub spec fn cost_of(candidates: [Candidate], flips: [Bool], count: Int) -> Int {
  require 0 <= count <= candidates.size == flips.size
  claim 0 <= result <= 255 * count

  if count == 0 { return 0 }
  earlier = cost_of(candidates, flips, count - 1)
  if flips[count - 1] { earlier + candidates[count - 1].price } else { earlier }
}

pub spec fn is_solution(candidates: [Candidate], flips: [Bool], wanted: u64) -> Bool {
  flips.size == candidates.size and sums_of(candidates, flips, flips.size) == wanted
}

// Says which candidates to flip, so that just the wanted sums change. Returns none if no set does.
pub fn cheapest_flips(candidates: [Candidate], wanted: u64) -> List<Bool>? {
  require candidates.size <= group_count
  require every i in 1..candidates.size {
    candidates[i - 1].column.window <= candidates[i].column.window
  }

  claim if result is some(flips) { is_solution(candidates, flips, wanted) }

  // If there's any solution, it finds one that's at least as cheap.
  claim every other: [Bool] {
    if is_solution(candidates, other, wanted) {
      result is some(flips)
        and cost_of(candidates, flips, flips.size) <= cost_of(candidates, other, other.size)
    }
  }

  var costs: Costs = [unreachable; state_count], window: Window = 0
  var decisions = List<Decisions>()
  costs[0] = 0
  for i, candidate in candidates {
    invariant window == if i == 0 { 0 } else { candidates[i - 1].column.window }

    // The heart of the proof: each state has its lowest cost so far.
    invariant is_within(candidates, i, window) and are_least(costs, candidates, i, wanted, window)

    // Each decision was right, which is what lets the path be traced back.
    invariant every j in 0..i { are_best(decisions[j], candidates, j, wanted) }

    slide_to(
      edit costs,
      window,
      candidate.column.window,
      wanted,
      proof_only(candidates),
      proof_only(i),
    )
    window = candidate.column.window
    spec before = costs
    decided = consider(edit costs, candidate)
    proof considering_is_right(before, costs, decided, candidates, i, wanted)
    decisions.push(decided)
  }

  slide_to(
    edit costs,
    window,
    last_window,
    wanted,
    proof_only(candidates),
    proof_only(candidates.size),
  )
  prove every other: [Bool] {
    if is_solution(candidates, other, wanted) {
      least(candidates, candidates.size, wanted) <= cost_of(candidates, other, other.size)
    }
  } by {
    nothing_is_cheaper(candidates, other, other.size)
  }

  if costs[state_of(wanted, last_window)] == unreachable { return none }
  flips = trace_back(candidates, decisions, wanted)
  proof path_is_cheapest(candidates, flips, wanted, candidates.size)
  flips
}

fn state_of(sums: u64, window: Window) -> u8 { u8.wrap(sums >> window) }

// Lets each path either flip the candidate or leave it. On a tie, it's left.
fn consider(edit costs: Costs, candidate: Candidate) -> Decisions {
  claim is_considered(old costs, costs, result, candidate, state_count)

  before = costs
  var decisions = [false; state_count]
  for state in 0..state_count {
    flipped = before[u8(state) ^ candidate.column.pattern] + candidate.price
    decisions[state] = flipped < before[state]
    costs[state] = min(flipped, before[state])
  }

  decisions
}

fn slide_to(
  edit costs: Costs,
  from: Window,
  to: Window,
  wanted: u64,
  candidates: ProofOnly<[Candidate]>,
  count: ProofOnly<Int>,
) {
  proved require from <= to and is_within(candidates, count, from)
  proved require are_least(costs, candidates, count, wanted, from)
  claim are_least(costs, candidates, count, wanted, to)

  for window in from..to {
    slid = slide(costs, window, wanted)
    proof sliding_is_right(costs, slid, candidates, count, wanted, window)
    costs = slid
  }
}

// Moves the window up by one check. Only the paths that give the lowest check its wanted sum
// survive, and none of them has changed the check that enters.
fn slide(before: Costs, window: Window, wanted: u64) -> Costs {
  claim is_slid(before, result, wanted, window)

  settled = Int((wanted >> window) & 1)
  var costs: Costs = [unreachable; state_count]
  for state in 0..state_count / 2 { costs[state] = before[2 * state + settled] }
  costs
}

// Follows the winning path from its end to its start.
fn trace_back(candidates: [Candidate], decisions: [Decisions], wanted: u64) -> List<Bool> {
  proved require is_in_order(candidates) and decisions.size == candidates.size
  proved require every i in 0..candidates.size { are_best(decisions[i], candidates, i, wanted) }
  proved require least(candidates, candidates.size, wanted) < unreachable
  claim follows_path(candidates, result, wanted, 0)

  var flips = List.filled(candidates.size, false), left = wanted
  for i, candidate in reverse candidates {
    invariant left == left_for(candidates, wanted, i)
    invariant follows_path(candidates, flips, wanted, i)

    proof decision_is_found(decisions[i], candidates, wanted, i)
    flips[i] = decisions[i][state_of(left, candidate.column.window)]
    if flips[i] { left ^= candidate.column.checks() }
  }

  flips
}
