// Syndrome-trellis coding: the Viterbi search for the cheapest flips that change the wanted sums.
//
// Candidates come in the order of their windows. The checks below the current window are settled,
// and nothing has touched those above it, so all that matters about the choices so far is what they
// do to the window's eight checks. That's the state, and each state keeps its cheapest path.
import ./parity { Column, Window, group_count, last_window, window_size }

const state_count = 1 << window_size

// The cost of a state that no path reaches. It's more than all the candidates could cost together.
const unreachable = 1 << 30

pub data Candidate { column: Column, price: u8 }

type Cost = u32 where it <= unreachable
type Costs = [Cost; state_count]

// For each state, whether its cheapest path flips a certain candidate.
type Decisions = [Bool; state_count]

// Says which candidates to flip, so that just the wanted sums change. Returns none if no set does.
pub fn cheapest_flips(candidates: [Candidate], wanted: u64) -> List<Bool>? {
  require candidates.size <= group_count
  require every i in 1..candidates.size {
    candidates[i - 1].column.window <= candidates[i].column.window
  }

  var costs: Costs = [unreachable; state_count], window: Window = 0
  var decisions = List<Decisions>()
  costs[0] = 0
  for candidate in candidates {
    slide(edit costs, window, candidate.column.window, wanted)
    window = candidate.column.window
    decisions.push(consider(edit costs, candidate))
  }

  slide(edit costs, window, last_window, wanted)
  if costs[state_of(wanted, last_window)] == unreachable { return none }
  trace_back(candidates, decisions, wanted)
}

fn state_of(sums: u64, window: Window) -> u8 { u8.wrap(sums >> window) }

// Lets each path either flip the candidate or leave it. On a tie, it's left.
fn consider(edit costs: Costs, candidate: Candidate) -> Decisions {
  before = costs
  var decisions = [false; state_count]
  for state in 0..state_count {
    flipped = before[u8(state) ^ candidate.column.pattern] + candidate.price
    decisions[state] = flipped < before[state]
    costs[state] = min(flipped, before[state])
  }

  decisions
}

// Moves the window up. Only the paths that give a check its wanted sum survive as it leaves, and
// the check that enters hasn't been changed by any of them.
fn slide(edit costs: Costs, from: Window, to: Window, wanted: u64) {
  for window in from..to {
    before = costs
    settled = Int((wanted >> window) & 1)
    for state in 0..state_count {
      costs[state] = if state < state_count / 2 { before[2 * state + settled] } else { unreachable }
    }
  }
}

// Follows the winning path from its end to its start.
fn trace_back(candidates: [Candidate], decisions: [Decisions], wanted: u64) -> List<Bool> {
  var flips = List.filled(candidates.size, false), left = wanted
  for i, candidate in reverse candidates {
    flips[i] = decisions[i][state_of(left, candidate.column.window)]
    if flips[i] { left ^= candidate.column.checks() }
  }

  flips
}
