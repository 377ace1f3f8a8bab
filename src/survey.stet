// Gathers prices a strip at a time, in a fixed amount of memory, and then chooses the flips.
//
// The pixels of a group all change the same sums. Flipping two of them changes nothing, so the
// cheapest flips use at most one from each group, and only its cheapest needs to be remembered.
part survey_proof

import ./parity { Group, group_count }
import ./prices { Flip, Strip }
import ./trellis { Candidate }

pub spec fn group_of(flip: Flip) -> Group { parity.group_at(flip.x, flip.y) }

// The sums that change when all these flips are made.
pub spec fn checks_of(flips: [Flip]) -> u64 {
  last = flips.last() else return 0
  checks_of(flips[..flips.size - 1]) ^ parity.checks_at(last.x, last.y)
}

pub spec fn cost_of(flips: [Flip]) -> Int { flips.sum(flip => Int(flip.price)) }

// A flip's rank has its price in the top byte, and a number drawn by lot in the bits below that. So
// one comparison finds the cheaper flip, and settles a tie.
const lot_bits = 24

// This is dearer than any price, so a group that has no flip takes the first that's offered.
const no_rank = u32.max_value()

// The best flip of each group, and its rank.
pub type Survey { cheapest: List<Flip?>, ranks: List<u32> }
  where cheapest.size == group_count and ranks.size == group_count
  claim every group in 0..group_count {
    @ranks[group] >> lot_bits
      == if @cheapest[group] is some(flip) { flip.price } else { no_rank >> lot_bits }
  }
  claim every group in 0..group_count {
    if @cheapest[group] is some(flip) { group_of(flip) == group }
  }

pub spec fn Survey.has(self, flip: Flip) -> Bool { @cheapest[group_of(flip)] == flip }

// Whether it has a flip that changes the same sums as this one, and costs no more.
pub spec fn Survey.covers(self, flip: Flip) -> Bool {
  @cheapest[group_of(flip)] is some(kept) and kept.price <= flip.price
}

pub fn Survey.new() -> Survey {
  claim every flip: Flip { not result.covers(flip) }

  Survey { cheapest: List.filled(group_count, none), ranks: List.filled(group_count, no_rank) }
}

pub simd fn Survey.of(strip: Strip) -> Survey {
  // It holds only priced pixels, and has one that's as good for each that it left out.
  claim every flip: Flip {
    if result.has(flip) { strip.allows(flip) }
  }

  claim every flip: Flip {
    if strip.allows(flip) { result.covers(flip) }
  }

  var survey = Survey.new()
  cells = strip.shading()
  for done, cell in cells {
    // Every flip of the earlier cells has been offered, and nothing else has.
    invariant survey.keeps_to(strip) and covers_cells(survey, strip, cells, done)

    ink = strip.ink_of(cell)
    for i in 0..prices.cell_side {
      spec y = strip.ink_top + cell.top + i

      invariant covers_rows(survey, strip, cell, y)

      row = ink.flips_in_row(i)
      for flip in row {
        invariant survey.keeps_to(strip) and covers_cells(survey, strip, cells, done)
        invariant every other: Flip {
          if _rest.has(other) { strip.allows(other) }
        }

        invariant every other: Flip {
          if other.y == y and strip.allows_in(cell, other) {
            _rest.has(other) or survey.covers(other)
          }
        }

        survey.offer(flip)
      }
    }
  }

  survey
}

// Notes a pixel that may be flipped.
inline fn Survey.offer(edit self, flip: Flip) {
  // It never makes a flip up, or changes another group's.
  claim every group in 0..group_count {
    @cheapest[group] == (old @cheapest)[group]
      or (@cheapest[group] == flip and group == parity.group_at(flip.x, flip.y))
  }

  // The flip's group keeps the cheaper of this one and the one that it had.
  spec own = parity.group_at(flip.x, flip.y)
  claim @cheapest[own] is some(kept)
    and kept.price
      == if (old @cheapest)[own] is some(had) { min(had.price, flip.price) } else { flip.price }

  group = parity.group_at(flip.x, flip.y)
  lowest_rank = u32(flip.price) << lot_bits
  if lowest_rank > @ranks[group] { return }

  // Ties go by lot. If the first pixel won, the flips would crowd into the top of the shading.
  lot = parity.scramble((u64(flip.y) <<% 32) ^ u64(flip.x)) >> (64 - lot_bits)
  rank = lowest_rank | u32(lot)
  if rank < @ranks[group] {
    @ranks[group] = rank
    @cheapest[group] = flip
  }
}

pub fn Survey.merge(edit self, other: Survey) {
  // It makes no flip up, and loses none unless it keeps one that's as good.
  claim every flip: Flip {
    if @has(flip) { (old self).has(flip) or other.has(flip) }
  }

  claim every flip: Flip {
    @covers(flip) == ((old self).covers(flip) or other.covers(flip))
  }

  for done, cheapest in other.cheapest {
    invariant every flip: Flip {
      @covers(flip) == ((old self).covers(flip) or (group_of(flip) < done and other.covers(flip)))
    }

    if cheapest is some(flip) { @offer(flip) }
  }
}

// The order that the trellis needs, with no group left out.
type SearchOrder { groups: List<Group> }
  claim every group in 0..group_count { @groups.has(group) }

fn SearchOrder.new() -> SearchOrder {
  groups = List.filled_by(group_count, group => Group(group))
  prove every group in 0..group_count { groups[group] == group }
  SearchOrder { groups: groups.sorted_by(group => parity.columns[group].window) }
}

const search_order = SearchOrder.new()

// Returns the cheapest of the offered flips that change just these sums, or none if no set does.
pub fn Survey.choose(self, wanted: u64) -> List<Flip>? {
  claim if result is some(flips) {
    checks_of(flips) == wanted and every flip in flips { @has(flip) }
  }

  // If any flips that it covers would do, it finds some that are at least as cheap.
  claim every other: [Flip] {
    if checks_of(other) == wanted and every flip in other { @covers(flip) } {
      result is some(flips) and cost_of(flips) <= cost_of(other)
    }
  }

  var offers = List<Flip>(), candidates = List<Candidate>()
  for done, group in search_order.groups {
    invariant are_candidates(candidates, offers) and every offer in offers { @has(offer) }
    invariant every i in 0..done {
      if @cheapest[search_order.groups[i]] is some(kept) { offers.has(kept) }
    }

    flip = @cheapest[group] else continue
    offers.push(flip)
    candidates.push(Candidate { column: parity.columns[group], price: flip.price })
  }

  prove every flip: Flip {
    if @covers(flip) { stand_in(offers, flip) is not none }
  } by {
    prove search_order.groups.has(group_of(flip))
  }

  choices = trellis.cheapest_flips(candidates, wanted)
  prove every other: [Flip] {
    if checks_of(other) == wanted and every flip in other { @covers(flip) } {
      choices is some(chosen) and trellis.cost_of(candidates, chosen, chosen.size) <= cost_of(other)
    }
  } by {
    stand_ins_will_do(candidates, offers, other)
  }

  chosen = try choices
  var flips = List<Flip>()
  for i, is_chosen in chosen {
    invariant checks_of(flips) == trellis.sums_of(candidates, chosen, i)
    invariant cost_of(flips) == trellis.cost_of(candidates, chosen, i)

    if is_chosen { flips.push(offers[i]) }
  }

  flips
}
