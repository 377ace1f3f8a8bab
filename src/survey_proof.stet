// Why searching the kept flips is enough. Any other flips can be turned into a choice among the
// kept ones, with the same sums and no higher cost, by toggling each one's stand-in.
part of survey

// Surveying a strip

spec fn Survey.keeps_to(self, strip: Strip) -> Bool {
  every flip: Flip {
    if @has(flip) { strip.allows(flip) }
  }
}

spec fn covers_cells(survey: Survey, strip: Strip, cells: [prices.Shading], count: Int) -> Bool {
  count <= cells.size and every i in 0..count {
    every flip: Flip {
      if strip.allows_in(cells[i], flip) { survey.covers(flip) }
    }
  }
}

spec fn covers_rows(survey: Survey, strip: Strip, cell: prices.Shading, end: Int) -> Bool {
  every flip: Flip {
    if flip.y < end and strip.allows_in(cell, flip) { survey.covers(flip) }
  }
}

// Choosing the flips

spec fn are_candidates(candidates: [Candidate], offers: [Flip]) -> Bool {
  candidates.size == offers.size and every i in 0..offers.size {
    candidates[i].price == offers[i].price
      and candidates[i].column.checks() == parity.checks_at(offers[i].x, offers[i].y)
  }
}

// The position of an offer that's as good as this flip.
spec fn stand_in(offers: [Flip], flip: Flip) -> Int? {
  offers.find_where(offer => group_of(offer) == group_of(flip) and offer.price <= flip.price)
}

spec fn stand_ins(offers: [Flip], flips: [Flip]) -> [Bool] {
  claim result.size == offers.size

  last = flips.last() else return offers.map(_ => false)
  earlier = stand_ins(offers, flips[..flips.size - 1])
  at = stand_in(offers, last) else return earlier
  earlier.with_item_at(at, not earlier[at])
}

proof fn choosing_nothing(candidates: [Candidate], chosen: [Bool], count: Int) {
  require 0 <= count <= candidates.size == chosen.size, every is_chosen in chosen { not is_chosen }
  claim trellis.sums_of(candidates, chosen, count) == 0
  claim trellis.cost_of(candidates, chosen, count) == 0

  if count > 0 { choosing_nothing(candidates, chosen, count - 1) }
}

proof fn toggling_one(candidates: [Candidate], chosen: [Bool], at: Int, count: Int) {
  require 0 <= count <= candidates.size == chosen.size, 0 <= at < chosen.size

  spec toggled = chosen.with_item_at(at, not chosen[at])
  claim trellis.sums_of(candidates, toggled, count)
    == trellis.sums_of(candidates, chosen, count)
      ^ if at < count { candidates[at].column.checks() } else { 0 }
  claim trellis.cost_of(candidates, toggled, count)
    <= trellis.cost_of(candidates, chosen, count)
      + if at < count { Int(candidates[at].price) } else { 0 }

  if count > 0 {
    toggling_one(candidates, chosen, at, count - 1)
    parity.regroup(
      trellis.sums_of(candidates, chosen, count - 1),
      candidates[count - 1].column.checks(),
      candidates[at].column.checks(),
    )
  }
}

proof fn stand_ins_will_do(candidates: [Candidate], offers: [Flip], flips: [Flip]) {
  require are_candidates(candidates, offers),
    every flip in flips { stand_in(offers, flip) is not none }
  claim trellis.sums_of(candidates, stand_ins(offers, flips), offers.size) == checks_of(flips)
  claim trellis.cost_of(candidates, stand_ins(offers, flips), offers.size) <= cost_of(flips)

  if flips.last() is some(last) {
    earlier = flips[..flips.size - 1]
    stand_ins_will_do(candidates, offers, earlier)
    if stand_in(offers, last) is some(at) {
      toggling_one(candidates, stand_ins(offers, earlier), at, offers.size)
    }
  } else {
    choosing_nothing(candidates, stand_ins(offers, flips), offers.size)
  }
}
