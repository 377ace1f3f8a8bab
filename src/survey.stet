// Gathers prices a strip at a time, in a fixed amount of memory, and then chooses the flips.
//
// The pixels of a group all change the same sums. Flipping two of them changes nothing, so the
// cheapest flips use at most one from each group, and only its cheapest needs to be remembered.
import ./parity { Group, group_count }
import ./prices { Price, Strip }
import ./trellis { Candidate }

pub data Flip { x: Size, y: Size, price: Price }

// The best flip of each group, and its rank, which is its price and then a number drawn by lot.
pub type Survey { cheapest: List<Flip?>, ranks: List<u32> }
  where cheapest.size == group_count and ranks.size == group_count
  claim every group in 0..group_count {
    @ranks[group] >> 24 == if @cheapest[group] is some(flip) { flip.price } else { 255 }
  }

pub fn Survey.new() -> Survey {
  Survey {
    cheapest: List.filled(group_count, none),
    ranks: List.filled(group_count, u32.max_value()),
  }
}

pub fn Survey.of(strip: Strip) -> Survey {
  var survey = Survey.new()
  strip.each_price((x, y, price) => survey.offer(Flip { x, y, price }))
  survey
}

// Notes a pixel that may be flipped.
inline fn Survey.offer(edit self, flip: Flip) {
  // It never makes a flip up, or changes another group's.
  claim every group in 0..group_count {
    @cheapest[group] == (old @cheapest)[group]
      or (@cheapest[group] == flip and group == parity.group_at(flip.x, flip.y))
  }

  // The flip's group keeps the cheaper of this one and the one that it had.
  spec own = parity.group_at(flip.x, flip.y)
  claim @cheapest[own] is some(kept)
    and kept.price
      == if (old @cheapest)[own] is some(had) { min(had.price, flip.price) } else { flip.price }

  group = parity.group_at(flip.x, flip.y)
  lowest_rank = u32(flip.price) << 24
  if lowest_rank > @ranks[group] { return }

  // Ties go by lot. If the first pixel won, the flips would crowd into the top of the shading.
  rank = lowest_rank | u32(parity.scramble((u64(flip.y) <<% 32) ^ u64(flip.x)) >> 40)
  if rank < @ranks[group] {
    @ranks[group] = rank
    @cheapest[group] = flip
  }
}

pub fn Survey.merge(edit self, other: Survey) {
  for cheapest in other.cheapest {
    if cheapest is some(flip) { @offer(flip) }
  }
}

const groups_by_window: List<Group> = List
  .filled_by(group_count, group => Group(group))
  .sorted_by(group => parity.columns[group].window)

// Returns the cheapest of the offered flips that change just these sums, or none if no set does.
pub fn Survey.choose(self, wanted: u64) -> List<Flip>? {
  claim if result is some(flips) {
    every flip in flips { @cheapest.has(flip) }
  }

  var offers = List<Flip>(), candidates = List<Candidate>()
  for group in groups_by_window {
    invariant every offer in offers { @cheapest.has(offer) }

    flip = @cheapest[group] else continue
    offers.push(flip)
    candidates.push(Candidate { column: parity.columns[group], price: flip.price })
  }

  var flips = List<Flip>()
  for i, is_chosen in try trellis.cheapest_flips(candidates, wanted) {
    invariant every flip in flips { @cheapest.has(flip) }

    if is_chosen { flips.push(offers[i]) }
  }

  flips
}
