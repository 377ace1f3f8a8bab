import random
import ./plain

fn survey_of(priced: Map<(Int, Int), Int>) -> Survey {
  var survey = Survey.new()
  for (x, y), price in priced { survey.offer(Flip { x, y, price: u8(price) }) }
  survey
}

type Count = Int where 0 <= it <= 200

// Around a hundred pixels is where a label begins to fit. Some of them share a group.
test "is as cheap as a plain search, and refuses only when that does" (
  count: Count,
  seed: u32,
  wanted: u64,
) {
  var rng = random.new(seed), priced = Map<(Int, Int), Int>()
  for _ in 0..count {
    (x, y) = (rng.below(500), rng.below(500))
    for lap in 0..1 + rng.below(2) { priced[(x + lap * group_count, y)] = rng.between(1, 176) }
  }

  flips = survey_of(priced).choose(wanted)
  expect flips.map(all => all.sum(flip => Int(flip.price))) == plain.lowest_total(priced, wanted)
  if flips is some(chosen) {
    expect plain.checks_of(chosen.map(flip => (flip.x, flip.y))) == wanted
    expect chosen.all(flip => priced.get((flip.x, flip.y)) == Int(flip.price))
  }
}

test "where prices are equal, the flips are spread out" {
  var survey = Survey.new()
  for y in 0..400 {
    for x in 0..200 { survey.offer(Flip { x, y, price: 176 }) }
  }

  flips = survey.choose(0x1234_5678_9abc_def0) else panic("there's plenty of room")
  expect flips.size <= 10
  expect flips.any(flip => flip.y < 200) and flips.any(flip => flip.y >= 200)
}
