import ./samples

test "a sketch is close to the cheapest way to do each leg" (seed: u64) {
  calm = samples.random_race(seed, 20, 400)
  race = each(calm, samples.in_wind(calm, seed))
  price = each(0, 100, 1000, 1_000_000)
  cheapest = race.legs.sum(leg => {
    fewest = race.fewest_ticks(leg)
    costs = List.filled_by(min(race.most_ticks(leg), 100) + 1 - fewest, i => {
      seconds = (fewest + i) * race.tick
      (race.watts(leg, seconds) + price) * seconds
    })

    costs.min() else panic("a leg has a pace")
  })

  sketch = Sketch.new(race)
  effort = sketch.total(0, 20 * whole, sketch.car.cruise(price))
  expect (effort.joules + F64(price) * effort.seconds - F64(cheapest)).abs() < 500.0
}

test "the legs between two places add up to the total" (seed: u64, a: u16, length: u16) {
  sketch = Sketch.new(samples.random_race(seed, 40, 400))
  (from, to) = (Int(a), Int(a) + length)
  blend = Blend { slower: sketch.car.cruise(100), faster: sketch.car.cruise(900), share: 0.25 }
  var seconds = 0.0, by_blocks = 0.0
  sketch.each_block(from, to, blend, block => {
    by_blocks += block.effort.seconds
    sketch.each_leg(block.from, block.to, blend, leg => { seconds += leg.effort.seconds })
  })

  expect (seconds - by_blocks).abs() < 0.01
  (slower, faster) = (sketch.total(from, to, blend.slower), sketch.total(from, to, blend.faster))
  expect (seconds - 0.75 * slower.seconds - 0.25 * faster.seconds).abs() < 0.01
}

test "part of a leg takes that part of its time" {
  sketch = Sketch.new(samples.short_race())
  expect sketch.total(whole / 4, whole + whole / 2, sketch.car.cruise(1_000_000)).seconds == 60.0
}
