import random
import ./bound { Bound }
import ./kernel { Scale, unreachable }
import ./tables { PaddedLayer }

fn cheapest(cells: [i32], paces: [Pace], tick: Int) -> Int? {
  paces.filter_map(pace => cells.get(tick - pace.ticks).map(cell => cell + pace.cost)).min()
}

fn shortlist_for(cells: [i32], paces: [Pace], first: Size, end: Size) -> List<Pace> {
  scale = Scale { base: 0, bound: Bound { stretch: 0, price: 0, least: 0, limit: unreachable } }
  layer = PaddedLayer.of_cells(0, cells, scale)
  shortlist(layer.departures(), paces, first, end)
}

// The costs differ by only a few joules, so a bound that's off by one drops a winner.
test "the shortlist arrives as cheaply as all of the paces, up to the layer's ends" (seed: u64) {
  var rng = random.new(seed)
  (slope, noise, holes) = (rng.between(-50, 50), each(1, 2, 5), each(0.0, 0.02))
  cells = List.filled_by(rng.between(1, 120), i => {
    if rng.chance(holes) { unreachable } else { i32(10_000 + slope * i + rng.below(noise)) }
  })

  paces = List.filled_by(rng.below(30), i => {
    Pace { ticks: 2 * i + rng.below(2), watts: 0, cost: slope * 2 * i + rng.below(20) }
  })

  first = rng.below(200)
  end = first + rng.between(1, 30)
  few = shortlist_for(cells, paces, first, end)
  for tick in first..end {
    expect cheapest(cells, few, tick) == cheapest(cells, paces, tick)
  }
}

test "where the layer is a line, one pace is left" {
  cells = List.filled_by(1000, i => i32(40 * i))
  paces = List.filled_by(300, ticks => Pace { ticks, watts: 0, cost: ticks * ticks })
  expect shortlist_for(cells, paces, 400, 900) == [paces[20]]
}
