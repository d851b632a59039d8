// Pieces of the planner's table, for the other modules' tests.
import ./band { Band }
import ./kernel { Departures, Scale, unreachable }
import ./paces { Course }
import ./prices { Stretch }
import ./race { Race }
import ./sizes { block_size }

pub fn course(race: Race, take stretches: List<Stretch>, spare_ticks: Size) -> Course {
  Course { race, band: Band.new(race), car: race.car.rough(), stretches, spare_ticks }
}

// Its table goes on to the deadline. There's none if the speed limits are too slow for that.
pub fn course_to_deadline(race: Race, take stretches: List<Stretch>) -> Course? {
  fastest = race.ticks_at_limits(race.legs.size)
  spare_ticks =
    try Size.of(race.hours.racing_seconds(race.start, race.deadline) / race.tick - fastest)
  course(race, stretches, spare_ticks)
}

// Owns the cells that a `Departures` borrows, with the unreachable ones on each side.
pub type PaddedLayer { first: Size, cells: List<i32>, scale: Scale }

pub fn PaddedLayer.of_cells(first: Size, cells: [i32], scale: Scale) -> PaddedLayer {
  edge = List.filled(block_size, unreachable)
  PaddedLayer { first, cells: edge + cells + edge, scale }
}

pub fn PaddedLayer.of_costs(first: Size, costs: [Int], scale: Scale) -> PaddedLayer {
  PaddedLayer.of_cells(first, costs.map(cost => scale.cell(cost)), scale)
}

pub fn PaddedLayer.departures(self) -> Departures {
  Departures { first: @first, cells: @cells, scale: @scale }
}
