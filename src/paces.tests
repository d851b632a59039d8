import ./car
import ./samples
import ./sketch { whole }
import ./tables

test "the paces of a long segment are all those within the gap" (
  vehicle: car.Car,
  grade: car.Grade,
  wind: car.Headwind,
  price: u16,
  gap: u16,
) {
  leg = Leg.drive(Segment(meters: 5000, grade: grade / 10, limit: 130, headwind: each(0, wind)))
  long = Race {
    ..samples.short_race(),
    car: each(vehicle, samples.racer),
    min_speed: 20,
    legs: [leg],
  }

  // The guess at the cheapest pace is for another price, since it only says where to start looking.
  stretch = Stretch { end: whole, price, cruise: long.car.rough().cruise(500) }
  course = tables.course(long, [stretch], spare_ticks: 1000)
  var paces = List<Pace>(), scout = Scout.new()
  cheapest = scout.cheap_paces(course, 0, 0, Int(gap) + 1, edit paces)
  all = List.filled_by(900 - 139 + 1, i => pace_of(long, leg, 139 + i, price))
  expect all.map(pace => pace.cost).min() == cheapest
  expect paces == all.filter(pace => pace.cost <= cheapest + gap)
}
