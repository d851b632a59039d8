// Checks what all of the lines say together, and makes a race of it.
part of input

// Only the first mistake is reported, so the order of these steps decides the message.
fn Draft.finish(edit self) -> Race {
  vehicle = @car()
  Battery { capacity, reserve, charge } = @battery()
  (start, deadline) = @start_and_deadline()
  position = @position()
  has_wind = not @zones.is_empty()
  @shape_road_ahead(position)
  forecast = @forecast(vehicle)
  Race {
    car: vehicle,
    capacity,
    reserve,
    charge,
    start,
    deadline,
    hours: @hours else calendar.all_day,
    tick: @settings.get(:tick) else 1,
    min_speed: @get(:min_speed),
    position,
    legs: @legs.take(),
    names: @names.take(),
    forecast,
    has_wind,
  }
}

fn missing(name: Str) -> Error { Error { message: "there's no {name} line" } }

fn Draft.get(self, quantity: Quantity) -> Int {
  @settings.get(quantity) else fail missing(quantity.name)
}

fn Draft.car(self) -> Car {
  Car {
    mass: @get(:mass),
    drag_area: @get(:drag_area),
    rolling_resistance: @get(:rolling_resistance),
    motor_efficiency: @get(:motor_efficiency),
    regen_efficiency: @get(:regen_efficiency),
    electronics: @get(:electronics),
    panel_area: @get(:panel_area),
    panel_efficiency: @get(:panel_efficiency),
  }
}

data Battery { capacity: Joules, reserve: Joules, charge: Joules }

fn Draft.battery(self) -> Battery {
  capacity = @get(:battery) * joules_per_unit
  reserve = @get(:reserve) * joules_per_unit
  charge = @get(:charge) * joules_per_unit
  if charge > capacity {
    fail Error { message: "the charge is more than the battery holds" }
  }

  if charge < reserve {
    fail Error { message: "the charge is already below the reserve" }
  }

  Battery { capacity, reserve, charge }
}

fn Draft.start_and_deadline(self) -> (Time, Time) {
  start = @start else fail missing("start")
  deadline = @deadline else fail missing("deadline")
  if deadline < start { fail Error { message: "the deadline is before the start" } }
  (start, deadline)
}

// Where the plan starts, in meters along the road.
fn Draft.position(self) -> Size {
  road_end = @legs.sum(leg => leg.meters())
  if road_end == 0 { fail missing("road") }
  position = @settings.get(:start_km) else 0
  if position >= road_end { fail Error { message: "start_km leaves no road to drive" } }
  position
}

fn Draft.forecast(self, vehicle: Car) -> Forecast {
  // A race in the dark is allowed, but more likely the forecast's file was left out.
  if @sunshine.is_empty() { fail missing("sun") }
  spells = @sunshine.map(
    sun => Spell(from: sun.from, to: sun.to, watts: vehicle.solar_watts(sun.irradiance))
  )

  // allow(slow-guard): The order is checked once for the whole race.
  Forecast { spells }
}

// Turns the legs as they were written into those that a car at this position has to plan for.
fn Draft.shape_road_ahead(edit self, position: Size) {
  // The turns count legs from the road's beginning, and even those behind the car need a heading.
  has_wind = not @zones.is_empty()
  headings = if has_wind { @headings() } else { List<Degrees>() }

  // This comes before the rest, since wind and roadworks only count on the part of a segment that's
  // still ahead, and `served` on the stops that are now first.
  @drop_behind(position)

  // Both of these only lower a limit, so either could go first.
  if has_wind {
    // allow(slow-guard): The order is checked once for the whole race.
    winds = Winds { zones: @zones.take() }
    winds.apply(edit @legs, position, headings.last_items(@legs.size), @cautions)
  }

  if not @sites.is_empty() {
    // allow(slow-guard): The order is checked once for the whole race.
    works = Roadworks { sites: @sites.take() }
    works.apply(edit @legs, position)
  }

  @count_served()
}

// Each leg's heading. A stop has no use for one, so any that comes before the first gets that.
fn Draft.headings(self) -> List<Degrees> {
  if @legs[..@turns.first()?.leg else @legs.size].any(leg => leg is :drive(_)) {
    fail Error { message: "there's wind, so the first road line needs a heading line before it" }
  }

  var headings = List<Degrees>()
  for index, turn in @turns {
    headings.grow_to(@turns.get(index + 1)?.leg else @legs.size, turn.heading)
  }

  headings
}

// Drops the road behind a car at this position. A stop right there stays.
fn Draft.drop_behind(edit self, position: Size) {
  var passed: Size = 0, left: Int = position
  while left > 0 {
    if edit @legs[passed] is :drive(segment) and segment.meters > left {
      segment.meters -= u32(left)
      break
    }

    left -= @legs[passed].meters()
    passed += 1
  }

  if passed == 0 { return }
  @legs.remove_range(0, passed)
  @names.retain(name => name.leg >= passed)
  for edit name in @names { name.leg -= passed }
}

fn Draft.count_served(edit self) {
  served = (@settings.get(:served) else 0) * seconds_per_unit
  if served > 0 and @legs[0] is :drive(_) {
    fail Error { message: "served is above zero, but there's no stop where the plan starts" }
  }

  shorten_first_stops(edit @legs, served)
}

// Takes the seconds that were already served off the stops where the plan starts, in their order.
fn shorten_first_stops(edit legs: [Leg], served: Size) {
  spec before = old legs

  // Nothing from the first segment on changes.
  claim every at in 0..legs.size {
    legs[at] == before[at] or (legs[at] is :stop(_) and every i in 0..=at { before[i] is :stop(_) })
  }

  // No stop grows. Up to any of those first stops, what's gone is all that was served, or else all
  // that they required, and never more.
  claim every at in 0..legs.size { required(legs[at]) <= required(before[at]) }
  claim every count in 0..=legs.size {
    if every i in 0..count { before[i] is :stop(_) } {
      legs[..count].sum(required) == max(before[..count].sum(required) - served, 0)
    }
  }

  var left = served
  for edit leg in legs {
    :stop(seconds) = leg else break
    taken = min(Int(seconds), left)
    leg = :stop(u32(seconds - taken))
    left -= taken
  }
}

spec fn required(leg: Leg) -> Int {
  if leg is :stop(seconds) { seconds } else { 0 }
}
