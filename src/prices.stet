// Guesses what a second is worth in joules, all along the road. The table is right for any prices,
// and the better they are, the less of it has to be filled.
//
// The best plan is like a string that's pulled taut through the band. Its price is steady while
// it's clear of the edges, rises where the battery is empty, and falls where it's full.
import ./band { Band }
import ./car { Cruise }
import ./race { Race }
import ./sketch { Blend, Effort, Sketch, whole }

// The price up to a place on the road, from where the stretch before it ends. One that ends
// within a leg does so at a corner of the band, and has that corner's cost at its price.
pub data Stretch { end: Size, price: Size, cruise: Cruise, corner: Int? = none }

// Prices are tried in steps of 1.5%. At the last, every car drives flat out.
const steps_per_doubling = 48
const last_step = 26 * steps_per_doubling
pub const max_price = (1 << 26) - 1

// A second's delay is worth its price, and also about this many joules of sunshine.
pub const usual_sun = 500

fn price_at(step: Int) -> Size { rounded((F64(step) / F64(steps_per_doubling)).exp2()) - 1 }

fn rounded(number: F64) -> Int { number.round().to_int_clamped() }

type Edge = empty | full

// How far it is below the band's `most`.
fn Edge.depth(self, band: Band) -> Int {
  if self is :full { band.room } else { 0 }
}

// A place where the plan is thought to touch an edge. Within a leg, it's at the start of a period.
data Contact { place: Size, edge: Edge, period: Size? = none }

// A contact, with the price that leads to it and the effort since the start.
data Anchor { contact: Contact, price: Size, effort: Effort }

// Aims at the next contact, which at first is an empty battery at the finish. Wherever that strays
// furthest from the band becomes a nearer contact, and one that bends the wrong way is let go.
pub fn guess(race: Race, band: Band) -> List<Stretch> {
  sketch = Sketch.new(race)
  var anchors = List<Anchor>(), step = 10 * steps_per_doubling
  var targets: List<Contact> = [Contact { place: race.legs.size * whole, edge: :empty }]

  // Rounding could make it go in circles, so it looks for strays only once between two places, and
  // in the end it settles for the contacts that it has.
  var tried = Set<(Size, Size)>(), patience = 64 * race.legs.size + 10_000
  while targets.last() is some(target) {
    (from, start) = if anchors.last() is some(anchor) {
      (anchor.contact.place, anchor.effort)
    } else {
      (0, Effort { seconds: 0.0, joules: 0.0 })
    }

    aim = take_aim(sketch, band, from, start, target, step)
    if 0 < aim.step < last_step { step = aim.step }
    patience -= (target.place - from) / whole + 16
    if patience > 0
        and tried.add((from, target.place))
        and worst_stray(sketch, band, from, start, aim) is some(contact) {
      targets.push(contact)
    } else if patience > 0 and anchors.last() is some(anchor) and anchor.is_slack(aim.end.price) {
      anchors.pop()
    } else {
      anchors.push(aim.end)
      targets.pop()
    }
  }

  runs = anchors.chunks_by(anchor => anchor.price)
  runs.map(run => run[run.size - 1].stretch(sketch, band))
}

fn Anchor.stretch(self, sketch: Sketch, band: Band) -> Stretch {
  corner = @contact.period.map(at => {
    band.periods[at].most - @contact.edge.depth(band) + @price * band.periods[at].start
  })

  Stretch { end: @contact.place, price: @price, cruise: sketch.car.cruise(@price), corner }
}

fn Anchor.is_slack(self, next_price: Size) -> Bool {
  match @contact.edge {
    :empty => next_price < @price
    :full => next_price > @price
  }
}

// A way to reach a contact at one price.
data Aim { step: Int, blend: Blend, end: Anchor }

// One price that was tried. It's early by `lead` seconds, or too slow if that's negative.
data Trial { step: Int, effort: Effort, lead: F64 }

// Finds the two neighboring steps that are too slow and too fast for the target, and blends them.
fn take_aim(
  sketch: Sketch,
  band: Band,
  from: Size,
  start: Effort,
  target: Contact,
  first_step: Int,
) -> Aim {
  var slow: Trial? = none, fast: Trial? = none, previous: Trial? = none
  var step = first_step, trials = 0
  loop {
    price = price_at(step)
    effort = start.plus(sketch.total(from, target.place, sketch.car.cruise(price)))
    trial = Trial { step, effort, lead: Gauge.new(band, target.edge, price, effort).lead(band) }
    if trial.lead > 0.0 { fast = trial } else { slow = trial }
    (low, high) = (slow?.step else -1, fast?.step else (last_step + 1))
    if high - low == 1 { break }

    trials += 1
    next = if trials > 6 { (low + high) / 2 } else { next_step(start, previous, trial, low, high) }
    (step, previous) = (next.clamp(low + 1, high - 1), trial)
  }

  slower = slow else fast else panic("there was a trial")
  faster = fast else slower
  (low_price, high_price) = (price_at(slower.step), price_at(faster.step))
  share = share_to_touch(band, target.edge, low_price, slower.effort, faster.effort)
  price = low_price + rounded(share * F64(high_price - low_price))
  var effort = slower.effort.toward(faster.effort, share)

  // Where no price is low enough the car waits for the sun, and where none is high enough it loses
  // some.
  if slow is none and target.edge is :empty { effort.seconds += faster.lead }
  if fast is none and target.edge is :full {
    most = band.most(effort.seconds.to_int_clamped(0, band.end))
    effort.joules = max(effort.joules, F64(most - band.room))
  }

  blend = Blend {
    slower: sketch.car.cruise(low_price),
    faster: sketch.car.cruise(high_price),
    share: F32(share),
  }

  Aim { step: slower.step, blend, end: Anchor { contact: target, price, effort } }
}

// How far to go from one effort toward the other. It bisects, since the edge has corners.
fn share_to_touch(band: Band, edge: Edge, price: Size, slower: Effort, faster: Effort) -> F64 {
  var share = 0.5, change = 0.25
  while change * (slower.seconds - faster.seconds) > 0.002 {
    is_early = Gauge.new(band, edge, price, slower.toward(faster, share)).lead(band) > 0.0
    share += if is_early { -change } else { change }
    change /= 2.0
  }

  share
}

// The secant method. It starts from the time going as the cube root of the price.
fn next_step(start: Effort, previous: Trial?, trial: Trial, low: Int, high: Int) -> Int {
  slope = if previous is some(other) {
    (trial.lead - other.lead) / F64(trial.step - other.step)
  } else {
    (trial.effort.seconds - start.seconds) * 0.2 / F64(steps_per_doubling)
  }

  if slope > 0.0 { rounded(F64(trial.step) - trial.lead / slope) } else { (low + high) / 2 }
}

// Follows a path, and measures it against an edge at equal cost: its joules plus the price of its
// seconds. A small change of speed moves a path in just that direction.
type Gauge {
  edge: Edge,
  price: F64,
  seconds: F64,
  cost: F64,         // with the band's room added for the full edge, so both edges follow `most`
  period: Size,      // the last one that starts at a lower cost
  worst: F64 = 0.0,  // the most seconds by which the path has been outside the edge
  worst_place: F64 = 0.0,
  worst_period: Size? = none,
}

fn Gauge.new(band: Band, edge: Edge, price: Size, effort: Effort) -> Gauge {
  cost = effort.joules + F64(price) * effort.seconds + F64(edge.depth(band))
  period = band.periods[1..band.periods.size - 1].partition_point(
    each => F64(each.most + price * each.start) < cost
  )
  Gauge { edge, price: F64(price), seconds: effort.seconds, cost, period }
}

// The seconds until the edge reaches the path's cost.
inline fn Gauge.lead(self, band: Band) -> F64 {
  period = band.periods[@period]
  rise = @cost - @cost_at(band, @period)
  F64(period.start) + rise / (@price + F64(period.solar) + 1e-3) - @seconds
}

inline fn Gauge.cost_at(self, band: Band, period: Size) -> F64 {
  F64(band.periods[period].most) + @price * F64(band.periods[period].start)
}

inline fn Gauge.stray(self, lead: F64) -> F64 {
  if @edge is :empty { lead } else { -lead }
}

inline fn Gauge.note(edit self, lead: F64, place: F64, period: Size?) {
  if @stray(lead) > @worst {
    (@worst, @worst_place, @worst_period) = (@stray(lead), place, period)
  }
}

// Looks at each change of sun between two places, and at the second place.
inline fn Gauge.follow(edit self, band: Band, effort: Effort, from: F64, to: F64) {
  rise = effort.joules + @price * effort.seconds
  cost = @cost + rise
  while @period + 2 < band.periods.size and @cost_at(band, @period + 1) < cost {
    @period += 1
    share = (@cost_at(band, @period) - @cost) / rise
    lead = F64(band.periods[@period].start) - @seconds - share * effort.seconds
    @note(lead, from + share * (to - from), @period)
  }

  while rise < 0.0 and @period > 0 and @cost_at(band, @period) >= cost { @period -= 1 }
  (@cost, @seconds) = (cost, @seconds + effort.seconds)
  @note(@lead(band), to, none)
}

// Straying by fewer joules than this costs less to put up with than to mend.
const tolerance = 100.0

fn worst_stray(sketch: Sketch, band: Band, from: Size, start: Effort, aim: Aim) -> Contact? {
  (to, price) = (aim.end.contact.place, aim.end.price)
  var empty = Gauge.new(band, :empty, price, start), full = Gauge.new(band, :full, price, start)
  sketch.each_leg(from, to, aim.blend, (leg, effort) => {
    (first, last) = (F64(max(leg * whole, from)), F64(min((leg + 1) * whole, to)))
    empty.follow(band, effort, first, last)
    full.follow(band, effort, first, last)
  })

  var worst: Contact? = none, most_seconds = tolerance / F64(price + usual_sun)
  for gauge in [empty, full] {
    // What's still amiss at the target can't be mended by a contact before it.
    seconds = gauge.worst - max(gauge.stray(gauge.lead(band)), 0.0)
    place = rounded(gauge.worst_place)
    if seconds > most_seconds and from < place < to {
      (worst, most_seconds) =
        (Contact { place, edge: gauge.edge, period: gauge.worst_period }, seconds)
    }
  }

  worst
}
