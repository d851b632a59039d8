// Guesses what a second is worth in joules, all along the road. The table is right for any prices,
// and the better they are, the less of it has to be filled.
//
// The best plan is like a string that's pulled taut through the band. Its price is steady while
// it's clear of the edges, rises where the battery is empty, and falls where it's full.
import ./band { Band }
import ./car { Cruise }
import ./gauge { Contact, Edge, Gauge, Trip }
import ./race { Race }
import ./sketch { Blend, Effort, Sketch, whole }

// The price up to a place on the road, from where the stretch before it ends. One that ends
// within a leg does so at a corner of the band, and has that corner's cost at its price.
pub data Stretch { end: Size, price: Price, cruise: Cruise, corner: Int? = none }

// Prices are tried in steps of 0.4%. At the last, every car drives flat out.
const steps_per_doubling = 192
const last_step = 26 * steps_per_doubling
pub const max_price = (1 << 26) - 1

pub type Price = Int where 0 <= it <= max_price

// A second's delay is worth its price, and also about this many joules of sunshine.
pub const usual_sun = 500

fn price_at(step: Int) -> Size { rounded((F64(step) / F64(steps_per_doubling)).exp2()) - 1 }

fn rounded(number: F64) -> Int { number.round().to_int_clamped() }

// A contact, with the price that leads to it and the effort since the start.
data Anchor { contact: Contact, price: Size, effort: Effort }

// Aims at the next contact, which at first is an empty battery at the finish. Wherever that strays
// furthest from the band becomes a nearer contact, and one that bends the wrong way is let go.
pub fn guess(race: Race, band: Band) -> List<Stretch> {
  sketch = Sketch.new(race)
  var anchors = List<Anchor>(), step = 10 * steps_per_doubling
  var targets: List<Contact> = [Contact { place: race.legs.size * whole, edge: :empty }]

  // Rounding could make it go in circles, so it looks for strays only once between two places, and
  // in the end it settles for the contacts that it has.
  var tried = Set<(Size, Size)>(), patience = 64 * race.legs.size + 10_000
  while targets.last() is some(target) {
    (from, start) = if anchors.last() is some(anchor) {
      (anchor.contact.place, anchor.effort)
    } else {
      (0, Effort { seconds: 0.0, joules: 0.0 })
    }

    aim = take_aim(sketch, band, from, start, target, step)
    if 0 < aim.step < last_step { step = aim.step }
    patience -= (target.place - from) / whole + 16
    if patience > 0
        and tried.add((from, target.place))
        and worst_stray(sketch, band, from, start, aim) is some(contact) {
      targets.push(contact)
    } else if patience > 0 and anchors.last() is some(anchor) and anchor.is_slack(aim.end.price) {
      anchors.pop()
    } else {
      anchors.push(aim.end)
      targets.pop()
    }
  }

  runs = anchors.chunks_by(anchor => anchor.price)
  stretches = runs.map(run => run[run.size - 1].stretch(sketch, band))
  stretches.chunks_by(stretch => stretch.last_leg()).flat_map(in_leg => thinned(race, in_leg))
}

fn Stretch.last_leg(self) -> Size { max(@end - 1, 0) / whole }

// The table takes each of a leg's paces through each price that ends in that leg. Beyond this many
// such steps, a rougher guess is quicker.
const most_repricings = 1_000_000
const fewest_prices = 4

// Keeps an even spread of the stretches that end in one leg, including the last.
fn thinned(race: Race, stretches: [Stretch]) -> List<Stretch> {
  leg = race.legs[stretches[0].last_leg()]
  paces = race.most_ticks_without_waiting(leg) - race.fewest_ticks(leg) + 1
  count = min(stretches.size, max(most_repricings / paces, fewest_prices))
  List.filled_by(count, index => stretches[(index + 1) * stretches.size / count - 1])
}

fn Anchor.stretch(self, sketch: Sketch, band: Band) -> Stretch {
  corner = @contact.period.map(at => {
    band.periods[at].most - @contact.edge.depth(band) + @price * band.periods[at].start
  })

  Stretch { end: @contact.place, price: @price, cruise: sketch.car.cruise(@price), corner }
}

fn Anchor.is_slack(self, next_price: Size) -> Bool {
  match @contact.edge {
    :empty => next_price < @price
    :full => next_price > @price
  }
}

// A way to reach a contact at one price.
data Aim { step: Int, blend: Blend, end: Anchor }

// One price that was tried. It's early by `lead` seconds, or too slow if that's negative.
data Trial { step: Int, effort: Effort, lead: F64 }

// Finds the two neighboring steps that are too slow and too fast for the target, and blends them.
fn take_aim(
  sketch: Sketch,
  band: Band,
  from: Size,
  start: Effort,
  target: Contact,
  first_step: Int,
) -> Aim {
  var slow: Trial? = none, fast: Trial? = none, previous: Trial? = none
  var step = first_step, trials = 0
  loop {
    price = price_at(step)
    effort = start.plus(sketch.total(from, target.place, sketch.car.cruise(price)))
    trial = Trial { step, effort, lead: Gauge.new(band, target.edge, price, effort).lead(band) }
    if trial.lead > 0.0 { fast = trial } else { slow = trial }
    (low, high) = (slow?.step else -1, fast?.step else (last_step + 1))
    if high - low == 1 { break }

    trials += 1
    next = if trials > 6 { (low + high) / 2 } else { next_step(start, previous, trial, low, high) }
    (step, previous) = (next.clamp(low + 1, high - 1), trial)
  }

  slower = slow else fast else panic("there was a trial")
  faster = fast else slower
  (low_price, high_price) = (price_at(slower.step), price_at(faster.step))
  share = share_to_touch(band, target.edge, low_price, slower.effort, faster.effort)
  price = low_price + rounded(share * F64(high_price - low_price))
  var effort = slower.effort.toward(faster.effort, share)

  // Where no price is low enough the car waits for the sun, and where none is high enough it loses
  // some.
  if slow is none and target.edge is :empty { effort.seconds += faster.lead }
  if fast is none and target.edge is :full {
    most = band.most(effort.seconds.to_int_clamped(0, band.end))
    effort.joules = max(effort.joules, F64(most - band.room))
  }

  blend = Blend {
    slower: sketch.car.cruise(low_price),
    faster: sketch.car.cruise(high_price),
    share: F32(share),
  }

  Aim { step: slower.step, blend, end: Anchor { contact: target, price, effort } }
}

// How far to go from one effort toward the other. It bisects, since the edge has corners.
fn share_to_touch(band: Band, edge: Edge, price: Size, slower: Effort, faster: Effort) -> F64 {
  var share = 0.5, change = 0.25
  while change * (slower.seconds - faster.seconds) > 0.002 {
    is_early = Gauge.new(band, edge, price, slower.toward(faster, share)).lead(band) > 0.0
    share += if is_early { -change } else { change }
    change /= 2.0
  }

  share
}

// The secant method. It starts from the time going as the cube root of the price.
fn next_step(start: Effort, previous: Trial?, trial: Trial, low: Int, high: Int) -> Int {
  slope = if previous is some(other) {
    (trial.lead - other.lead) / F64(trial.step - other.step)
  } else {
    (trial.effort.seconds - start.seconds) * 0.2 / F64(steps_per_doubling)
  }

  if slope > 0.0 { rounded(F64(trial.step) - trial.lead / slope) } else { (low + high) / 2 }
}

// Straying by fewer joules than this costs less to put up with than to mend.
const tolerance = 100.0

fn worst_stray(sketch: Sketch, band: Band, from: Size, start: Effort, aim: Aim) -> Contact? {
  trip = Trip { from, to: aim.end.contact.place, start, blend: aim.blend, price: aim.end.price }
  trip.worst_stray(sketch, band, tolerance / F64(trip.price + usual_sun))
}
