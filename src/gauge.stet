// Measures how far a sketched trip strays outside the band.
import ./band { Band }
import ./sketch { Blend, Effort, Piece, Sketch, whole }

pub type Edge = empty | full

// How far it is below the band's `most`.
pub fn Edge.depth(self, band: Band) -> Int {
  if self is :full { band.room } else { 0 }
}

// A place where the plan is thought to touch an edge. Within a leg, it's at the start of a period.
pub data Contact { place: Size, edge: Edge, period: Size? = none }

// Follows a trip, and measures it against an edge at equal cost: its joules plus the price of its
// seconds. A small change of speed moves a trip in just that direction.
pub type Gauge {
  price: F64,
  seconds: F64,
  cost: F64,     // with the edge's depth added, so that both edges follow the band's `most`
  period: Size,  // the last one that starts at a lower cost
}

pub fn Gauge.new(band: Band, edge: Edge, price: Size, effort: Effort) -> Gauge {
  cost = effort.joules + F64(price) * effort.seconds + F64(edge.depth(band))
  period = band.periods[1..band.periods.size - 1].partition_point(
    each => F64(each.most + price * each.start) < cost
  )
  Gauge { price: F64(price), seconds: effort.seconds, cost, period }
}

// The seconds until the edge reaches the trip's cost.
pub inline fn Gauge.lead(self, band: Band) -> F64 {
  period = band.periods[@period]
  rise = @cost - @cost_at(band, @period)
  F64(period.start) + rise / (@price + F64(period.solar) + 1e-3) - @seconds
}

// The seconds by which it's outside the band.
inline fn Gauge.stray(self, band: Band, edge: Edge) -> F64 { edge.outward(@lead(band)) }

inline fn Edge.outward(self, lead: F64) -> F64 {
  if self is :empty { lead } else { -lead }
}

inline fn Gauge.cost_at(self, band: Band, period: Size) -> F64 {
  F64(band.periods[period].most) + @price * F64(band.periods[period].start)
}

inline fn Gauge.after(self, band: Band, effort: Effort) -> Gauge {
  cost = @cost + effort.joules + @price * effort.seconds
  var period = @period
  while period + 2 < band.periods.size and @cost_at(band, period + 1) < cost { period += 1 }
  while cost < @cost and period > 0 and @cost_at(band, period) >= cost { period -= 1 }
  Gauge { price: @price, seconds: @seconds + effort.seconds, cost, period }
}

// A block of legs that can't stray by more than `at_most` seconds.
data Suspect { from: Size, to: Size, start: Gauge, at_most: F64 }

// Looks for where a trip is furthest outside one edge. It measures the end of each block, and then
// looks inside those that might be worse.
type Lookout {
  edge: Edge,
  gauge: Gauge,
  suspects: List<Suspect> = [],
  worst: F64 = 0.0,
  contact: Contact? = none,
}

inline fn Lookout.note(edit self, stray: F64, place: Size, period: Size?) {
  if stray > @worst {
    (@worst, @contact) = (stray, Contact { place, edge: @edge, period })
  }
}

inline fn Lookout.pass(edit self, band: Band, block: Piece) {
  start = @gauge
  @gauge = start.after(band, block.effort)
  stray = @gauge.stray(band, @edge)
  @note(stray, block.to, none)

  at_most = stray + block.effort.seconds + block.swing / (start.price + 1e-3)
  if at_most > @worst {
    if @suspects.size % 64 == 63 { @suspects.retain(suspect => suspect.at_most > @worst) }
    @suspects.push(Suspect { from: block.from, to: block.to, start, at_most })
  }
}

// Looks at the end of each suspect leg, and at each corner of the band within it.
fn Lookout.look_closer(edit self, sketch: Sketch, band: Band, blend: Blend) {
  for suspect in @suspects.take() {
    if suspect.at_most <= @worst { continue }
    var before = suspect.start
    sketch.each_leg(suspect.from, suspect.to, blend, leg => {
      after = before.after(band, leg.effort)
      for period in before.period + 1..=after.period {
        share = (before.cost_at(band, period) - before.cost) / (after.cost - before.cost)
        lead = F64(band.periods[period].start) - before.seconds - share * leg.effort.seconds
        parts = (share * F64(leg.to - leg.from) + 0.5).to_int_clamped(0, leg.to - leg.from)
        @note(@edge.outward(lead), leg.from + parts, period)
      }

      @note(after.stray(band, @edge), leg.to, none)
      before = after
    })
  }
}

// A way to drive between two places, after the effort `start`.
pub data Trip { from: Size, to: Size, start: Effort, blend: Blend, price: Size }

// Where it's furthest outside the band, if that's by more than `tolerance` seconds.
pub fn Trip.worst_stray(self, sketch: Sketch, band: Band, tolerance: F64) -> Contact? {
  lookouts = @look_out(sketch, band)
  var worst: Contact? = none, most_seconds = tolerance
  for lookout in lookouts {
    // What's still amiss at the end can't be mended by a contact before it.
    seconds = lookout.worst - max(lookout.gauge.stray(band, lookout.edge), 0.0)
    if seconds > most_seconds and lookout.contact is some(contact) and @from < contact.place < @to {
      (worst, most_seconds) = (contact, seconds)
    }
  }

  if worst is not none { return worst }

  // This trip kept any sun that a full battery would lose, and much of that could hide a dip to the
  // reserve. So it's cut where the battery is fullest in its first half.
  lost = -lookouts[Int(Edge.full)].gauge.lead(band) * F64(@price)
  middle = (@from + @to) / 2 / whole * whole
  if lost < F64(band.room / 16) or middle <= @from { return none }
  fullest = try Trip { ..self, to: middle }.look_out(sketch, band)[Int(Edge.full)].contact
  if fullest.place > @from { fullest } else { none }
}

// Returns a lookout for each edge that has seen the whole trip.
fn Trip.look_out(self, sketch: Sketch, band: Band) -> List<Lookout> {
  var lookouts =
    Edge.all.map(edge => Lookout { edge, gauge: Gauge.new(band, edge, @price, @start) })
  sketch.each_block(@from, @to, @blend, block => {
    for edit lookout in lookouts { lookout.pass(band, block) }
  })

  for edit lookout in lookouts { lookout.look_closer(sketch, band, @blend) }
  lookouts
}
