// How much of the table to fill. A table keeps the states that are within its slack of the best.
// One with too little can't be sure of its answer, and is filled again with more. So the numbers
// here are rules of thumb, which decide how long a plan takes and never which plan it is.
import ./band { Band }
import ./calendar
import ./paces { Course }

pub type Slack {
  pub readonly milliseconds: Size,
  furthest: Size = 0,  // the legs that the last wide table got through
}

// These are in milliseconds too.
const wide = 10_000            // It's worth finding out whether there's any plan.
const large = 8 * 3600 * 1000  // A table takes seconds to fill.
pub const endless = 1 << 55    // Nothing is left out.

pub fn Slack.new(milliseconds: Size) -> Slack { Slack { milliseconds } }

// The first to try, for legs that take this many seconds at the speed limits. The longer a leg is,
// the further the best plan tends to be from what the prices promise. So it's a tenth of a second,
// plus 70 ms times the square root of the average leg's seconds.
pub fn Slack.first(seconds: Size, legs: Size) -> Slack {
  Slack(100 + 70 * (seconds / max(legs, 1)).isqrt())
}

// A new price can leave the limit far above the least cost. It's brought back to within this.
pub fn Slack.after_new_price(self) -> Size { 2 * @milliseconds }

// With this much, the bound is followed to the finish even after a layer is empty, to find out
// whether there's no plan at all.
pub fn Slack.is_wide(self) -> Bool { @milliseconds >= wide }

// Grows after a table that ran out once it had passed this many legs.
pub fn Slack.widen(edit self, course: Course, legs_passed: Size) {
  // A table is stuck if it got no more than a hundredth of the legs further than the last one.
  is_stuck = @is_wide() and legs_passed <= @furthest + course.race.legs.size / 100
  if @is_wide() { @furthest = legs_passed }
  @milliseconds = widened(@milliseconds, is_stuck, most_for(course.band))
}

// A table that's stuck is likely to need much more slack, and a large one is widened in smaller
// steps.
fn widened(slack: Size, is_stuck: Bool, most: Size) -> Size {
  if slack >= most { return endless }
  factor = if is_stuck and 16 * slack < large {
    16
  } else if is_stuck or slack < large {
    4
  } else {
    2
  }

  min(factor * slack, most)
}

// A table with more slack than this leaves out so little that it might as well be the whole one,
// which always has the answer. But that one is as long as the sun lasts, however soon the finish
// is, and its layers aren't narrow enough for strips.
fn most_for(band: Band) -> Size { max(band.last_sun(), 3 * calendar.day) * 1000 / 2 }
