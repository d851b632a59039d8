// Works out a layer's cells from those of the one before it, in the quickest of four ways. A cell
// depends only on that layer, so it's the same in each way, however the threads share them out.
import ./band { Band }
import ./kernel { Departures, Scale, are_priced, is_steady }
import ./paces { Pace }
import ./race { TickLength }
import ./run { Run }
import ./sizes { short_chunk_size }
import ./strip { Strip }

// A leg, from one layer to the next.
pub data Filling {
  before: Departures,
  paces: [Pace],
  band: read Band,
  tick: TickLength,
  after: Scale,
  avoids_limits: Bool,  // whether it's plain that the battery is never empty or full on the way
}

type Way =
  | shared_strips  // on all threads, from a shortlist of the paces
  | shared_chunks  // on all threads, by the kernel
  | freely         // on this thread, as if the battery had no limits
  | in_chunks      // on this thread, by the kernel

inline fn Filling.has_one_price(self) -> Bool {
  @after.bound.stretch == @before.scale.bound.stretch
}

inline fn Filling.way(self, cells: Size) -> Way {
  work_per_cell = @paces.size + if @avoids_limits { 0 } else { sizes.limits_work }
  if cells * work_per_cell >= sizes.work_to_share {
    if @suits_strips(cells) { :shared_strips } else { :shared_chunks }
  } else {
    if @avoids_limits and @after.is_narrow() { :freely } else { :in_chunks }
  }
}

inline fn Filling.suits_strips(self, cells: Size) -> Bool {
  @has_one_price()
    and @after.is_narrow()
    and cells >= sizes.fewest_for_strips
    and @band.room >= sizes.usual_swing * @paces.size * @tick
}

// Whether the paces and the two scales fit together.
spec fn Filling.is_consistent(self) -> Bool {
  are_priced(@paces, @before.scale.bound.price, @tick)
    and (not @avoids_limits or @has_one_price())
    and (not @has_one_price() or is_steady(@before.scale, @after, @paces))
}

// Whether each of these cells, from the tick `first` on, holds the runs that end there.
pub spec fn Filling.has_ends(self, first: Int, cells: [i32]) -> Bool {
  every run: Run {
    if @before.leads_to(@paces, @band, @tick, run) and 0 <= run.arrival() - first < cells.size {
      @after.has_end_of(@band, run, cells[run.arrival() - first])
    }
  }
}

// Works out whole blocks of cells, from the tick `first` on.
pub inline fn Filling.fill(self, first: Size, edit out: [i32]) {
  proved require @is_consistent()
  claim @has_ends(first, out)

  match @way(out.size) {
    :shared_strips => @share_strips(first, edit out)
    :shared_chunks => @share_chunks(first, edit out)
    :freely => @fill_freely(first, edit out)
    :in_chunks => @fill_in_chunks(first, edit out)
  }
}

inline fn Filling.share_strips(self, first: Size, edit out: [i32]) {
  proved require @is_consistent() and @has_one_price() and @after.is_narrow()
  claim @has_ends(first, out)

  strip = Strip { before: @before, paces: @paces, band: @band, tick: @tick, after: @after }
  size = sizes.strip_size(out.size, @paces)
  out.parallel_chunks(size, (at, edit cells) => strip.fill(first + at, edit cells))
}

inline fn Filling.share_chunks(self, first: Size, edit out: [i32]) {
  proved require @is_consistent()
  claim @has_ends(first, out)

  out.parallel_chunks(sizes.shared_chunk_size(out.size), (at, edit chunk) => {
    kernel.fill(@before, @paces, @band, @tick, @after, first + at, edit chunk)
  })
}

inline fn Filling.fill_freely(self, first: Size, edit out: [i32]) {
  proved require @is_consistent() and @has_one_price() and @after.is_narrow()
  claim @has_ends(first, out)

  kernel.fill_freely(@before, @paces, @after.base, i32(@after.width()), first, edit out)
  prove every run: Run {
    if @before.leads_to(@paces, @band, @tick, run) and 0 <= run.arrival() - first < out.size {
      @after.has_end_of(@band, run, out[run.arrival() - first])
    }
  } by {
    cell = out[run.arrival() - first]
    if @paces.first_where(pace => pace.is_of(run)) is some(pace) {
      kernel.freely_under_run(@before, @band, run, pace, @after.base, @after.width(), cell)
    }
  }
}

inline fn Filling.fill_in_chunks(self, first: Size, edit out: [i32]) {
  proved require @is_consistent()
  claim @has_ends(first, out)

  var at: Size = 0
  while at < out.size {
    edit chunk = out[at..min(at + short_chunk_size, out.size)]
    kernel.fill(@before, @paces, @band, @tick, @after, first + at, edit chunk)
    at += short_chunk_size
  }
}
