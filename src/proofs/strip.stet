// Why a strip's cell costs no more than any run that ends at its tick.
part of strip

pub spec fn Strip.is_steady(self) -> Bool {
  @after.is_narrow()
    and is_steady(@before.scale, @after, @paces)
    and are_priced(@paces, @before.scale.bound.price, @tick)
}

// Whether the first `count` of these cells, from the tick `first` on, hold the runs that end there.
pub spec fn Strip.has_ends(self, first: Int, cells: [i32], count: Int) -> Bool {
  count <= cells.size and every run: Run {
    if @before.leads_to(@paces, @band, @tick, run) and 0 <= run.arrival() - first < count {
      @after.has_end_of(@band, run, cells[run.arrival() - first])
    }
  }
}

proof fn stand_ins_suffice(strip: Strip, few: [Pace], first: Int, cells: [i32]) {
  spec (before, after) = (strip.before, strip.after)

  require strip.is_steady(), stand_in(few, strip.paces, before, first, first + cells.size)
  require every pace in few {
    every i in 0..cells.size {
      before.is_no_lower(pace, after.base, after.width(), first + i, cells[i])
    }
  }

  claim strip.has_ends(first, cells, cells.size)

  prove every run: Run {
    if before.leads_to(strip.paces, strip.band, strip.tick, run)
        and 0 <= run.arrival() - first < cells.size {
      after.has_end_of(strip.band, run, cells[run.arrival() - first])
    }
  } by {
    cell = cells[run.arrival() - first]
    if strip.paces.first_where(each => each.is_of(run)) is some(pace)
        and few.first_where(each => is_as_cheap(before, each, pace, run.arrival())) is some(other) {
      kernel.freely_under_run(before, strip.band, run, pace, after.base, after.width(), cell)
    }
  }
}

// A run ends within the battery's limits, so applying them to its cell doesn't lose it.
proof fn stays_held(strip: Strip, tick: Size, free: i32, cell: i32) {
  spec (after, band, second) = (strip.after, strip.band, tick * strip.tick)
  spec (cost, when_empty) = (after.base + free, band.ceiling(second) + after.bound.price * second)

  require after.is_narrow()
  require cell
    == after.cell(if cost > when_empty { impossible } else { max(cost, when_empty - band.room) })

  claim every run: Run {
    if run.is_safe(band)
        and run.tick == strip.tick
        and run.arrival() == tick
        and after.has_end_of(band, run, free) {
      after.has_end_of(band, run, cell)
    }
  }
}
