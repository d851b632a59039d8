// Lowers the limits of the segments that today's roadworks reach.
import ./car { Speed }
import ./race { Leg, Segment, is_lawful, place_of }

// A speed limit between two meters of the road.
pub data Site { from: Size, to: Size, limit: Speed } where from < to

// The sites are in order and don't overlap.
pub data Roadworks { sites: List<Site> }
  where every i in 1..sites.size { sites[i - 1].to <= sites[i].from }

// Whether it's the lowest of the road's limit and those of the sites that reach between two meters.
spec fn Roadworks.is_lowest(self, limit: Int, from: Int, to: Int, road_limit: Int) -> Bool {
  limit <= road_limit
    and (every site in @sites { site.to <= from or to <= site.from or limit <= site.limit })
    and (limit == road_limit
      or any site in @sites { from < site.to and site.from < to and limit == site.limit })
}

// The limit between two meters of the road. Roadworks never raise the one that's already there.
fn Roadworks.limit_between(self, from: Size, to: Size, road_limit: Speed) -> Speed {
  require from < to
  claim @is_lowest(result, from, to, road_limit)

  var limit = road_limit, next = @sites.partition_point(site => site.to <= from)
  while @sites.get(next) is some(site) and site.from < to {
    invariant limit <= road_limit
    invariant every done in 0..next { @sites[done].to <= from or limit <= @sites[done].limit }
    invariant limit == road_limit
      or any each in @sites { from < each.to and each.from < to and limit == each.limit }

    limit = min(limit, site.limit)
    next += 1
  }

  limit
}

// Whether a leg that begins at this meter is as it was, but for the limit of a segment.
spec fn Roadworks.turns_into(self, before: Leg, after: Leg, from: Int) -> Bool {
  :drive(road) = before else return after == before
  :drive(segment) = after else return false
  segment == Segment { ..road, limit: segment.limit }
    and @is_lowest(segment.limit, from, from + road.meters, road.limit)
}

// The legs begin at the meter `start`.
pub fn Roadworks.apply(self, edit legs: [Leg], start: Size) {
  spec road = old legs
  claim every index in 0..legs.size {
    @turns_into(road[index], legs[index], place_of(road, start, index))
  }

  // Roadworks never allow a pace that was too fast without them.
  claim every index in 0..legs.size, seconds: Size {
    if is_lawful(legs[index], seconds) { is_lawful(road[index], seconds) }
  }

  // At a lawful pace, the car is within a site's limit on every meter that it drives there.
  claim every index in 0..legs.size, site in @sites, meter in site.from..site.to, seconds: Size {
    if 0 <= meter - place_of(road, start, index) < road[index].meters()
        and is_lawful(legs[index], seconds) {
      road[index].meters() * 3600 <= site.limit * 1000 * seconds
    }
  }

  var at = start
  for index, edit leg in legs {
    invariant at == place_of(road, start, index)

    :drive(segment) = edit leg else continue
    segment.limit = u16(@limit_between(at, at + segment.meters, segment.limit))
    at += segment.meters
  }
}
