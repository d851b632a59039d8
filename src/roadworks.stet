// Lowers the limits of the segments that today's roadworks reach.
import ./car { Speed }
import ./race { Leg }

// A speed limit between two meters of the road.
pub data Site { from: Size, to: Size, limit: Speed } where from < to

// The sites are in order and don't overlap.
pub data Roadworks { sites: List<Site> }
  where every i in 1..sites.size { sites[i - 1].to <= sites[i].from }

// The limit between two meters of the road. Roadworks never raise the one that's already there.
fn Roadworks.limit_between(self, from: Size, to: Size, road_limit: Speed) -> Speed {
  require from < to

  var limit = road_limit, next = @sites.partition_point(site => site.to <= from)
  while @sites.get(next) is some(site) and site.from < to {
    limit = min(limit, site.limit)
    next += 1
  }

  limit
}

// The legs begin at the meter `start`.
pub fn Roadworks.apply(self, edit legs: [Leg], start: Size) {
  var at = start
  for edit leg in legs {
    :drive(segment) = edit leg else continue
    segment.limit = u16(@limit_between(at, at + segment.meters, segment.limit))
    at += segment.meters
  }
}
