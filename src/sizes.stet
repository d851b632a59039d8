// The sizes that steer how a layer is filled. They count cells, one for each tick, unless they say
// otherwise. They decide how long a plan takes, and never which plan it is.
import ./paces { Pace }

// A block is what the kernel works out at once, in rows of vector lanes.
pub const lanes = 16
pub const rows = 4
pub const block_size = rows * lanes

// A chunk is what one call of `kernel.fill` works out. It rules out paces for a chunk as a whole.
pub const short_chunk_size = 4 * block_size
pub const medium_chunk_size = 8 * block_size
pub const long_chunk_size = 32 * block_size

// This many costs fit in the processor's nearest cache.
pub const ticks_to_read = 2048

// One pass over this many cells is worth giving to a thread.
pub const piece_size = 8192

// With fewer cells times paces than this, waking the threads takes longer than the work.
pub const work_to_share = 1_000_000

// Minding the battery's limits takes about as long for each cell as this many more paces would.
pub const limits_work = 256

// A smaller layer is mostly its two ends, where a shortlist leaves out little.
pub const fewest_for_strips = 4 * medium_chunk_size

// A slow car's battery gains or loses about this many watts. If that fills or empties it within one
// leg, most of a strip would have to be done again.
pub const usual_swing = 100

// A layer with this many cells takes too long to read again after each leg, so its least cost is
// only looked for once in this many legs.
pub const long_layer = 8192
pub const legs_between_readings = 16

// A layer with this many cells is mostly smooth, so its paces can be ruled out for longer chunks.
const wide_layer = 32_768

// The chunks in which threads share out a layer of this many cells.
pub inline fn shared_chunk_size(cells: Size) -> Size {
  if cells >= wide_layer { medium_chunk_size } else { short_chunk_size }
}

const usual_strip_size = 8192
const strips_to_share = 16

// The strips in which threads share out a layer of this many cells. Each goes through all of the
// paces once, so it may be longer than usual if there are more.
pub inline fn strip_size(cells: Size, paces: [Pace]) -> Size {
  longest = max(usual_strip_size, paces.size)
  min(cells / strips_to_share + 1, longest).round_up(strip_chunk_size(paces))
}

// The kernel goes through all of the paces for each chunk, so a strip with very many has longer
// chunks.
pub fn strip_chunk_size(paces: [Pace]) -> Size {
  min(max(paces.size / 32 / medium_chunk_size, 1) * medium_chunk_size, long_chunk_size)
}

// Each quarter of a strip can have a shortlist of its own, which takes a pass over all of its
// starts. A gap in the layer keeps about as many paces as there are ticks, so if there are far
// more, the layer is rough all over.
pub inline fn is_worth_shortening(paces: [Pace], ticks: Size) -> Bool {
  8 < paces.size <= 16 * ticks
    and paces.size * ticks > 16 * (paces[paces.size - 1].ticks - paces[0].ticks)
}

// If a shortlist has any more of these paces, the kernel rules them out in less time than it takes
// to try them.
pub inline fn longest_shortlist(paces: [Pace]) -> Size { 1024 + paces.size / 8 }

// `kernel.fill_freely` is so quick that trying this many paces costs less than ruling them out.
pub inline fn most_free_paces(cells: Size) -> Size {
  if cells <= short_chunk_size { 512 } else { 64 }
}
