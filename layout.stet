// Where wedges begin and end. Wedge w owns the ranks from `edges[w]` up to `edges[w + 1]`.

import ./ring { max_diameter }

part proofs/layout

const max_pixels = max_diameter * max_diameter

// Whether the wedges cover the ring, with no gap and no overlap.
pub spec fn covers(edges: [Int], pixels: Int) -> Bool {
  edges.size >= 2
    and edges[0] == 0
    and edges[edges.size - 1] == pixels
    and every j in 0..edges.size {
      every i in 0..j { edges[i] <= edges[j] }
    }
}

// The wedge that owns a rank.
pub spec fn owner_of(edges: [Int], rank: Int) -> Int {
  opaque

  claim if edges.size > 0 and edges[0] <= rank < edges[edges.size - 1] {
    0 <= result < edges.size - 1 and edges[result] <= rank < edges[result + 1]
  }

  (edges.find_where(edge => edge > rank) else edges.size) - 1
}

// How many of the first `pixels` ranks a wedge owns.
pub spec fn count_owned(edges: [Int], wedge: Int, pixels: Int) -> Int {
  range_list(0, pixels).count(rank => owner_of(edges, rank) == wedge)
}

pub proof fn wedge_owns_its_width(edges: [Int], wedge: Int, pixels: Int) {
  require covers(edges, pixels), 0 <= wedge < edges.size - 1
  claim count_owned(edges, wedge, pixels) == width(edges, wedge)

  prove every done in 0..pixels + 1 {
    count_owned(edges, wedge, done) == min(max(done, edges[wedge]), edges[wedge + 1]) - edges[wedge]
  }
}

pub spec fn changes_owner(before: [Int], after: [Int], rank: Int) -> Bool {
  owner_of(before, rank) != owner_of(after, rank)
}

// How many of the first `pixels` ranks change owner when the edges move.
pub spec fn count_changes(before: [Int], after: [Int], pixels: Int) -> Int {
  range_list(0, pixels).count(rank => changes_owner(before, after, rank))
}

// Lays wedges of these sizes end to end, and adds a last one for any pixels that are left.
pub fn edges_of(sizes: [Int], pixels: Int) -> List<Int> {
  proved require sizes.all(size => size >= 0), sizes.sum() <= pixels
  claim result.size == sizes.size + 2 and covers(result, pixels)
  claim every wedge, size in sizes { result[wedge + 1] - result[wedge] == size }
  claim result[sizes.size] == sizes.sum()

  var edges = List.filled(sizes.size + 2, pixels)
  edges[0] = 0
  for wedge, size in sizes {
    invariant edges[0] == 0 and edges[sizes.size + 1] == pixels
    invariant edges[wedge] == sizes[..wedge].sum()
    invariant every i in 0..wedge { edges[i + 1] - edges[i] == sizes[i] }

    edges[wedge + 1] = edges[wedge] + size
  }

  edges
}

// How far a move has got, from 0 to `finished`.
pub const finished = 1 << 16
pub type Progress = Int where 0 <= it <= finished

// Returns the edges partway through a move from one layout to another.
pub fn between(from: [Int], to: [Int], progress: Progress) -> List<Int> {
  require from.size == to.size
  proved require from.all(edge => 0 <= edge <= max_pixels), to.all(edge => 0 <= edge <= max_pixels)
  claim never panics
  claim terminates
  claim result.size == from.size
  claim every i, edge in result { edge == partway(from[i], to[i], progress) }
  claim if progress == 0 { result == from }
  claim if progress == finished { result == to }
  claim every pixels: Int {
    if covers(from, pixels) and covers(to, pixels) { covers(result, pixels) }
  }

  // Rounding never holds an edge back, or a move that's redirected on every frame could stall.
  claim every i, edge in result {
    (edge - from[i]).abs() * finished >= (to[i] - from[i]).abs() * progress
  }

  // Rounding never takes a wedge outside its two sizes, so a thin one can't flicker as it travels.
  claim every wedge in 0..from.size - 1 {
    min(width(from, wedge), width(to, wedge))
      <= width(result, wedge)
      <= max(width(from, wedge), width(to, wedge))
  }

  List.filled_by(from.size, i => partway(from[i], to[i], progress))
}

// Moves one edge, rounding toward where it's going.
fn partway(from: Int, to: Int, progress: Progress) -> Int {
  proved require 0 <= from <= max_pixels, 0 <= to <= max_pixels

  moved = (to - from) * progress
  from + if moved > 0 { moved.ceil_div(finished) } else { moved.floor_div(finished) }
}

pub spec fn is_on_the_way(edge: Int, from: Int, to: Int) -> Bool {
  min(from, to) <= edge <= max(from, to)
}

pub spec fn width(edges: [Int], wedge: Int) -> Int {
  require 0 <= wedge < edges.size - 1

  edges[wedge + 1] - edges[wedge]
}

// How a move starts. One that takes over from another mustn't start from rest again, or amounts
// that change on every frame would never let it pick up speed.
pub type Start = from_rest | at_speed

// Turns time into progress that ends gently. From rest it follows the smoothstep curve, and at
// speed a parabola.
pub fn ease(elapsed: Duration, duration: Duration, start: Start) -> Progress {
  require elapsed >= 0s
  claim never panics
  claim terminates
  claim (result == finished) == (elapsed >= duration)

  if elapsed >= duration { return finished }
  linear = Int(i128(elapsed.micros()) * finished / duration.micros())
  match start {
    :from_rest => linear * linear * (3 * finished - 2 * linear) / (finished * finished)
    :at_speed => linear * (2 * finished - linear) / finished
  }
}
