// Where wedges begin and end. Wedge w owns the ranks from `edges[w]` up to `edges[w + 1]`.

// The ranks from `start` up to `end`.
pub data Run { start: Int, end: Int }

// Whether the wedges cover the ring, with no gap and no overlap.
pub spec fn covers(edges: [Int], pixels: Int) -> Bool {
  edges.size >= 2
    and edges[0] == 0
    and edges[edges.size - 1] == pixels
    and every j in 0..edges.size {
      every i in 0..j { edges[i] <= edges[j] }
    }
}

pub spec fn width(edges: [Int], wedge: Int) -> Int {
  require 0 <= wedge < edges.size - 1

  edges[wedge + 1] - edges[wedge]
}

// The wedge that owns a rank.
pub spec fn owner_of(edges: [Int], rank: Int) -> Int {
  opaque

  claim if edges.size > 0 and edges[0] <= rank < edges[edges.size - 1] {
    0 <= result < edges.size - 1 and edges[result] <= rank < edges[result + 1]
  }

  (edges.find_where(edge => edge > rank) else edges.size) - 1
}

// How many of the first `pixels` ranks a wedge owns.
pub spec fn count_owned(edges: [Int], wedge: Int, pixels: Int) -> Int {
  range_list(0, pixels).count(rank => owner_of(edges, rank) == wedge)
}

pub proof fn wedge_owns_its_width(edges: [Int], wedge: Int, pixels: Int) {
  require covers(edges, pixels), 0 <= wedge < edges.size - 1
  claim count_owned(edges, wedge, pixels) == width(edges, wedge)

  prove every done in 0..pixels + 1 {
    count_owned(edges, wedge, done) == min(max(done, edges[wedge]), edges[wedge + 1]) - edges[wedge]
  }
}

pub spec fn changes_owner(before: [Int], after: [Int], rank: Int) -> Bool {
  owner_of(before, rank) != owner_of(after, rank)
}

// How many of the first `pixels` ranks change owner when the edges move.
pub spec fn count_changes(before: [Int], after: [Int], pixels: Int) -> Int {
  range_list(0, pixels).count(rank => changes_owner(before, after, rank))
}

// Lays wedges of these sizes end to end, and adds the empty wedge for any pixels that are left.
pub fn edges_of(sizes: [Int], pixels: Int) -> List<Int> {
  proved require sizes.all(size => size >= 0), sizes.sum() <= pixels
  claim result.size == sizes.size + 2 and covers(result, pixels)
  claim every wedge, size in sizes { result[wedge + 1] - result[wedge] == size }
  claim result[sizes.size] == sizes.sum()

  var edges = List.filled(sizes.size + 2, pixels)
  edges[0] = 0
  for wedge, size in sizes {
    invariant edges[0] == 0 and edges[sizes.size + 1] == pixels
    invariant edges[wedge] == sizes[..wedge].sum()
    invariant every i in 0..wedge { edges[i + 1] - edges[i] == sizes[i] }

    edges[wedge + 1] = edges[wedge] + size
  }

  edges
}
