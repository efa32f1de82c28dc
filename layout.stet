// Where wedges begin and end. Wedge w owns the ranks from `edges[w]` up to `edges[w + 1]`.

// Whether the wedges cover the ring, with no gap and no overlap.
pub spec fn covers(edges: [Int], pixels: Int) -> Bool {
  edges.size >= 2
    and edges[0] == 0
    and edges[edges.size - 1] == pixels
    and every j in 0..edges.size {
      every i in 0..j { edges[i] <= edges[j] }
    }
}

// Lays wedges of these sizes end to end, and adds a last one for any pixels that are left.
pub fn edges_of(sizes: [Int], pixels: Int) -> List<Int> {
  proved require sizes.all(size => size >= 0), sizes.sum() <= pixels
  claim result.size == sizes.size + 2 and covers(result, pixels)
  claim every wedge, size in sizes { result[wedge + 1] - result[wedge] == size }
  claim result[sizes.size] == sizes.sum()

  var edges = List.filled(sizes.size + 2, pixels)
  edges[0] = 0
  for wedge, size in sizes {
    invariant edges[0] == 0 and edges[sizes.size + 1] == pixels
    invariant edges[wedge] == sizes[..wedge].sum()
    invariant every i in 0..wedge { edges[i + 1] - edges[i] == sizes[i] }
    invariant every j in 0..=wedge {
      every i in 0..j { edges[i] <= edges[j] }
    }

    edges[wedge + 1] = edges[wedge] + size
  }

  edges
}
