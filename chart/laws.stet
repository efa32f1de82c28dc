// Rules that tie several of a chart's calls together. An app's own proofs can use them.

part of ringchart

// On every frame, a slice's pixel is faded just if a tap there names a slice other than the
// highlighted one. The empty part never is, though a tap on it may reach a slice.
pub proof fn only_other_slices_fade(chart: Chart, x: Int, y: Int) {
  spec ring = chart.canvas.ring

  require 0 <= x < chart.canvas.ring.diameter, 0 <= y < chart.canvas.ring.diameter

  claim if ring.rank_of(y * ring.diameter + x) is some(rank) {
    tapped = if chart.canvas.slice_wedge_at(x, y) is none { none } else { chart.slice_at(x, y) }
    is_other = tapped is some(slice)
      and chart.highlighted() is some(bright)
      and slice.target() != bright.target()
    chart.picture()[y * ring.diameter + x]
      == ring.tinted(rank, tapped?.color else chart.empty_color(), is_other)
  }
}

// What can be selected, and what's highlighted, go by the legend.
pub proof fn selection_goes_by_the_legend(chart: Chart, target: Target) {
  claim chart.is_held(target) == chart.slices().any(slice => slice.holds(target))
  claim if chart.highlighted() is some(slice) { chart.slices().has(slice) }

  legend_has_wedge(chart, chart.holder(target))
  legend_has_wedge(chart, chart.canvas.highlight else 0)
  prove every slice in chart.slices() {
    slice.holds(target)
      == (chart.is_held(target) and chart.holder(target) == chart.wedge_of_slice(slice))
  } by {
    only_the_holder_holds(chart, slice, target)
  }
}

// However two charts got to the same amounts, depth and selection, they look the same at rest.
pub proof fn history_leaves_no_trace(a: Chart, b: Chart) {
  require is_made_alike(a, b), a.amounts == b.amounts, not a.is_animating(), not b.is_animating()
  require a.depth() == b.depth(), a.selection == b.selection
  claim a.picture() == b.picture()

  sizes_fix_the_edges(a.canvas.edges, b.canvas.edges, a.shares.sizes, a.pixel_count())
}
