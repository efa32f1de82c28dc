// Remembers what an app's screen has taken of a canvas, so that a flush sends only what it's owed.

import ./canvas as canvases { Canvas, is_faded }
import ./layout { Run, owner_of }

// A pixel's owner and fading, which decide what's painted there.
type Look { wedge: Int, is_faded: Bool }

// The look that's painted at a rank, by Canvas's claim on its picture.
spec fn look_at(canvas: Canvas, rank: Int) -> Look {
  require 0 <= rank < canvas.ring.rank_count()

  wedge = owner_of(canvas.edges, rank)
  Look { wedge, is_faded: is_faded(wedge, canvas.highlight, canvas.empty_wedge) }
}

// The look that a wedge's pixels have now.
fn look_of_wedge(canvas: Canvas, wedge: Int) -> Look {
  Look { wedge, is_faded: is_faded(wedge, canvas.highlight, canvas.empty_wedge) }
}

// Ranks that had this look when the screen took them.
type Patch { run: Run, look: Look }

// Nothing is known of a rank that's in no patch. Flushes that fail can leave patches from many
// different frames.
pub type Screen { pub readonly wedge_count: Size, patches: List<Patch> }
  claim are_in_order(@patches, @wedge_count)

spec fn are_in_order(patches: [Patch], wedge_count: Int) -> Bool {
  opaque
  every j, patch in patches {
    patch.run.start < patch.run.end
      and 0 <= patch.look.wedge < wedge_count
      and every i in 0..j { patches[i].run.end <= patch.run.start }
  }
}

// Whether the screen is known to have this look at this rank.
spec fn Screen.has(self, rank: Int, look: Look) -> Bool { has_look(@patches, rank, look) }

spec fn has_look(patches: [Patch], rank: Int, look: Look) -> Bool {
  any patch in patches {
    patch.run.start <= rank < patch.run.end and patch.look == look
  }
}

// Whether the screen is known to look like the canvas at this rank.
pub spec fn Screen.is_right(self, canvas: Canvas, rank: Int) -> Bool {
  require 0 <= rank < canvas.ring.rank_count()

  @has(rank, look_at(canvas, rank))
}

pub fn Screen.unknown(wedge_count: Size) -> Screen { Screen { wedge_count, patches: [] } }

// Returns a rank's column and row, and what's painted there. It's apart from `Chart.flush` because
// claims can't show that an index is safe in a generic function.
pub fn pixel_of(canvas: Canvas, rank: Int) -> (Int, Int, u32) {
  proved require 0 <= rank < canvas.ring.rank_count()

  (x, y) = canvas.ring.column_and_row(rank)
  (x, y, canvas.picture[canvas.ring.offset(rank)])
}

// The ranks at which the screen isn't known to look like the canvas, in order and each once.
pub fn Screen.owed(self, canvas: Canvas) -> List<Run> {
  proved require @wedge_count == canvas.colors.size
  claim are_apart(result, canvas.ring.pixel_count())
  claim every rank in 0..canvas.ring.pixel_count() {
    has_rank(result, rank) != @is_right(canvas, rank)
  }

  pixels = canvas.ring.pixel_count()
  var runs = List<Run>(), next = 0
  for done, patch in @patches {
    // The ranks before `next` are settled, and the patches so far put no later one right.
    invariant 0 <= next <= pixels and are_apart(runs, next)
    invariant every later in done..@patches.size { next <= max(@patches[later].run.start, 0) }
    invariant every rank in 0..pixels {
      has_look(@patches[..done], rank, look_at(canvas, rank))
        == (rank < next and not has_rank(runs, rank))
    }

    Run { start, end } = patch.matching_run(canvas) else continue
    if next < start { runs.push(Run { start: next, end: start }) }
    next = end
  }

  if next < pixels { runs.push(Run { start: next, end: pixels }) }
  runs
}

spec fn has_rank(runs: [Run], rank: Int) -> Bool {
  any run in runs { run.start <= rank < run.end }
}

spec fn are_apart(runs: [Run], limit: Int) -> Bool {
  every j, run in runs {
    0 <= run.start < run.end <= limit and every i in 0..j { runs[i].end <= run.start }
  }
}

// The part of a patch that still looks like the canvas, or none if no part does.
fn Patch.matching_run(self, canvas: Canvas) -> Run? {
  proved require 0 <= @look.wedge < canvas.colors.size
  claim if result is some(run) {
    max(@run.start, 0) <= run.start < run.end <= min(@run.end, canvas.ring.pixel_count())
  }

  claim every rank in 0..canvas.ring.pixel_count() {
    (result is some(run) and run.start <= rank < run.end)
      == (@run.start <= rank < @run.end and @look == look_at(canvas, rank))
  }

  start = max(@run.start, canvas.edges[@look.wedge])
  end = min(@run.end, canvas.edges[@look.wedge + 1])
  if start < end and @look == look_of_wedge(canvas, @look.wedge) {
    Run { start, end }
  } else {
    none
  }
}

// Records a flush that stopped at this rank. The screen now looks like the canvas before it, and as
// it did after it. The pixel at `stop` itself may or may not have arrived.
pub fn Screen.record_flush(edit self, canvas: Canvas, stop: Int) {
  proved require @wedge_count == canvas.colors.size, 0 <= stop <= canvas.ring.rank_count()
  claim @wedge_count == old @wedge_count
  claim every rank in 0..canvas.ring.pixel_count() {
    every look: Look {
      @has(rank, look)
        == if rank < stop {
          look == look_at(canvas, rank)
        } else {
          rank > stop and (old self).has(rank, look)
        }
    }
  }

  untouched = @patches_after(stop)
  copy_wedges(canvas, stop, edit @patches)
  @patches.append(untouched)
}

// Replaces the patches with the canvas's wedges, as far as `stop`.
fn copy_wedges(canvas: Canvas, stop: Int, edit patches: List<Patch>) {
  proved require 0 <= stop <= canvas.ring.rank_count()
  claim are_in_order(patches, canvas.colors.size)
    and every patch in patches { patch.run.end <= stop }
  claim every rank in 0..canvas.ring.pixel_count() {
    every look: Look {
      has_look(patches, rank, look) == (rank < stop and look == look_at(canvas, rank))
    }
  }

  patches.clear()
  for wedge in 0..canvas.colors.size {
    invariant every patch in patches { patch.run.end <= min(canvas.edges[wedge], stop) }
    invariant every rank in 0..canvas.ring.pixel_count() {
      every look: Look {
        has_look(patches, rank, look)
          == (rank < min(canvas.edges[wedge], stop) and look == look_at(canvas, rank))
      }
    }

    (start, end) = (canvas.edges[wedge], min(canvas.edges[wedge + 1], stop))
    if start < end {
      patches.push(Patch { run: Run { start, end }, look: look_of_wedge(canvas, wedge) })
    }
  }
}

// The patches, cut down to the ranks after `stop`.
fn Screen.patches_after(self, stop: Size) -> List<Patch> {
  claim are_in_order(result, @wedge_count) and every patch in result { patch.run.start > stop }
  claim every rank: Int {
    every look: Look {
      has_look(result, rank, look) == (rank > stop and @has(rank, look))
    }
  }

  var patches = List<Patch>()
  for done, patch in @patches {
    invariant every kept in patches {
      kept.run.start > stop and done > 0 and kept.run.end <= @patches[done - 1].run.end
    }

    invariant every rank: Int {
      every look: Look {
        has_look(patches, rank, look) == (rank > stop and has_look(@patches[..done], rank, look))
      }
    }

    (start, end) = (max(patch.run.start, stop + 1), patch.run.end)
    if start < end { patches.push(Patch { ..patch, run: Run { start, end } }) }
  }

  patches
}
