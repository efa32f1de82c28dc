part of canvas

// Of the ranks that a wedge owns after a move, its gains are exactly those that changed owner.
proof fn gains_are_the_changes(wedge: Int, before: [Int], after: [Int], pixels: Int) {
  require covers(before, pixels),
    covers(after, pixels),
    before.size == after.size,
    0 <= wedge < after.size - 1

  // `stale_runs` is code, which has limits.
  require pixels <= Int.max_value(), after.size <= max_list_size

  spec behind = stale_runs(wedge, before, after, false)[0]
  spec ahead = stale_runs(wedge, before, after, false)[1]
  claim every rank in after[wedge]..after[wedge + 1] {
    changes_owner(before, after, rank) == (rank < behind.end or rank >= ahead.start)
  }

  claim count_changes(before, after, after[wedge + 1])
    == count_changes(before, after, after[wedge])
      + (behind.end - behind.start)
      + (ahead.end - ahead.start)

  count_run(before, after, behind.start, behind.end, true)  // What the wedge gained behind.
  count_run(before, after, behind.end, ahead.start, false)  // What it kept.
  count_run(before, after, ahead.start, ahead.end, true)    // What it gained ahead.
}

// A run whose ranks all change owner adds its length to the count, and one where none do adds 0.
proof fn count_run(before: [Int], after: [Int], start: Int, end: Int, changes: Bool) {
  require 0 <= start <= end,
    every rank in start..end { changes_owner(before, after, rank) == changes }
  decreases end - start
  claim count_changes(before, after, end)
    == count_changes(before, after, start) + if changes { end - start } else { 0 }

  if start < end { count_run(before, after, start, end - 1, changes) }
}
