// Moves the wedges' edges from one layout to another as time passes. It says which edges to paint,
// and leaves the painting to its caller.

import ./bounds { max_list_size }
import ./layout { covers, width }
import ./ring { max_diameter }

part proofs/animation

const max_pixels = max_diameter * max_diameter

pub type Animation {
  pub readonly move: Move?,  // It's none at rest.

  // Whether the last frame that took time was too short for its move's curve to leave 0. The next
  // move then takes its first step as soon as any time passes. Otherwise new amounts on every frame
  // could replace each move before it had got anywhere.
  pub readonly is_stalled: Bool,
}
  claim if @move is some(move) {
    can_move(move.from, move.to) and 0s <= move.elapsed < move.duration and move.is_on_its_curve()
  }

pub data Move {
  from: List<Int>,
  to: List<Int>,
  duration: Duration,
  curve: Curve,
  elapsed: Duration = 0s,
  progress: Progress = 0,
}

// Whether the two layouts have as many edges as each other, and all are within the largest ring.
spec fn can_move(from: [Int], to: [Int]) -> Bool {
  from.size == to.size
    and from.all(edge => 0 <= edge <= max_pixels)
    and to.all(edge => 0 <= edge <= max_pixels)
}

// Whether it's as far along as its curve is, apart from the first step that follows a stall.
spec fn Move.is_on_its_curve(self) -> Bool {
  require @elapsed >= 0s

  eased = ease(@elapsed, @duration, @curve)
  @progress == eased or (eased == 0 and @progress == 1 and @elapsed > 0s)
}

pub fn Animation.at_rest() -> Animation { Animation { move: none, is_stalled: false } }

// Heads for new edges from those that are painted. Returns them if they're to be painted at once.
pub fn Animation.set_off(
  edit self,
  painted: [Int],
  take to: List<Int>,
  duration: Duration,
) -> List<Int>? {
  proved require duration >= 0s, can_move(painted, to)
  claim result == if @move is none { to } else { none }
  claim if @move is some(move) { move.to == to } else { duration == 0s or to == painted }
  claim @sets_off_from(old self, painted, duration)

  if duration == 0s { @is_stalled = false }
  if duration == 0s or to == painted {
    @move = none
    return to
  }

  // Starting over would hold back a caller that passes the same amounts on every frame.
  if @move is some(running) and running.to == to { return none }

  curve: Curve = if @move is none { :from_rest } else { :at_speed }
  @move = Move { from: painted, to, duration, curve }
  none
}

// A move starts from what was painted, or carries on if it was already on its way to the same
// place. A duration of 0 ends any move, and any stall.
pub spec fn Animation.sets_off_from(
  self,
  before: Animation,
  painted: [Int],
  duration: Duration,
) -> Bool {
  if duration == 0s { return @move is none and not @is_stalled }
  if @is_stalled != before.is_stalled { return false }

  started = @move else return true
  if before.move is some(running) and running.to == started.to {
    started == running
  } else {
    started.from == painted and started.duration == duration and started.elapsed == 0s
  }
}

// Lets time pass. Returns the edges to paint, or none if it was at rest or no time has passed.
pub fn Animation.advance(edit self, elapsed: Duration) -> List<Int>? {
  proved require elapsed >= 0s
  claim @carries_on_from(old self, elapsed)
  claim if old @move is some(running) and elapsed > 0s {
    result == between(running.from, running.to, running.progress_after(elapsed, old @is_stalled))
  } else {
    result is none
  }

  // No edge goes backward, or past its new place.
  claim if old @move is some(running) and result is some(edges) {
    painted = between(running.from, running.to, running.progress)
    every i, edge in edges { is_on_the_way(edge, painted[i], running.to[i]) }
  }

  if elapsed == 0s { return none }
  was_stalled = replace(edit @is_stalled, false)
  edit move = @move else return none
  spec earlier = move.progress
  proof ease_never_goes_back(move.elapsed, move.elapsed + elapsed, move.duration, move.curve)

  // The least progress moves each edge by a pixel or more, since `between` rounds that way.
  if was_stalled and move.elapsed == 0s { move.progress = 1 }

  move.elapsed += elapsed
  eased = ease(move.elapsed, move.duration, move.curve)
  if eased > 0 { move.progress = eased } else { @is_stalled = true }

  edges = between(move.from, move.to, move.progress)

  // The progress hasn't gone back, so no edge has.
  proof edges_never_go_back(move.from, move.to, earlier, move.progress)
  if eased == finished { @move = none }
  edges
}

// A move ends exactly when its time is up, and until then only its time and progress change. A
// frame that takes time is a stall just if it leaves a move's curve at 0.
pub spec fn Animation.carries_on_from(self, before: Animation, elapsed: Duration) -> Bool {
  require elapsed >= 0s

  if elapsed == 0s { return identical(self, before) }
  running = before.move else return @move is none and not @is_stalled

  later = running.elapsed + elapsed
  progress = running.progress_after(elapsed, before.is_stalled)
  @is_stalled == (ease(later, running.duration, running.curve) == 0)
    and if later < running.duration {
      @move == Move { ..running, elapsed: later, progress }
    } else {
      @move is none
    }
}

// How far a move has got after one more frame that takes time.
spec fn Move.progress_after(self, elapsed: Duration, is_stalled: Bool) -> Progress {
  require @elapsed >= 0s, elapsed > 0s

  eased = ease(@elapsed + elapsed, @duration, @curve)
  if eased > 0 { eased } else if is_stalled and @elapsed == 0s { 1 } else { @progress }
}

// How far a move has got, from 0 to `finished`.
pub const finished = 1 << 16
pub type Progress = Int where 0 <= it <= finished

// Returns the edges partway through a move from one layout to another.
pub fn between(from: [Int], to: [Int], progress: Progress) -> List<Int> {
  require from.size == to.size
  proved require from.all(edge => 0 <= edge <= max_pixels), to.all(edge => 0 <= edge <= max_pixels)
  claim never panics
  claim terminates
  claim result.size == from.size
  claim every i, edge in result { edge == partway(from[i], to[i], progress) }
  claim if progress == 0 { result == from }
  claim if progress == finished { result == to }
  claim every pixels: Int {
    if covers(from, pixels) and covers(to, pixels) { covers(result, pixels) }
  }

  // Rounding never holds an edge back, or a move that's redirected on every frame could stall.
  claim every i, edge in result {
    (edge - from[i]).abs() * finished >= (to[i] - from[i]).abs() * progress
  }

  // Rounding never takes a wedge outside its two sizes, so a thin one can't flicker as it travels.
  claim every wedge in 0..from.size - 1 {
    min(width(from, wedge), width(to, wedge))
      <= width(result, wedge)
      <= max(width(from, wedge), width(to, wedge))
  }

  List.filled_by(from.size, i => partway(from[i], to[i], progress))
}

// Moves one edge, rounding toward where it's going.
fn partway(from: Int, to: Int, progress: Progress) -> Int {
  proved require 0 <= from <= max_pixels, 0 <= to <= max_pixels

  moved = (to - from) * progress
  from + if moved > 0 { moved.ceil_div(finished) } else { moved.floor_div(finished) }
}

pub spec fn is_on_the_way(edge: Int, from: Int, to: Int) -> Bool {
  min(from, to) <= edge <= max(from, to)
}

// A move that takes over from another mustn't start from rest again, or amounts that change on
// every frame would never let it pick up speed.
pub type Curve = from_rest | at_speed

// Turns time into progress that ends gently. From rest it follows the smoothstep curve, and at
// speed a parabola.
pub fn ease(elapsed: Duration, duration: Duration, curve: Curve) -> Progress {
  require elapsed >= 0s
  claim never panics
  claim terminates
  claim (result == finished) == (elapsed >= duration)

  if elapsed >= duration { return finished }
  linear = Int(i128(elapsed.micros()) * finished / duration.micros())
  match curve {
    :from_rest => linear * linear * (3 * finished - 2 * linear) / (finished * finished)
    :at_speed => linear * (2 * finished - linear) / finished
  }
}
