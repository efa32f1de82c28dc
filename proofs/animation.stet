part of animation

pub proof fn edges_never_go_back(from: [Int], to: [Int], earlier: Progress, later: Progress) {
  require from.size == to.size, from.size <= max_list_size, earlier <= later
  require from.all(edge => 0 <= edge <= max_pixels), to.all(edge => 0 <= edge <= max_pixels)
  claim every i, edge in between(from, to, later) {
    is_on_the_way(edge, between(from, to, earlier)[i], to[i])
  }
}

pub proof fn ease_never_goes_back(
  earlier: Duration,
  later: Duration,
  duration: Duration,
  curve: Curve,
) {
  require 0s <= earlier <= later
  claim ease(earlier, duration, curve) <= ease(later, duration, curve)

  if later < duration {
    curves_rise(
      earlier.micros() * finished / duration.micros(),
      later.micros() * finished / duration.micros(),
    )
  }
}

proof fn curves_rise(a: Int, b: Int) {
  require 0 <= a <= b <= finished
  decreases b - a
  claim a * a * (3 * finished - 2 * a) <= b * b * (3 * finished - 2 * b)
  claim a * (2 * finished - a) <= b * (2 * finished - b)

  if a < b { curves_rise(a, b - 1) }
}
