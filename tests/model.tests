// Runs generated calls on a chart and on a plain model of selecting, opening, taps and flushes. The
// model gets its boundaries from a second chart, which is only ever given the open level's amounts
// as new ones.
import ringchart { Category, Chart, NothingOpen, Options, Reach, Ring, Slice, Target }
import ./fake_screen { Busy }

const diameter = 11
const count = 5
const minimum = 24

// Each wedge's color is its position, so a picture shows who owns each pixel.
const remainder_color = 5
const empty_color = 6

fn new_chart(reach: Reach = 0) -> Chart {
  categories = List.filled_by(count, i => Category { label: "{i}", color: u32(i) })
  remainder = Category { label: "Other", color: remainder_color }
  Chart.new(Ring.new(diameter, 3), categories, Options {
    visible_minimum: minimum,
    remainder,
    empty_color,
    reach,
  })
}

type Model { flat: Chart, amounts: List<Int>, depth: Int = 0, selection: Target? = none }

fn holds(slice: Slice, target: Target) -> Bool {
  match slice.owner {
    :category(index) => target == :category(index)
    :remainder(members) => target == :remainder or members.any(index => target == :category(index))
  }
}

fn Model.highlighted(self) -> Slice? {
  target = try @selection
  @flat.slices().first_where(slice => holds(slice, target))
}

fn Model.move_to(edit self, depth: Int, duration: Duration) {
  var level = @amounts, reached = 0, scratch = new_chart()
  while reached < depth {
    scratch.show(level)
    legend = scratch.slices()
    if legend.size < 2 { break }
    :remainder(members) = legend[legend.size - 1].owner else break
    level = List.filled_by(count, index => if members.has(index) { @amounts[index] } else { 0 })
    reached += 1
  }

  @flat.animate_to(level, duration)
  if @highlighted() is none or (@selection == :remainder and reached != @depth) {
    @selection = none
  }

  @depth = reached
}

// Each pixel as it would be with no selection, and whether it's faded.
fn Model.looks(self) -> List<(u32, Bool)> {
  bright = @highlighted()?.color
  @flat.picture().map(pixel => {
    color = pixel & 0xff_ffff
    (pixel, pixel != 0 and bright is some(spared) and color != spared and color != empty_color)
  })
}

// Amounts are powers of 3 or else 0, so that remainders often nest and amounts often tie.
type Power = Int where 0 <= it <= 6
type Index = Int where -1 <= it <= count

table Pace | duration: Duration {
  at_once  | 0s
  slowly   | 400ms
}

type Step =
  | amounts([Power; count], Pace)
  | open(Pace)
  | close(Pace)
  | select(Index)
  | select_remainder
  | clear
  | advance(u8)

fn take_step(step: Step, edit chart: Chart, edit model: Model) {
  legend = model.flat.slices()
  match step {
    :amounts(powers, pace) => {
      model.amounts = powers.map(power => 3.pow(power) / 3)
      chart.animate_to(model.amounts, pace.duration)
      model.move_to(model.depth, pace.duration)
    }
    :open(pace) => if legend.last()?.label != "Other" {
      expect chart.open_remainder(pace.duration) fails :no_remainder
    } else if legend.size == 1 {
      expect chart.open_remainder(pace.duration) fails :only_slice
    } else {
      chart.open_remainder(pace.duration)
      model.move_to(model.depth + 1, pace.duration)
      expect chart.total() == legend[legend.size - 1].amount
    }
    :close(pace) => if model.depth == 0 {
      expect chart.close_remainder(pace.duration) fails NothingOpen {}
    } else {
      chart.close_remainder(pace.duration)
      model.move_to(model.depth - 1, pace.duration)
    }
    :select(index) => select(:category(index), edit chart, edit model)
    :select_remainder => select(:remainder, edit chart, edit model)
    :clear => {
      chart.clear_selection()
      model.selection = none
    }
    :advance(ms) => expect chart.advance(ms * 1ms) == model.flat.advance(ms * 1ms)
  }
}

fn select(target: Target, edit chart: Chart, edit model: Model) {
  if model.flat.slices().any(slice => holds(slice, target)) {
    chart.select(target)
    model.selection = target
  } else {
    expect chart.select(target) fails _
  }
}

fn expect_same(chart: Chart, model: Model) {
  expect chart.depth() == model.depth and chart.slices() == model.flat.slices()
  expect chart.total() == model.flat.slices().sum(slice => slice.amount)
  expect chart.highlighted() == model.highlighted()
  expect chart.is_animating() == model.flat.is_animating()
  expect chart.picture() == model.looks().map(((pixel, is_faded)) => {
    if is_faded { ((pixel >> 24).ceil_div(3) << 24) | (pixel & 0xff_ffff) } else { pixel }
  })
}

fn expect_anchors_answer_taps(chart: Chart) {
  for wedge in 0..=count {
    target: Target = if wedge < count { :category(wedge) } else { :remainder }
    if chart.anchor(target) is some((x, y)) {
      expect chart.slice_at(x, y)?.color == u32(wedge)
    } else {
      expect chart.picture().all(pixel => pixel == 0 or (pixel & 0xff_ffff) != wedge)
    }
  }
}

// Beside each pixel is the look that it had when the screen last took it, or none if it's in doubt.
type Screen {
  pixels: List<u32> = List.filled(diameter * diameter, u32(0)),
  looks: List<(u32, Bool)?> = List.filled(diameter * diameter, some((u32(0), false))),
}

// The screen takes so many pixels and fails on the next, which may arrive all the same.
type Fault { after: Room, does_arrive: Bool = false }
type Room = Int where 0 <= it <= diameter * diameter

// Returns whether the flush succeeded.
fn Screen.flush(edit self, edit chart: Chart, model: Model, fault: Fault?) -> Bool {
  looks = model.looks()
  var taken = 0, has_failed = false
  chart.flush((x, y, pixel) => {
    at = y * diameter + x
    expect not has_failed
    expect @looks[at] != looks[at]

    has_failed = taken == fault?.after
    if not has_failed or fault?.does_arrive == true { @pixels[at] = pixel }
    @looks[at] = if has_failed { none } else { looks[at] }
    if has_failed { fail Busy {} }
    taken += 1
  }) catch _ {
    return false
  }

  expect not has_failed and @pixels == chart.picture()
  expect @looks == looks.map(look => some(look))
  true
}

// Tells the chart that the screen is unknown, which puts all of the ring's pixels in doubt.
fn Screen.forget(edit self, edit chart: Chart) {
  chart.forget_screen()
  for at, pixel in chart.picture() {
    if pixel != 0 { @looks[at] = none }
  }
}

type ScreenStep = wait | flush(Fault?) | save | go_back | draw_over_ring(u32)

test "a chart and its screen agree with the model after every call" (
  first: [Power; count],
  rounds: [(Step, ScreenStep); 40],
  reach: Reach,
) {
  var chart = new_chart(reach), model = Model { flat: new_chart(), amounts: [] }
  var screen = Screen {}
  take_step(:amounts(each(first, [2, 6, 1, 4, 3]), :slowly), edit chart, edit model)
  var saved = (chart, model)
  for (step, screen_step) in rounds {
    take_step(step, edit chart, edit model)
    expect_same(chart, model)
    expect_anchors_answer_taps(chart)
    match screen_step {
      :wait => {}
      :flush(fault) => _ = screen.flush(edit chart, model, fault)
      :save => saved = (chart, model)
      :go_back => {
        (chart, model) = saved
        screen.forget(edit chart)
      }
      :draw_over_ring(other) => {
        screen.pixels = chart.picture().map(pixel => if pixel == 0 { 0 } else { other })
        screen.forget(edit chart)
      }
    }
  }
}

type Few = Int where 1 <= it <= 20

test "a screen that keeps failing is sent only what it's owed, and catches up at rest" (
  first: [Power; count],
  rounds: [(Step, Few, Bool); 30],
  room: Few,
) {
  var chart = new_chart(), model = Model { flat: new_chart(), amounts: [] }, screen = Screen {}
  take_step(:amounts(first, :slowly), edit chart, edit model)
  for (step, after, does_arrive) in rounds {
    take_step(step, edit chart, edit model)
    _ = screen.flush(edit chart, model, Fault { after, does_arrive })
  }

  while chart.is_animating() { take_step(:advance(200), edit chart, edit model) }

  var owed = 0
  for at, look in model.looks() { owed += Int(screen.looks[at] != look) }

  fault = Fault { after: room }
  for _ in 0..(owed - 1) / room { expect not screen.flush(edit chart, model, fault) }
  expect screen.flush(edit chart, model, fault)
}

// The model's own chart has no reach. This reads its picture to find a pixel of the slice that a
// tap means, and taps that.
fn Model.tap(self, x: Int, y: Int, reach: Reach) -> Slice? {
  if @painted_at(x, y) is some(slice) { return slice }

  var painted = [0; count + 1], near = List<(u32, Int, Int)>()
  for offset, pixel in @flat.picture() {
    (color, column, row) = (pixel & 0xff_ffff, offset % diameter, offset / diameter)
    if pixel == 0 or color == empty_color { continue }
    painted[color] += 1
    if F64(column - x).hypot(F64(row - y)) <= F64(reach) { near.push((color, column, row)) }
  }

  chosen = try near.min_by(((color, _, _)) => (painted[color], color))
  @painted_at(chosen.1, chosen.2)
}

// A category that's leaving the open level keeps its amount, which the model's chart wasn't given.
fn Model.painted_at(self, x: Int, y: Int) -> Slice? {
  slice = try @flat.slice_at(x, y)
  if slice.owner is :category(index) { Slice { ..slice, amount: @amounts[index] } } else { slice }
}

type Coordinate = Int where -6 <= it < diameter + 6

test "taps agree with the model after every call" (
  first: [Power; count],
  rounds: [(Step, Coordinate); 10],
) {
  reach: Reach = each(0, 1, 2, 5, 100)
  var chart = new_chart(reach), model = Model { flat: new_chart(), amounts: [] }
  take_step(:amounts(first, :slowly), edit chart, edit model)
  take_step(:advance(150), edit chart, edit model)
  for (step, y) in rounds {
    take_step(step, edit chart, edit model)
    for x in -6..diameter + 6 { expect chart.slice_at(x, y) == model.tap(x, y, reach) }
  }
}
