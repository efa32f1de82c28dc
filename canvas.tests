// Wedge w has the color w + 1, so a test can read a pixel's owner from the picture.
fn four_wedges(diameter: Int) -> Canvas { Canvas.new(Ring.new(diameter, 3), [1, 2, 3, 4]) }

fn edges_at(cuts: [u8; 3], canvas: Canvas) -> List<Int> {
  count = canvas.ring.pixel_count()
  [0] + cuts.map(cut => Int(cut) * count / 255).sorted() + [count]
}

test "wedges are painted clockwise, with their coverage as alpha" {
  var canvas = Canvas.new(Ring.new(3, 1), [0xaa, 0xbb])
  expect canvas.repaint([0, 3, 8], none) == 3
  expect canvas.picture[0..3] == [0xaa00_00bb, 0xff00_00aa, 0xaa00_00aa]
  expect canvas.picture[3..6] == [0xff00_00bb, 0x0000_0000, 0xff00_00aa]
  expect canvas.picture[6..9] == [0xaa00_00bb, 0xff00_00bb, 0xaa00_00bb]
}

test "after any moves, each pixel is painted by the wedge found there" (moves: List<[u8; 3]>) {
  diameter = each(9, 12)
  var canvas = four_wedges(diameter)
  for cuts in moves {
    edges = edges_at(cuts, canvas)
    _ = canvas.repaint(edges, none)
    for offset, pixel in canvas.picture {
      painter: Int? = if pixel == 0 { none } else { Int(pixel & 0xff) - 1 }
      expect canvas.wedge_by_search(offset % diameter, offset / diameter) == painter
    }

    for wedge in 0..4 {
      painted = canvas.picture.count(pixel => (pixel & 0xff) == wedge + 1)
      expect painted == edges[wedge + 1] - edges[wedge]
    }
  }
}

test "a highlight fades every other wedge but the empty one" {
  var canvas = Canvas.new(Ring.new(3, 1), [0xaa, 0xbb, 0xcc])
  _ = canvas.repaint([0, 3, 6, 8], none)
  expect canvas.repaint([0, 3, 6, 8], 1) == 3
  expect canvas.picture[0..3] == [0xaa00_00cc, 0x5500_00aa, 0x3900_00aa]
  expect canvas.picture[3..6] == [0xff00_00cc, 0x0000_0000, 0x5500_00aa]
  expect canvas.picture[6..9] == [0xaa00_00bb, 0xff00_00bb, 0xaa00_00bb]
}

type Highlight = Int where 0 <= it <= 2

test "a move writes exactly the pixels whose owner or fading changes" (
  from: ([u8; 3], Highlight?),
  to: ([u8; 3], Highlight?),
) {
  (old_highlight, new_highlight) = if each(true, false) { (from.1, to.1) } else { (none, none) }
  var canvas = four_wedges(12), expected = four_wedges(12)
  _ = canvas.repaint(edges_at(from.0, canvas), old_highlight)
  _ = expected.repaint(edges_at(to.0, canvas), new_highlight)

  // On a wiped picture, even a write of the color that was already there shows.
  before = replace(edit canvas.picture, List.filled(12 * 12, u32(0)))
  repainted = canvas.repaint(expected.edges, new_highlight)
  for offset, after in expected.picture {
    expect canvas.picture[offset] == if after == before[offset] { 0 } else { after }
  }

  expect repainted == canvas.picture.count(pixel => pixel != 0)
}
