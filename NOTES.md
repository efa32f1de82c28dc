# Notes

## Open questions
- **What if the remainder is itself below the visible minimum?** Widening it would exaggerate it,
  so it stays within one pixel of its fair share. It always gets at least one pixel.
- **How large is the visible minimum?** The caller sets it, in pixels. By default it's twice the
  ring's thickness, which is a sliver about two pixels wide.
- **Do the partly transparent pixels of the rim count?** Yes, each as one whole pixel, so that the
  pixels that are shared out, painted and tapped are the same ones. So with a visible minimum of 1, a
  category's only pixel can be 1/255 opaque, which nobody can see. The alternatives are to refuse so
  low a minimum, or to count only the pixels that are mostly covered.
- **What about a category whose refunds exceed its spending?** A ring can't show a negative share,
  so the amounts are refused. The caller decides whether to pass 0 instead.
- **What does a tap name on a remainder that's shrinking away?** Its label, with the members and the
  amount that the new amounts give it. If it's leaving altogether, that's no members and 0, though
  its pixels still show. Listing its old members would count money that now has its own slices.

## Rules that must always hold
1. The slices add up to exactly the ring's pixel count, whenever anything was spent.
2. Every slice is less than one pixel away from its fair share.
3. No spending vanishes. A category has a slice of at least the visible minimum, or else it's
   counted in the labeled remainder, which is then painted.
4. A slice for more money never has fewer pixels than a slice for less.
5. A tap names the slice that's painted at that spot, even in the middle of an animation.
6. `show` and each frame rewrite only the pixels that change owner. An animation never goes backward,
   isn't stalled by new amounts, and ends on the same picture as painting its amounts from scratch.
7. Each slice is one wedge: the ring's pixels are ranked clockwise, each of them once.
8. The legend and a tapped slice have the labels and amounts that were passed in.
9. Nothing panics, unless the caller makes one of the mistakes that README.md lists.

## Other rules
- Slices run clockwise from twelve o'clock in the order of the categories, with the remainder last.
- A chart's categories are fixed. One with an amount of 0 has no slice, and isn't in the remainder.
- Even a single small category goes into the remainder.
- Spare pixels go first to a remainder that would otherwise vanish, and then to the slices that lost
  the most by rounding down. The earlier slice wins a tie, so equal amounts may differ by a pixel.
- If nothing was spent, the ring is painted in the empty color, and a tap on that names nothing.
  An animation from or to no spending shows part of the ring in that color.
- Only the rims are smoothed. A pixel at a boundary has one owner, and only that owner's color.
- During an animation, a tap goes by what's painted, but its numbers and the legend are already those
  of the new amounts.
- An animation starts and ends gently. New amounts redirect it from where it is, at speed, so that the
  picture keeps up with amounts that change on every frame. If they lead to the boundaries that it's
  already moving to, it keeps its timing, unless the new duration is 0.
