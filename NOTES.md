# Notes

## Rules that must always hold
A level is what the ring stands for: every category at depth 0, and one depth further, just the
members of that level's remainder.

1. At every depth, the slices add up to exactly the ring's pixel count, whenever anything was spent.
   Each is less than one pixel from its fair share of its level, and a slice for more money never has
   fewer pixels than a slice for less.
2. No spending vanishes. A category of the level has a slice of at least the visible minimum, or else
   it's counted in the labeled remainder, which is then painted. An opened ring's amounts add up to
   exactly the remainder that it opened.
3. Each slice is one wedge: the ring's pixels are ranked clockwise, each of them once.
4. The legend and a tapped slice have the labels and amounts that were passed in.
5. On every frame, a tap names the slice that's painted at that spot, even if it's faded and whatever
   the reach, so a tap on a slice's anchor names that slice. Any other tap names a slice whenever one
   is within reach, and never one that's out of reach, so with a reach of 0 it names nothing.
6. Only the pixels whose owner or fading changes are rewritten.
7. An animation never goes backward, and new amounts never stall it, for any duration and any frames
   in which time passes.
8. At rest, the picture depends only on the amounts, the depth and the selection.
9. A flush sends just the pixels that are owed, each once, through any run of failures, so at rest a
   screen that takes at least one on each flush catches up. After a flush succeeds, the screen's ring
   matches the picture, if only this chart has drawn there since it was made or was told to forget.
10. A refusal gives its true reason and changes nothing.
11. Nothing panics, unless the caller makes one of the mistakes that README.md lists.
12. An app that says `must terminate` can be released, whichever calls it makes. So can one that says
    `must not panic`, if it makes none of the caller's mistakes.

## Other rules
### Shares
- A chart's categories are fixed. One with an amount of 0 has no slice, and isn't in the remainder.
- Slices run in the order of the categories, with the remainder last.
- By default, the visible minimum is twice the ring's thickness.
- Even a single small category goes into the remainder.
- Spare pixels go first to a remainder that would otherwise vanish, and then to the slices that lost
  the most by rounding down. The earlier slice wins a tie, so equal amounts may differ by a pixel.

### The picture
- If nothing was spent, the ring is painted in the empty color, which is no slice.
- Only the rims are smoothed. A pixel at a boundary has one owner, and only that owner's color.
- Fading follows the legend at once. Slices that are leaving fade too, even the selected category's own.

### Animation
- An animation starts and ends gently. New amounts, opening or closing redirect it from where it is, at
  speed.
- If the last frame was too short for its animation to get going, the next animation takes its first
  step, of at least a pixel, as soon as any time passes. So with new amounts on every such frame, the
  picture may arrive well before the duration is up.

### Flushing
- The pixel on which `put` failed is owed until the screen takes it, even if the picture changes back.

### Reach
- A slice is within reach of a tap if a pixel that it has painted now is no farther away than the
  reach, in a straight line from center to center. Slices that are faded or leaving count.

### Opening the remainder
- New amounts work out each open level's members afresh. If they make the chart give up some of its
  depth, later amounts don't take it back.

### Anchors
- A category that doesn't exist has no anchor, which isn't a refusal.
- A slice's middle is midway between the rims, on the ray through its middle pixel, the earlier of
  two. A slice with fewer pixels than twice the ring's thickness is anchored as near to there as its
  pixels allow.
