# Notes

## Rules that must always hold
A level is what the ring stands for: every category at depth 0, and one depth further, just the
members of that level's remainder.

1. At every depth, the slices add up to exactly the ring's pixel count, whenever anything was spent.
2. Every slice is less than one pixel away from its fair share of its level.
3. No spending vanishes. A category of the level has a slice of at least the visible minimum, or else
   it's counted in the labeled remainder, which is then painted. An opened ring's amounts add up to
   exactly the remainder that it opened.
4. A slice for more money never has fewer pixels than a slice for less.
5. A tap names the slice that's painted at that spot, even if it's faded or in the middle of an
   animation, and whatever the reach. So a tap on a slice's anchor names that slice, on every frame.
6. Only the pixels whose owner or fading changes are rewritten. An animation never goes backward, and
   new amounts never stall it, for any duration and any frames in which time passes.
7. Each slice is one wedge: the ring's pixels are ranked clockwise, each of them once.
8. The legend and a tapped slice have the labels and amounts that were passed in.
9. Nothing panics, unless the caller makes one of the mistakes that README.md lists.
10. At rest, the picture depends only on the amounts, the depth and the selection.
11. After any flush that succeeds, a screen that only this chart has drawn on matches the picture.
    So does any screen's ring, once the chart has been told that it's unknown and a flush succeeds.
12. A refusal gives its true reason and changes nothing.
13. A tap names a slice whenever one is within reach, and never names one that's out of reach.
14. With a reach of 0, a tap names only the slice that's painted at that spot.
15. A flush sends just the pixels that are owed, each once, through any run of failures.
16. At rest, a screen that takes at least one pixel on each flush catches up.
17. An app that says `must terminate` can be released, whichever calls it makes. So can one that says
    `must not panic`, if it makes none of the caller's mistakes.

## Other rules
### Shares
- Slices run clockwise from twelve o'clock in the order of the categories, with the remainder last.
- A chart's categories are fixed. One with an amount of 0 has no slice, and isn't in the remainder.
- Negative amounts are refused, as when refunds exceed spending. The caller may pass 0 instead.
- The caller sets the visible minimum, which may be as low as 1 pixel. By default it's twice the
  ring's thickness.
- Even a single small category goes into the remainder.
- A remainder that's itself below the visible minimum isn't widened, but gets at least one pixel.
- Spare pixels go first to a remainder that would otherwise vanish, and then to the slices that lost
  the most by rounding down. The earlier slice wins a tie, so equal amounts may differ by a pixel.

### The picture
- If nothing was spent, the ring is painted in the empty color, which is no slice.
  An animation from or to no spending shows part of the ring in that color.
- Only the rims are smoothed. A pixel at a boundary has one owner, and only that owner's color.
- A partly transparent pixel of the rim counts as one whole pixel.
- During an animation, a tap goes by what's painted, but its numbers and the legend are already those
  of the new amounts and depth. A category that's leaving has its amount and a size of 0, and a
  remainder that's leaving has no members and 0.
- An animation starts and ends gently. New amounts redirect it from where it is, at speed, so that the
  picture keeps up with amounts that change on every frame. If they lead to the boundaries that it's
  already moving to, it keeps its timing, unless the new duration is 0.
- If the last frame was too short for its animation to get going, the next animation takes its first
  step, of at least a pixel, as soon as any time passes. So with new amounts on every such frame, the
  picture may arrive well before the duration is up.

### Flushing
- A pixel is owed if its owner or fading differs from what the screen last took there. A new chart
  owes all of the ring's, as does one that's told that the screen is unknown.
- A flush stops at once when `put` fails, and passes the failure on. The pixels before that one count
  as sent. That one is owed until the screen takes it, even if the picture changes back.

### Reach
- A chart's reach is set when it's made: 0 to 100 pixels, and 0 by default. Any other number is the
  caller's mistake. It affects nothing but taps.
- A slice is within reach of a tap if a pixel that it has painted now is no farther away than the
  reach, in a straight line from center to center. Slices that are faded or leaving count.
- A tap on no slice, whether in the hole, on the ring's empty part, beyond the rim or outside the
  picture, goes to the slice within reach that has the fewest pixels painted now, even if another is
  nearer. The earlier one clockwise from twelve o'clock wins a tie.

### Selecting
- One category or the remainder can be selected, if a slice of the legend holds it. That slice is
  highlighted: a category's own if it has one, and the remainder while it's a member.
- A selection ends for good once no slice holds it. Any change of depth ends a selection of the
  remainder itself, even a change that new amounts force.
- While a slice is highlighted, all others have a third of their opacity, rounded up. That includes
  those that are leaving, even the selected category's own. The ring's empty part never fades.
- Fading follows the legend at once. Selecting moves no boundary and changes no timing.

### Opening the remainder
- Opening shares the whole ring among the remainder's members, by the usual rules. It's refused if the
  legend has no remainder, or no other slice. Closing goes back one level, and is refused at depth 0.
- Both animate or redirect just as new amounts do.
- New amounts keep the depth, and each level's members are worked out afresh. If they can't be opened
  that far, the chart goes to the deepest level that they allow. Later amounts don't take it back.

### Anchors
- An anchor is a pixel that the slice has painted now, so a slice that's leaving has one, and one that
  hasn't yet arrived has none. Nor has a category that doesn't exist, which isn't a refusal.
- A slice's middle is midway between the rims, on the ray through its middle pixel, the earlier of
  two. With at least twice the ring's thickness in pixels, its anchor is within two pixels of there.
  A thinner slice's anchor is as near to there as its pixels allow.
