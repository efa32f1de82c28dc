# Reviews

## 2027-01-08, at 6468f5b
No bug found.

### What I tried
- An app that imports the package, against a separate model written from SPEC.md, the tickets and
  NOTES.md. It ran 3,000 random charts of 50 calls each, on rings 3 to 70 across with 0 to 30
  categories and reaches of 0 to 100. The calls included ties, amounts and coordinates at Int's limits,
  nested remainders, redirected animations and flushes that fail. Every picture, legend, refusal,
  anchor and flush agreed with it, as did 1.35 million taps.
- Amounts that change on every frame, with frames of 0.1 to 16 ms and durations of 50 ms to 5 s. The
  picture caught up each time. The longest possible duration ends too.
- Anchors on every ring from 73 to 150 across, and on 20 larger ones. None was over a pixel from its
  slice's middle. `blend` was exact for every opacity and pair of grays.
- A ring 4095 across with a million categories and a reach of 100. The slowest tap took 7 ms. One that
  names a remainder takes 3 to 5 ms there even without a miss, since it lists the members. With
  100,000 categories, opening 53 levels took 0.6 s in all.
- A bad reach, visible minimum, duration or number of amounts, each of which panics in a released
  app, as README.md says. The demo and slow/importer.sh run as they should.

### For the owner to decide
These follow the written rules, but could hurt a user. Unless it says otherwise, each starts from
`Ring.new(64, 10)` with a reach of 4, showing Rent 145000, Food 52340, Travel 18800, Coffee 1850,
Music 999 and Stamps 20.

1. **The reach doesn't help a finger that lands on a thin slice's neighbor.** Other is two pixels wide,
   and a tap at (32, 4), one pixel beside it, names Rent. (32, 0) names Rent too, while (32, -1), which
   is farther from Other, names Other. This is NOTES.md's open question: SPEC.md says that a tap names
   what's painted, and the ticket wants thin slices to be easier to hit.
2. **A tap during an animation can name a slice that can't be selected.** Open Other over 400 ms, and
   advance 100 ms. Taps at (58, 32) and (67, 32) name Rent, and `select(slice.target())` then fails with
   `:not_in_legend(0)`. An app that passes that failure on, as the demo would, stops on an ordinary tap.
   Or instead animate Coffee, Music and Stamps to 0: after 100 ms a tap at (31, 4) names Other with an
   amount of 0, and selecting it fails with `:no_remainder`.
3. **A category can have a slice that nobody can see.** With a `visible_minimum` of 1, the amounts
   [10, 1, 1853] give the second category just the pixel (32, 10), whose opacity is 2/255. An earlier
   ticket accepted this. At the default minimum, every slice that I tried had a pixel of at least
   76/255, and of 203/255 on rings more than one pixel thick.
4. **Many equal categories make a ring that shows none of them.** With 94 that each spent 1, the whole
   ring is Other, and opening it fails with `:only_slice`. An earlier ticket asked for this.
5. **An app that says `must not panic` still can't be released** if it calls a chart's methods.
   `stet prove` refused all seven calls in a small one, and passed it with `must only panic explicitly`.
