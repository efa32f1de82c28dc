# Reviews

## 2027-01-08, at 6468f5b
No bug found.

### What I tried
- An app that imports the package, against a separate model written from SPEC.md, the tickets and
  NOTES.md. It ran 3,000 random charts of 50 calls each, on rings 3 to 70 across with 0 to 30
  categories and reaches of 0 to 100. The calls included ties, amounts and coordinates at Int's limits,
  nested remainders, redirected animations and flushes that fail. Every picture, legend, refusal,
  anchor and flush agreed with it, as did 1.35 million taps.
- Amounts that change on every frame, with frames of 0.1 to 16 ms and durations of 50 ms to 5 s. The
  picture caught up each time. The longest possible duration ends too.
- Anchors on every ring from 73 to 150 across, and on 20 larger ones. None was over a pixel from its
  slice's middle. `blend` was exact for every opacity and pair of grays.
- A ring 4095 across with a million categories and a reach of 100. The slowest tap took 7 ms. One that
  names a remainder takes 3 to 5 ms there even without a miss, since it lists the members. With
  100,000 categories, opening 53 levels took 0.6 s in all.
- A bad reach, visible minimum, duration or number of amounts, each of which panics in a released
  app, as README.md says. The demo and slow/importer.sh run as they should.

### For the owner to decide
These follow the written rules, but could hurt a user. Unless it says otherwise, each starts from
`Ring.new(64, 10)` with a reach of 4, showing Rent 145000, Food 52340, Travel 18800, Coffee 1850,
Music 999 and Stamps 20.

1. **The reach doesn't help a finger that lands on a thin slice's neighbor.** Other is two pixels wide,
   and a tap at (32, 4), one pixel beside it, names Rent. (32, 0) names Rent too, while (32, -1), which
   is farther from Other, names Other. This is NOTES.md's open question: SPEC.md says that a tap names
   what's painted, and the ticket wants thin slices to be easier to hit.
2. **A tap during an animation can name a slice that can't be selected.** Open Other over 400 ms, and
   advance 100 ms. Taps at (58, 32) and (67, 32) name Rent, and `select(slice.target())` then fails with
   `:not_in_legend(0)`. An app that passes that failure on, as the demo would, stops on an ordinary tap.
   Or instead animate Coffee, Music and Stamps to 0: after 100 ms a tap at (31, 4) names Other with an
   amount of 0, and selecting it fails with `:no_remainder`.
3. **A category can have a slice that nobody can see.** With a `visible_minimum` of 1, the amounts
   [10, 1, 1853] give the second category just the pixel (32, 10), whose opacity is 2/255. An earlier
   ticket accepted this. At the default minimum, every slice that I tried had a pixel of at least
   76/255, and of 203/255 on rings more than one pixel thick.
4. **Many equal categories make a ring that shows none of them.** With 94 that each spent 1, the whole
   ring is Other, and opening it fails with `:only_slice`. An earlier ticket asked for this.
5. **An app that says `must not panic` still can't be released** if it calls a chart's methods.
   `stet prove` refused all seven calls in a small one, and passed it with `must only panic explicitly`.

## 2027-01-08, a second review, at 757f36d
Two small bugs. Neither gives a wrong share or a wrong tap.

### Bugs
1. **An app that says `must terminate` can't be released if it shows any amounts.** Add the package
   as README.md says, and run `stet release` on this:
   ```stet
   must terminate

   import charts/ringchart { Category, Chart, Ring }

   fn main() {
     var chart = Chart.new(Ring.new(64, 10), [Category { label: "Rent", color: 0x4f8ff7 }])
     chart.show([100])
     Console.print("{chart.total()}")
   }
   ```
   - It should be released. SPEC.md asks for a package that other programs import, and README.md calls
     it proved that no call runs forever. It warns only of `must not panic`.
   - The release fails with `levels.stet:58:3: error: may-not-terminate: Can't prove that this loop
     ends`, and "Its author needs to fix it", even after `stet prove deps`. It passes without the `must`
     line, or without `show`. `stet add` also tells every app that the package "has 1 loop that may not
     terminate". No call really hung.
2. **New amounts on every frame freeze an animation that lasts more than 65,536 frames.** Show
   [100, 900] on `Ring.new(64, 10)`. On each frame call `animate_to` over 66 s, with [900, 100] and
   [910, 100] in turn, and then `advance(1ms)`.
   - The first slice should grow from 186 pixels to about 1,679. Rule 6 of NOTES.md says that an
     animation "isn't stalled by new amounts". It does grow over 65 s, or if the amounts stay the same.
   - After 660,000 frames, which is ten times the duration, no pixel has moved. The legend says 1,679,
     and the picture has 186. The same happens with 16 ms frames over 18 minutes, and with 6 µs frames
     over the default 400 ms, as in a loop that doesn't wait for the screen. Few apps would meet it.

### What I tried
- Other kinds of importer. The package's own release passes, and so do `stet prove deps` and the
  release of an app that uses it. A web page that keeps a chart in a var gives the tickets' answers.
  An app can prove a claim of its own from the legend's, and can name, match and print each failure.
- JavaScript against native code. 500 random charts of 60 calls each, with amounts up to about 2^62,
  gave the same checksum of pictures, legends, taps and anchors. I didn't run Wasm or a phone model.
- A `put` that waits and is cut off by a deadline. The next flush mends the screen.
- 2,744 categories that open 596 levels deep. Opening them all took 1.4 s, new amounts at the bottom
  took 4 ms, and closing them all gave the first picture back.
- A remainder of one pixel on every ring up to 200 across. Its opacity was at least 170/255.

### For the owner to decide
These follow the written rules, but could hurt a user. The first three start from the first review's
chart, already flushed.

1. **A screen that takes only so many pixels on each frame never catches up.** Select Food, which
   changes 1,418 pixels, and flush with a `put` that fails after 1,000. Each later flush starts the
   whole ring again from the top, so all of 100 tries failed, and 418 pixels stayed wrong.
2. **Going back to a saved copy of a chart leaves the screen wrong.** Copy the chart, open Other at
   once, flush, and put the copy back, as a Back button might. The next flush sends nothing, since the
   copy goes by its own last flush. 1,851 pixels are wrong, and a tap at (58, 32) names Rent where the
   screen shows Coffee. README.md doesn't say that the app has to redraw from `picture()` then.
3. **A double tap on Other can open two levels.** Open Other, and advance 150 ms. A tap at (31, 4)
   still names Other, but now it's the inner one, and opening that leaves only Stamps.
4. **On a thin ring, equal shares can look twice as heavy as each other,** even at the default minimum.
   On `Ring.new(32, 2)`, the middle slice has 4 pixels in both [30, 4, 254] and [214, 4, 70]. Their
   opacities add up to 1.8 pixels in the first, and 4.0 in the second. On `Ring.new(64, 10)`, a slice
   of 20 pixels ranges from 17 to 20. An earlier ticket settled that rim pixels count whole.
