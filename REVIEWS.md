# Reviews

## 2027-01-06, at c6c057a
**No bug found.** All of this was tried from a separate program that added the package.
- 600,000 poses, with their next frames, matched a separate model that snaps by exact fractions, bit for bit. They covered 10,000 ties, jumps, each direction, the edges of legs and passes, the limits of the clock and the start, -0, tiny and huge values, and mixed batches of 0 to 2,600. That held with and without AVX-512, in a development build and as JavaScript.
- Eight million answers from each of `evaluate` and `evaluate_in_parallel` matched `curve.progress`, in batches of 0 to a million, with none to all of them moving. A batch with a NaN named the first, and wrote nothing.
- Twenty thousand snapped animations of eight legs over 600 frames took 0.3 s, or 1.5 s with subnormal numbers. A late clock cost no more, and two million legs were no trouble.
- Scales and durations were refused just outside their limits, and README.md's examples print what they say.

A copy of the bisection in C was never over 6.7 × 10^-7 out in time, on 1.2 billion inputs, which agrees with README.md's millionth. Wasm wasn't tried, since the engine here couldn't run a caller that reads a file. Nor was any processor but x86-64.

### For the owner to decide
Each of these is allowed by README.md and NOTES.md, but a user could see it. The first two belong to the open question in NOTES.md. *Ease* is (0.25, 0.1, 0.25, 1), and *bouncy* is (0.34, 1.56, 0.64, 1).
1. **A snapped animation can rest blurred.** From 0 to 101 in 400 ms by ease, at a scale of 1.5, it's on a pixel at 399 ms (100.667), and then rests on 101, which is 151.5 device pixels. That happens to every odd whole number at that scale. The ticket's rounding would give 101.333, but SPEC.md asks for the exact end.
2. **With a curve that overshoots, snapping can move a thing that should be still, or start it the wrong way.** From 101 to 101 in 400 ms by bouncy, at a scale of 1.5, it's 101 at 0, 101.333 while it plays, and 101 again at 400 ms. So something that slides sideways twitches in height, if both axes share the curve. By ease it stays on 101. From 0.3 to 10.7 in 2 s by bouncy, at a scale of 1, the first frames at 120 Hz are 0.3, 0 and 1, though the curve never goes below its beginning. Snapping the given values too would end both this and case 1.
3. **Rounding can make a rising curve step back, and snapping can make that a whole pixel.** From 0 to 10 in 60 s by (0, 1, 1, 0), at a scale of 1.5, it's 5.333, 4.667 and 5.333 at 29,832,140, 29,840,473 and 29,848,806 microseconds, which are three frames in a row at 120 Hz. That takes a slow curve that goes flat halfway between two pixels. It never happened by ease, in 3,000 slides of 0.4 to 60 s.
