# Reviews

## 2027-01-06, at c6c057a
**No bug found.** All of this was tried from a separate program that added the package.
- 600,000 poses, with their next frames, matched a separate model that snaps by exact fractions, bit for bit. They covered 10,000 ties, jumps, each direction, the edges of legs and passes, the limits of the clock and the start, -0, tiny and huge values, and mixed batches of 0 to 2,600. That held with and without AVX-512, in a development build and as JavaScript.
- Eight million answers from each of `evaluate` and `evaluate_in_parallel` matched `curve.progress`, in batches of 0 to a million, with none to all of them moving. A batch with a NaN named the first, and wrote nothing.
- Twenty thousand snapped animations of eight legs over 600 frames took 0.3 s, or 1.5 s with subnormal numbers. A late clock cost no more, and two million legs were no trouble.
- Scales and durations were refused just outside their limits, and README.md's examples print what they say.

A copy of the bisection in C was never over 6.7 × 10^-7 out in time, on 1.2 billion inputs, which agrees with README.md's millionth. Wasm wasn't tried, since the engine here couldn't run a caller that reads a file. Nor was any processor but x86-64.

### For the owner to decide
Each of these is allowed by README.md and NOTES.md, but a user could see it. The first two belong to the open question in NOTES.md. *Ease* is (0.25, 0.1, 0.25, 1), and *bouncy* is (0.34, 1.56, 0.64, 1).
1. **A snapped animation can rest blurred.** From 0 to 101 in 400 ms by ease, at a scale of 1.5, it's on a pixel at 399 ms (100.667), and then rests on 101, which is 151.5 device pixels. That happens to every odd whole number at that scale. The ticket's rounding would give 101.333, but SPEC.md asks for the exact end.
2. **With a curve that overshoots, snapping can move a thing that should be still, or start it the wrong way.** From 101 to 101 in 400 ms by bouncy, at a scale of 1.5, it's 101 at 0, 101.333 while it plays, and 101 again at 400 ms. So something that slides sideways twitches in height, if both axes share the curve. By ease it stays on 101. From 0.3 to 10.7 in 2 s by bouncy, at a scale of 1, the first frames at 120 Hz are 0.3, 0 and 1, though the curve never goes below its beginning. Snapping the given values too would end both this and case 1.
3. **Rounding can make a rising curve step back, and snapping can make that a whole pixel.** From 0 to 10 in 60 s by (0, 1, 1, 0), at a scale of 1.5, it's 5.333, 4.667 and 5.333 at 29,832,140, 29,840,473 and 29,848,806 microseconds, which are three frames in a row at 120 Hz. That takes a slow curve that goes flat halfway between two pixels. It never happened by ease, in 3,000 slides of 0.4 to 60 s.

## 2027-01-06, at ae1e1cc
**No bug found.** This review looked where the one above didn't, from a separate library that added the package. Answers were compared with separate models, bit for bit.
- **Wasm.** 2.8 million answers from the two calls that take fractions matched, in batches of every size below 1,340 and some up to 20,000. So did 1.4 million poses, with their next frames. That held in a release, with `--min`, with relaxed SIMD and fused multiply-add allowed, and in a JavaScript release. `evaluate` took 0.25 ms for 20,000, near README.md's 0.2.
- **Several callers at once.** Eight C threads with 128 KB stacks shared one list of curves, and 36 million answers from the same two calls matched. Half of the threads had set the processor to round upward and flush tiny numbers to zero. Fractions and answers lay against unreadable pages. A forked child worked too, and valgrind found nothing in a shorter run.
- **Callers in Stet.** `claim never allocates` passed over `evaluate` and `play` in the caller's release. `play` gave the same values in 64 tasks, and in a constant, as in a plain call. Eight ways to forge or edit a curve or an animation didn't compile.
- **A gap that README.md names.** With ends under about 10^-30, none of 1.2 million values left its leg's range.

Still no processor but x86-64 was tried. The toolchain here has no working runtime for ARM, a Mac or Windows.

### For the owner to decide
These follow the three above, and are also allowed by README.md and NOTES.md. *Line* is (0, 0, 1, 1).

4. **Two snapped things that move together can part by a pixel for a frame.** At a scale of 1, in 400 ms by (0.42, 0, 0.58, 1), one goes from 0 to 25 and another from 200 to 225. At 200 ms they're on 12 and 213, though they're 200 apart in the 60 Hz frames before and after. The true curve puts both halfway between pixels, but unsnapped they're 12.499998 and 212.5, so only one is a tie. That happened to 960 of 2,000 such pairs, moving 1 to 400 in 200 to 1,000 ms, when 60 Hz frames were counted from the start. It never did with frames out of step with the start. Likewise, 0 to 10 in 200 ms by line shows 1, 1, 3 and 4 at 10, 30, 50 and 70 ms, where "halfway goes to the higher" suggests 1, 2, 3 and 4.
5. **A closing jump can flash when it's played backward.** A two-picture sprite holds 0 for 100 ms, jumps to 1, holds for 100 ms and jumps to 2, forever. Forward, it never shows 2. Backward, it's 0, 2 and 1 at 199,999, 200,000 and 200,001 microseconds, so a frame that lands exactly between passes shows a picture that isn't there.
6. **A vertical curve can be pixels out.** From 0 to 2,000 in 1 s by (1, 0, 0, 1), it's 995.5 at 500 ms, where the true value is 1,000. It's moving too fast there to see, unless someone pauses or scrubs to that instant.

## Since those reviews
Cases 2, 3 and 4 are mended. The owner has kept cases 1, 5 and 6 as they are.
