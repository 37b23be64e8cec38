# easing
Evaluates hand-shaped cubic timing curves, the same as CSS's `cubic-bezier`, for thousands of animations at once. Give it each animation's curve and elapsed fraction, and it says how far each has moved. It finds where each time falls on its curve by 23 steps of bisection in F32, with one animation in each vector lane. Those that are waiting or have landed are left out of the lanes, wherever that saves time.

Add it to a project with `stet add PATH_TO_THIS_FOLDER ui/easing`.

```stet
import ui/easing { Curve }

fn main() {
  ease = Curve.new(0.25, 0.1, 0.25, 1.0)
  bouncy = Curve.new(0.34, 1.56, 0.64, 1.0)

  // Each list has an item for each animation. Keep them from frame to frame.
  curves: List<Curve> = [ease, bouncy, bouncy]
  elapsed: List<F32> = [0.5, 0.5, 1.0]
  var progress = List.filled(curves.size, F32(0))

  // With many thousands of animations and some idle cores, `evaluate_in_parallel` is faster.
  easing.evaluate(curves, elapsed, edit progress)
  for moved in progress { Console.print(moved.to_fixed(3)) }  // 0.802, 1.087 and 1.000
}
```

| Call | What it does |
|-|-|
| `Curve.new(x1, y1, x2, y2)` | Makes a curve from its two handles. It fails with a `CurveError` if an x is outside 0 to 1, or a number isn't finite. A y outside 0 to 1 is how a curve overshoots. |
| `evaluate(curves, elapsed, edit progress)` | Fills in `progress`, which is exactly 0 for a fraction of 0 or less, and exactly 1 for 1 or more. If a fraction is NaN, it fails with `NotANumber { index }` and writes nothing. Lists of different sizes are a panic. |
| `evaluate_in_parallel(curves, elapsed, edit progress)` | Does the same, and shares a batch of over 2,560 among the idle cores. It may start threads, and so may allocate. |
| `curve.progress(elapsed)` | Gives the same answer for one animation, by the plain version. A NaN is a panic. |

To place something, use `if moved == 1.0 { to } else { from + moved * (to - from) }`. That lands exactly on `to`, never steps back as `moved` grows, and keeps a thing still if `from` is `to`. Shorter formulas lose one of those to rounding. Give an animation that has no duration a fraction of 1, since 0 / 0 is NaN.

## The demo
It draws three animations in the terminal, and then times 20,000 over 600 frames.

    stet build demo/main.stet -o tmp/demo && tmp/demo

## Speed
    stet build bench/main.stet -o tmp/bench && tmp/bench parallel typical 20000 50

That plays 20,000 animations over 600 frames, 50 times, with about two thirds of them moving. These times are for one frame on a four-core Xeon (Emerald Rapids). The whole frame includes the caller's working out each fraction and reading each answer.

| Call | In the call | Whole frame | Whole frame without AVX-512 | Peak memory of a program that uses only that call |
|-|-|-|-|-|
| `evaluate` | 45 µs | 52 µs | 86 µs | 0.9 MB |
| `evaluate_in_parallel` | 19 µs | 35 µs | 44 µs | 2.2 MB |

- `evaluate` takes 58 µs if every animation is moving, and 19 µs if a twentieth are. A batch of a few takes 0.4 µs.
- `evaluate_in_parallel` uses more processor time in all, and gains nothing over the whole frame if few animations are moving. It also gains less if its threads sleep between frames: with a pause of 4 ms, it saved a fifth of the call. If other programs keep every core busy, it can be slower than `evaluate`.
- A development build has no vector instructions, and is far slower.
- JavaScript has none either, so build for Wasm instead. Under node, 20,000 moving animations take about 15 ms a frame as JavaScript, which is slower than a loop over `curve.progress`, and 0.2 ms as Wasm.

## Accuracy
The true curve passes within a millionth of each answer, both in time and in height. If a handle is taller than 1, the margin in height grows in proportion. Where a curve is vertical, a millionth of the time can be a visible distance: `(1, 0, 0, 1)` gives 0.498 at its midpoint, where the true height is 0.5.

## What's proved
Of `Curve.new`:
- It accepts exactly the curves whose numbers are finite and whose handles are inside the time span, and keeps their numbers unchanged. No other curve can exist.
- A refusal names a handle that has that fault. If both are at fault, it names the first.

Of both batch calls, given lists of the same size:
- Each answer is that of `curve.progress`, bit for bit, whatever the batch's size and whatever else is in it. That covers the packing, its shuffles and the division among cores.
- An answer is exactly 0 at or before the beginning, and exactly 1 at or after the end. So is that of `curve.progress`.
- They always end, and never panic. Each fails exactly when a fraction is NaN, and then names the first NaN and leaves `progress` as it was.

Of every answer of `curve.progress`, and so of both batch calls (proved.stet):
- It's finite, however tall the handles are.
- It's from 0 to 1 if both handles' heights are.
- A later time never falls earlier on the curve. That's about the point that the bisection finds. The height there may still fall, by the curve's shape or by rounding.
- The true curve passes within a hundred-thousandth of it, both in time and in height. The margin in height grows with a handle that's taller than 1, and the proof stops at handles of 10^37.

The compiler also checks that neither batch call uses the plain version, and that `evaluate` never allocates. It checks allocation only in this package's own build, and never for JavaScript. To have it checked in your program, put `claim never allocates` on the function that calls `evaluate`.

### Where the proofs stop
- They're about the source. They trust the compiler and std, and that a parallel loop gives a plain loop's result.
- Those in proved.stet start from facts about the bisection's 2^24 - 1 brackets, which the compiler finds by going through them all. So a first check of this folder takes some seconds, and says that `survey` is slow to work out. A program that imports the package doesn't wait for that.
- The true curve is the textbook formula in F64, `drawn` in model.stet.
- They say nothing about speed.

## What's checked at run time
Lists of different sizes are a panic, and so is a NaN that's given to `curve.progress`.

## What's only tested
- The tighter accuracy above, of a millionth, and any accuracy for handles taller than 10^37.
- That the real vector instructions and threads give the proved answers. That's tested on 12 million answers from each of two optimized builds, with and without AVX-512, and on no processor but x86-64.
- Speed, in the same two builds. Twenty thousand animations over 600 frames take under five seconds. Each batch call is at least twice as fast as a loop over `curve.progress`, and `evaluate` saves at least a third of its time when a twentieth are moving.
- The formula above for placing something, with ends of up to about 10^36.
- The wording of the failures.

Nothing checks that `evaluate_in_parallel` is faster than `evaluate`, since that depends on having idle cores.
