# easing
Evaluates hand-shaped cubic timing curves, the same as CSS's `cubic-bezier`, for thousands of animations at once. Give it each animation's curve and elapsed fraction, and it says how far each has moved. It finds where each time falls on its curve by 23 steps of bisection in F32, with one animation in each vector lane.

Add it to a project with `stet add PATH_TO_THIS_FOLDER ui/easing`.

```stet
import ui/easing { Curve }

fn main() {
  ease = Curve.new(0.25, 0.1, 0.25, 1.0)
  bouncy = Curve.new(0.34, 1.56, 0.64, 1.0)

  // Each list has an item for each animation. Keep them from frame to frame.
  curves: List<Curve> = [ease, bouncy, bouncy]
  elapsed: List<F32> = [0.5, 0.5, 1.0]
  var progress = List.filled(curves.size, F32(0))

  easing.evaluate(curves, elapsed, edit progress)
  for moved in progress { Console.print(moved.to_fixed(3)) }  // 0.802, 1.087 and 1.000
}
```

| Call | What it does |
|-|-|
| `Curve.new(x1, y1, x2, y2)` | Makes a curve from its two handles. It fails with a `CurveError` if an x is outside 0 to 1, or a number isn't finite. A y outside 0 to 1 is how a curve overshoots. |
| `evaluate(curves, elapsed, edit progress)` | Fills in `progress`, which is exactly 0 for a fraction of 0 or less, and exactly 1 for 1 or more. If a fraction is NaN, it fails with `NotANumber { index }` and writes nothing. Lists of different sizes are a panic. |
| `curve.progress(elapsed)` | Gives the same answer for one animation, by the plain version. A NaN is a panic. |

To place something, use `(1.0 - moved) * from + moved * to`. That lands exactly on `to`, and `from + moved * (to - from)` may not. Give an animation that has no duration a fraction of 1, since 0 / 0 is NaN.

## The demo
It draws three animations in the terminal, and then times 20,000 over 600 frames.

    stet build demo/main.stet -o tmp/demo && tmp/demo

On one core of a Zen 5, those 12 million answers take about 20 ms with AVX-512, and 35 ms with AVX2. A development build has no vector instructions, and takes about 3 s. Work is done in blocks of 192 animations, so a smaller batch costs as much as one block, about 0.4 µs.

## Accuracy
The true curve passes within a millionth of each answer, both in time and in height. If a handle is taller than 1, the margin in height grows in proportion. Where a curve is vertical, a millionth of the time can be a visible distance: `(1, 0, 0, 1)` gives 0.498 at its midpoint, where the true height is 0.5.

## What's proved
- `Curve.new` accepts exactly the curves whose numbers are finite and whose handles are inside the time span, and keeps their numbers unchanged. No other curve can exist.
- `curve.progress` is exactly 0 at or before the beginning, and exactly 1 at or after the end.
- Given lists of the same size, `evaluate` never panics or allocates. It fails exactly when a fraction is NaN, and then leaves `progress` as it was.

## What's only tested
- `evaluate` gives the answers of `curve.progress`, bit for bit, and so has the same exact ends. That's tested for every batch size up to 385, and on 12 million answers from each of two optimized builds, with and without AVX-512.
- The accuracy above, against the textbook formula in F64.
- A later time never falls earlier on the curve.
- Every answer is finite, and is from 0 to 1 if both handles' heights are.
- A failure names the right handle or index.
