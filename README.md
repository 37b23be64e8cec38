# easing
This package is for interface toolkits that animate thousands of things at once. Each animation follows a timing curve that a designer has shaped, the same kind as CSS's `cubic-bezier`, and the package works out where all of them should be in a frame.

You can use it in two ways. If you keep time yourself, [give it each animation's elapsed fraction](#evaluating-fractions), and it says how far each has moved. Or [let it play whole animations](#playing-from-a-clock) from one reading of a clock, with their delays, keyframes and repeats, and snap them to the screen's pixels if you like.

## Getting started
In your own Stet project, add the package:

    stet add PATH_TO_THIS_FOLDER ui/easing

Each example below is a whole program. Save one as src/main.stet, and run it with `stet run`. Use `stet build` for anything that you time, since only an optimized build is fast.

## Evaluating fractions
An animation's *elapsed fraction* is the share of its time that has gone by. Its *progress* is the share of its distance that it has moved, which is 0 at its beginning and 1 at its end. A curve turns the first into the second.

A curve is shaped by two *handles*, at (x1, y1) and (x2, y2). A handle's x is a time from 0 to 1, and its y is its *height*. A height outside 0 to 1 can take the progress below 0 or above 1 on the way, which is called *overshooting*.

```stet
import ui/easing { Curve }

fn main() {
  ease = Curve.new(0.25, 0.1, 0.25, 1.0)
  bouncy = Curve.new(0.34, 1.56, 0.64, 1.0)

  // Each list has an item for each animation. Keep them from frame to frame.
  curves: List<Curve> = [ease, bouncy, bouncy]
  elapsed: List<F32> = [0.5, 0.5, 1.0]
  var progress = List.filled(curves.size, F32(0))

  // With many thousands of animations and some idle cores, `evaluate_in_parallel` is faster.
  easing.evaluate(curves, elapsed, edit progress)
  for moved in progress { Console.print(moved.to_fixed(3)) }  // 0.802, 1.087 and 1.000
}
```

Halfway through its time, the first animation has moved four fifths of the way, and the second has overshot its end. The third has landed.

| Call | What it does |
|-|-|
| `Curve.new(x1, y1, x2, y2)` | Makes a curve from its two handles. It fails with a `CurveError` if an x is outside 0 to 1, or a number isn't finite. A y outside 0 to 1 is how a curve overshoots. |
| `evaluate(curves, elapsed, edit progress)` | Fills in `progress`, which is exactly 0 for a fraction of 0 or less, and exactly 1 for 1 or more. If a fraction is NaN, it fails with `NotANumber { index }` and writes nothing. Lists of different sizes are a panic. |
| `evaluate_in_parallel(curves, elapsed, edit progress)` | Does the same, and shares a batch of over 2,560 among the idle cores. It may start threads, and so may allocate. |
| `curve.progress(elapsed)` | Gives the same answer for one animation, by the *plain version*, which uses no vector code. A NaN is a panic. |

### Placing something
Say that a thing goes from the value `from` to the value `to`, and that its progress is `moved`.

To place something, use `if moved == 1.0 { to } else { from + moved * (to - from) }`. That lands exactly on `to`, never steps back as `moved` grows, and keeps a thing still if `from` is `to`. Shorter formulas lose one of those to rounding. Give an animation that has no duration a fraction of 1, since 0 / 0 is NaN.

## Playing from a clock
A keyframed animation has a first value, and then some *legs*, each of which goes to another value along a curve of its own. Describe each animation once, and call `play` for each frame. That gives each one's *pose*, which is its value and whether it's waiting, playing or finished. Times are whole microseconds, and the clock may read any Int.

```stet
import ui/easing { Curve }
import ui/easing/keyframes { Animation, Leg, Pose }

const ms = 1000

fn main() {
  line = Curve.new(0.0, 0.0, 1.0, 1.0)
  ease = Curve.new(0.25, 0.1, 0.25, 1.0)

  // The slide waits for a second, and then goes from 100 to 300, and back to 250.
  slide = Animation.new(1000 * ms, 100.0, [
    Leg { duration: 400 * ms, curve: ease, to: 300.0 },
    Leg { duration: 100 * ms, curve: ease, to: 250.0 },
  ])

  spinner = Animation.new(0, 0.0, [Leg { duration: 1000 * ms, curve: line, to: 360.0 }], :forever)

  // Keep both lists from frame to frame.
  animations: List<Animation> = [slide, spinner]
  var poses = List.filled(animations.size, Pose {})

  next = keyframes.play(animations, 1200 * ms, edit poses)
  for pose in poses { Console.print(pose.value.to_fixed(1)) }  // 260.5 and 72.0
  match next {
    :now => Console.print("draw another frame")
    :at(clock) => Console.print("sleep until {clock}")
    :not_needed => Console.print("sleep until something changes")
  }
}
```

| Call | What it does |
|-|-|
| `Animation.new(start, first_value, legs, passes, direction, pixel_scale)` | Makes an animation, or fails with an `AnimationError`. Each leg begins where the one before ended, and a pass plays them all. `passes` is `:times(n)` or `:forever`. `direction` is `:forward`, `:backward`, `:alternate_from_forward` or `:alternate_from_backward`. Without those two, it plays forward once. Without a `pixel_scale`, it isn't snapped. |
| `play(animations, clock, edit poses)` | Fills in each pose's `value` and `state`, and says when the next frame is needed: `:now` if anything is playing, or else `:at` the earliest start among those waiting, or else `:not_needed`. It never fails, never allocates and stays on one thread. Lists of different sizes are a panic. |
| `animation.at(clock)` | Gives the same pose for one animation, by the plain version. |

A pose depends only on the animation and the clock, so you can skip frames or scrub backward.
- Before its start, an animation is `:waiting` on the value that its first pass begins from. From the instant its last pass ends, it's `:finished` on the value that pass ends on. Otherwise it's `:playing`.
- The instant between two passes belongs to the later. Going forward, so does the instant between two legs, so a leg of no duration is a jump.
- A value is placed between its leg's two values by the formula in [Placing something](#placing-something). An overshoot stops at the largest finite F32, with its sign.
- A backward pass is the forward one rewound, curves included. It opens on the last value, and then shows what a forward pass shows that long before its end. **So a closing jump shows at that instant,** even if forward passes that repeat never show it. Leave it off a sprite that may be played backward.

A refusal is the first of these that applies. An index is that of the first leg with the fault, counting from 0.

| `AnimationError` | When |
|-|-|
| `:no_legs` | It has no legs. |
| `:bad_first_value`, `:bad_leg_value(index)` | A value isn't finite, or is beyond ±10^36. |
| `:negative_duration(index)` | A duration is negative. |
| `:pass_too_long` | A pass is longer than 10^12 microseconds. |
| `:bad_pass_count` | The number of passes is outside 1 to a million. |
| `:bad_start` | The start is beyond ±10^18. |
| `:forever_without_duration` | It runs forever, and its pass has no duration. |
| `:bad_pixel_scale` | It has a pixel scale that isn't a number from 0.25 to 16. |

### Snapping to device pixels
Text and thin borders blur when they're between two of the screen's pixels. To have an animation move from pixel to pixel, give it a `pixel_scale`, which is how many device pixels there are to one unit of its values. Give none to an opacity or an angle. One batch may mix them.

```stet
import ui/easing { Curve }
import ui/easing/keyframes { Animation, Leg }

fn main() {
  ease = Curve.new(0.25, 0.1, 0.25, 1.0)
  opening = Leg { duration: 400_000, curve: ease, to: 0.0 }
  drawer = Animation.new(0, -320.0, [opening], pixel_scale: 2.0)
  Console.print("{drawer.at(100_000).value}")  // -189.5, where no scale gives about -189.277
}
```

- The value that it would have had goes to the nearest whole number of device pixels, counted from 0. One that's within rounding of halfway may go either way. The answer is in the animation's own units, as the nearest F32, and is never -0.
- So snapping moves a thing by half a device pixel at most, apart from rounding. That adds at most 1.2 × 10^-7 of the unsnapped value, plus 6 × 10^-8 of its distance from its leg's first value, plus 6 × 10^-8 of a pixel.
- Things that move together stay together. If two animations are alike, except that all the values of one are shifted by exactly the same whole number of device pixels, they stay that far apart, apart from rounding each answer to an F32. That holds within a million device pixels of 0.
- If both handles' heights are from 0 to 1, a thing never steps back within a leg.
- A leg whose two values are the same shows that value throughout, whatever its curve.
- A scale changes no state, and nothing about when the next frame is needed.
- **Give it values that are on pixels, if it should be sharp at rest.** It still waits exactly on its beginning, rests exactly on its end, and is exactly on a given value where legs meet. It goes past a leg's end only while its progress is above 1, and behind its beginning only while that's below 0. At other times it shows the leg's value in place of a pixel that's beyond it. So at a scale of 1, a slide from 0.3 to 10.7 shows 0.3, 1, 2 and so on to 10, and then 10.7.

## The demo
It draws three animations in the terminal, and then times 20,000 over 600 frames. It does both from fractions, and then with keyframes and a clock.

    stet build demo/main.stet -o tmp/demo && tmp/demo

## Speed
    stet build bench/main.stet -o tmp/bench && tmp/bench parallel typical 20000 50

That plays 20,000 animations over 600 frames, 50 times, with about two thirds of them moving. Write `serial` in place of `parallel` to time `evaluate`. These times are for one frame on a four-core Xeon (Emerald Rapids), and each is the median of five runs. The whole frame includes the caller's working out each fraction and reading each answer.

| Call | In the call | Whole frame | Whole frame without AVX-512 | Peak memory of a program that uses only that call |
|-|-|-|-|-|
| `evaluate` | 48 µs | 55 µs | 92 µs | 0.8 MB |
| `evaluate_in_parallel` | 22 µs | 38 µs | 52 µs | 1.9 MB |

- `evaluate` takes 63 µs if every animation is moving, and 19 µs if a twentieth are. A batch of four takes 0.3 µs.
- `evaluate_in_parallel` uses more processor time in all, and gains nothing over the whole frame if few animations are moving. It also gains less if its threads sleep between frames: with a pause of 4 ms, it saved under a tenth of the call. If other programs keep every core busy, it can be slower than `evaluate`.
- `play` takes about 0.4 ms a frame for the demo's 20,000 animations of eight legs. It finds a pass by division and a leg by binary search, so the passes gone by cost nothing, and more legs cost little. Snapping them all adds about a fifth.
- A development build has no vector instructions, and is far slower. JavaScript has none either, so for a browser or node, build for Wasm instead.

## How it works
To find an animation's progress, the package first has to find where on the curve its time falls. It does that by 23 steps of bisection in F32, each of which halves a bracket around that place, and then works out the curve's height there in F64. A batch call bisects many curves together, with one animation in each vector lane. Those that are waiting or have landed are left out of the lanes, wherever that saves time.

## Accuracy
The true curve passes within a millionth of each answer, both in time and in height. If a handle is taller than 1, the margin in height grows in proportion. Where a curve is vertical, a millionth of the time can be a visible distance: `(1, 0, 0, 1)` gives 0.498 at its midpoint, where the true height is 0.5.

## What's proved
The compiler proves these for every input.

Of `Curve.new`:
- It accepts exactly the curves whose numbers are finite and whose handles are inside the time span, and keeps their numbers unchanged. No other curve can exist.
- A refusal names a handle that has that fault. If both are at fault, it names the first.

Of `evaluate` and `evaluate_in_parallel`, given lists of the same size:
- Each answer is that of `curve.progress`, bit for bit, whatever the batch's size and whatever else is in it. That covers the packing, its shuffles and the division among cores.
- An answer is exactly 0 at or before the beginning, and exactly 1 at or after the end. So is that of `curve.progress`.
- They always end, and never panic. Each fails exactly when a fraction is NaN, and then names the first NaN and leaves `progress` as it was.

Of every answer of `curve.progress`, and so of those two calls (proved.stet):
- It's finite, however tall the handles are.
- It's from 0 to 1 if both handles' heights are.
- A later time never falls earlier on the curve. If both handles' heights are from 0 to 1, it never gives a lower answer either.
- The true curve passes within a hundred-thousandth of it, both in time and in height. The margin in height grows with a handle that's taller than 1, and the proof stops at handles of 10^37.

Of `Animation.new`:
- It refuses exactly the animations in the table above, for the first fault that applies, and keeps the others as they were given. It always ends, and never panics.

Of `play`, given lists of the same size:
- Each pose is that of `animation.at`, bit for bit, whatever else is in the batch.
- It says `:now` if anything is playing, or else `:at` the earliest start among those waiting, or else `:not_needed`.
- It always ends, and never panics, whatever the clock reads. The same goes for `animation.at`.

Of every pose of `animation.at`, and so of `play` (proved.stet):
- Its state and value follow the rules in "Playing from a clock", at every reading of the clock. Snapping is proved to follow a rounding formula. That the formula lands on a whole pixel is only tested.
- It waits exactly on its beginning, rests exactly on its end, and is exactly on one of its given values wherever legs meet. A pixel scale doesn't snap those values, and only turns -0 into 0.
- It never drifts. Shifting its start and the clock equally, or going to the same moment of another pass in the same direction, gives the same bits.
- Its value is finite.
- Its value is between its leg's two values if both handles' heights are from 0 to 1. The proof leaves out two values that differ, but by less than 10^-30.
- With a pixel scale, it has the state that it would have had with none, and its value is never -0.
- With a pixel scale, it's within half a device pixel of where it would have been, apart from the margin for rounding in "Snapping to device pixels".
- With a pixel scale, it never steps back within a leg if both handles' heights are from 0 to 1.
- With a pixel scale, a leg whose two values are the same shows that value. Any other is past its end only while its progress is above 1, and behind its beginning only while that's below 0.

The compiler also checks that no batch call uses the plain version, that `play` doesn't use the parallel one, and that `evaluate` and `play` never allocate. It checks allocation only in this package's own build, and never for JavaScript. To have it checked in your program, put `claim never allocates` on the function that calls either.

### Where the proofs stop
- They're about the source. They trust the compiler and std, and that a parallel loop gives a plain loop's result.
- Those in proved.stet start from facts about the bisection's 2^24 - 1 brackets, which the compiler finds by going through them all. So a first check of this folder takes some seconds, and says that `survey` is slow to work out. A program that imports the package doesn't wait for that.
- The true curve is the textbook formula in F64, `drawn` in model.stet.
- The rules for keyframes are those in timeline.stet, where a leg's elapsed fraction is divided in F64 and rounded to an F32. Those for snapping are in pixel_rules.stet.
- They say nothing about speed.

## What's checked at run time
Lists of different sizes are a panic, and so is a NaN that's given to `curve.progress`.

## What's only tested
Tests check these on many inputs, but nothing proves them.

- The tighter accuracy above, of a millionth, and any accuracy for handles taller than 10^37.
- That the real vector instructions and threads give the proved answers. That's tested on 12 million answers for each batch call, from each of two optimized builds, with and without AVX-512, and on no processor but x86-64.
- Speed, in the same two builds. Twenty thousand animations over 600 frames take under five seconds. `evaluate` and `evaluate_in_parallel` are each at least twice as fast as a loop over `curve.progress`, and `evaluate` saves at least a third of its time when a twentieth are moving.
- The speed of `play`, in those builds. With eight legs each, the same load takes under five seconds, snapped or not. With no scale, it's at least twice as fast as a loop over `animation.at`, 16,384 legs take at most 16 times as long as eight, and the latest reading of the clock at most three times as long as the first pass.
- That the formula for placing something never steps back as `moved` grows, with ends of up to about 10^36, and that it stays between two ends that differ by less than 10^-30.
- That snapped things which are a whole number of pixels apart stay that far apart.
- That the rounding formula for snapping lands on a whole pixel, as the nearest F32. That's the nearest pixel, except that a value within rounding of halfway may go either way.
- The wording of the failures.

Nothing checks that `evaluate_in_parallel` is faster than `evaluate`, since that depends on having idle cores.

## Working on the package
Run `stet test` as you edit. A change has to pass `stet prove --thorough` and `stet test --thorough --scripts`, and keep the rules in NOTES.md.

| Files | What they hold |
|-|-|
| easing.stet, keyframes.stet | These are all that a caller can import. |
| plain.stet | This is the plain version, which defines every answer. |
| vector.stet, packing.stet, bisection.stet | These divide a batch into blocks, fill each with the animations that are moving, and bisect them together. |
| pixels.stet | This snaps a value to a device pixel. |
| model.stet, timeline.stet, pixel_rules.stet | These give the rules for curves, keyframes and snapping, in the words of the proofs. They share no code with what they check. |
| proved.stet, proofs/ | The first states the laws that every answer keeps, and the second has the lemmas behind them. |
| NAME.tests | Each tests the module beside it. |
| test/ | This has the tests of refusals, the clock and snapping, with their slow model and samples. Its scripts run the demo and test/programs/ in optimized builds. |
