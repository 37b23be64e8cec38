# Notes

## Open questions
- **What should an elapsed fraction outside 0 to 1 give?** SPEC.md doesn't say. Here an animation waits at its beginning until 0, and stays on its end after 1, since a last frame seldom falls exactly on time. CSS would extend the curve in a straight line instead.
- **What should a fraction that isn't a number give?** Here the whole batch is refused, and the failure says which animation it was. A toolkit gets one from 0 / 0, when an animation has no duration.
- **Should `evaluate` itself use several cores?** Here it doesn't, since threads may allocate, and callers have been told that it never does. They ask for the cores by calling `evaluate_in_parallel`.
- **Is F32 exact enough where a curve is vertical?** SPEC.md leaves the width to the builder. Here `(1, 0, 0, 1)` gives 0.4978 at its midpoint, and not 0.5. On a move of 1,000 pixels over 60 frames, that's 2 pixels in one frame, while it's moving 230 a frame. F64 would hide that, but would halve the lanes and change the answers' last bits.
- **Does a JavaScript build have to be fast?** SPEC.md asks for vector instructions, and JavaScript has none. Here it gives the right answers, but takes 8 to 14 seconds for 20,000 animations over 600 frames, so README.md says to build for Wasm. Using the plain version there would save only a fifth.

## Rules that must always hold
1. An animation moves exactly as it would alone. Its answer is the plain version's, bit for bit, wherever it is in a batch and whatever is beside it.
2. Every animation starts exactly at its beginning, and lands exactly on its end.
3. A curve with a handle outside the animation's time span is refused, so time never doubles back. No curve is refused for overshooting.
4. An animation follows the curve that its designer drew, overshoot included.
5. Nothing is ever moved to infinity or to NaN, and nothing overshoots unless one of its handles does.
6. Twenty thousand animations over several hundred frames finish in seconds. Both batch calls use the vector bisection, and no curve takes more steps than another.
7. `evaluate` never allocates.
8. A failure names the first NaN, or the first handle that's at fault. A batch that fails writes nothing.
