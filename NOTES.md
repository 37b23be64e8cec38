# Notes

## Open questions
None.

## Rules that must always hold
1. An animation moves exactly as it would alone. Its answer is the plain version's, bit for bit, wherever it is in a batch and whatever is beside it.
2. Every animation starts exactly at its beginning, and lands exactly on its end. A keyframed one waits exactly on its beginning, rests exactly on its end, and is exactly on one of its given values wherever legs meet, even with a pixel scale and a value that's between pixels.
3. A curve with a handle outside the animation's time span is refused, so time never doubles back. No curve is refused for overshooting.
4. An animation follows the curve that its designer drew, overshoot included, to within rule 12 if it's snapped. A keyframed value that overshoots the largest finite number stops at that number.
5. Nothing is ever moved to infinity or to NaN, and nothing overshoots unless one of its handles does. Without such a handle, a keyframed value stays between its leg's two values, even with a pixel scale.
6. Twenty thousand animations over several hundred frames finish in seconds, even with eight legs and a pixel scale each. Every batch call uses the vector bisection, and no curve takes more steps than another. A frame's time doesn't grow in proportion to an animation's legs, or to the passes gone by.
7. `evaluate` and `play` never allocate, and stay on one thread.
8. A failure names the first NaN, or the first handle that's at fault. A batch that fails writes nothing.
9. A keyframed animation never drifts. Its answer depends only on the animation and the clock. Shifting its start and the clock equally, or going to the same moment of another pass in the same direction, gives the same value, bit for bit.
10. A keyframed animation is refused when it's made, for the first fault that applies, and never by a frame, whatever the clock reads.
11. A toolkit that sleeps until a frame says to wake misses no animation's start, and is never told to sleep while one is playing.
12. Snapping never puts a thing more than half a device pixel from where it would have been, apart from rounding, whose margin README.md gives. It changes no state, and nothing about when the next frame is needed.
13. An animation with no pixel scale is never snapped, and snapping changes no bit of its answers.
14. Snapped things that move together, a whole number of device pixels apart, stay that far apart, within a million device pixels of 0.
15. A thing that's told to stay stays, and snapping takes a thing past one of its leg's values only while its curve does.
16. Unless a handle overshoots, a snapped thing never steps back within a leg.

## Other rules
- With no pixel scale, a given value of -0 keeps its sign while an animation waits or rests on it, and where legs meet, though the formula for placing something would make it 0. With a scale it gives 0, which is the same place, so rule 2 still holds.
- An overshoot is worked out by that formula in F32. If the distance from the leg's first value overflows, the value stops at the largest finite number, even where exact arithmetic would fall up to 10^36 short of it.
- A leg's elapsed fraction is rounded to an F32, so in a leg of over 16 seconds, neighboring microseconds may show the same value. The state is exact to the microsecond.
