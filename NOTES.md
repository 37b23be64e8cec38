# Notes

## Open questions
None.

## Rules that must always hold
1. An animation moves exactly as it would alone. Its answer is the plain version's, bit for bit, wherever it is in a batch and whatever is beside it.
2. Every animation starts exactly at its beginning, and lands exactly on its end. A keyframed one waits exactly on its beginning, rests exactly on its end, and is exactly on one of its given values wherever legs meet, even with a pixel scale and a value that's between pixels.
3. A curve with a handle outside the animation's time span is refused, so time never doubles back. No curve is refused for overshooting.
4. An animation follows the curve that its designer drew, overshoot included. Snapping moves it by half a device pixel at most, apart from rounding, whose margin README.md gives, and changes neither its state nor when the next frame is needed.
5. Nothing is ever moved to infinity or to NaN. A keyframed value that overshoots the largest finite number stops at that number.
6. Only its curve takes a thing outside its leg, or turns it back. A thing that's told to stay stays, and snapping takes a thing past one of its leg's values only while its curve does. Unless a handle overshoots, progress stays from 0 to 1, a keyframed value stays between its leg's two values, and a snapped thing never steps back within a leg.
7. Snapped things that move together, a whole number of device pixels apart, stay that far apart, within a million device pixels of 0.
8. A keyframed animation never drifts. Its answer depends only on the animation and the clock. Shifting its start and the clock equally, or going to the same moment of another pass in the same direction, gives the same value, bit for bit.
9. A toolkit that sleeps until a frame says to wake misses no animation's start, and is never told to sleep while one is playing.
10. A failure names the first fault, whether that's a NaN, a handle or a part of a keyframed animation, and a batch that fails writes nothing. A keyframed animation is refused when it's made, and never by a frame, whatever the clock reads.
11. Twenty thousand animations over several hundred frames finish in seconds, even with eight legs and a pixel scale each. Every batch call uses the vector bisection, and no curve takes more steps than another. A frame's time doesn't grow in proportion to an animation's legs, or to the passes gone by.
12. `evaluate` and `play` never allocate, and stay on one thread.

## Other rules
- With no pixel scale, a given value of -0 keeps its sign while an animation waits or rests on it, and where legs meet, though the formula for placing something would make it 0.
- An overshoot is worked out by that formula in F32. If the distance from the leg's first value overflows, the value stops at the largest finite number, even where exact arithmetic would fall up to 10^36 short of it.
- A leg's elapsed fraction is rounded to an F32, so in a leg of over 16 seconds, neighboring microseconds may show the same value. The state is exact to the microsecond.
