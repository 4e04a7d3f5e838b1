# Notes

## Open questions
- **When is a small move jitter, and when is it a hand?** The readings can't say, so rule 8 covers only a pot that's at rest. Four cases fall outside it, and each could be closed at a price:
  - After a turn, readings that go on the same way count, so noise can add up to `jitter` positions, which moves a gliding value up to twice as far. Otherwise a steady turn would lose its resolution.
  - After its first reading, a pot that's within `jitter` of an end takes a value that lies between them to that end. Otherwise it couldn't get there, or into step, without backing off first. A pot at rest does have to back off.
  - If a pot that's already at rest is nudged by less than `jitter`, that isn't seen until noise adds to it. That may be after another preset, which a jump pot then undoes. Measuring afresh from each preset would hide a slow turn while a value is automated.
  - If a pot that's in step is nudged by less than `jitter`, noise can add to that even after a new bank, and take the value along by up to twice `jitter` positions. Otherwise noise alone could put the pot out of step.
- **Should a slow click stick at a notch?** The spec says that one slow click is exactly one step, so it doesn't. A notch stops and holds only fast clicks.
- **What does a click do at the end of a bounded parameter?** Nothing. Of "exactly one step" and "never wraps", the second wins.
- **Where does the value go when a knob crosses it in pickup mode?** To where the knob now points, so it's never left behind by a quick turn.
- **Should a fast circular drag accelerate?** The caller chooses: a wheel does, and a dial follows the finger.
- **Should encoders with a detent at every signal change be decoded?** They aren't, since one bounce there looks just like a click. Declared as `:half_cycle`, one gives a step for every two detents, or its clicks can be decoded elsewhere and passed to `turn`.

## Rules that must always hold
1. Switching banks never changes a value.
2. In pickup mode, a knob does nothing until it reaches or crosses the value.
3. One slow click is exactly one step.
4. Contact bounce never adds a click, and never loses one.
5. Circling past the end never wraps a bounded parameter to its other extreme.
6. A value is always one that I declared: within its range, and on a step.
7. A knob changes only the parameter that it's assigned in the current bank.
8. A pot that nobody touches leaves its value alone. A new bank puts it at rest, and so does a reading which finds that something else has changed its value. It then changes nothing, at any position, while its readings and its marker are all within `jitter` of one another. While it's out of step, its last reading before it was put at rest can stand in for its marker.

## Other rules
- Several knobs may share a parameter. A pot is out of step whenever a preset or another knob has moved the value away from it.
- Pots and encoder signals are followed even in a bank that gives them no parameter.
- A new bank ends every drag and makes the next click slow, and a release does so for its own knob. Either forgets a turn of less than a click or a step. Selecting the current bank does nothing.
- A preset that's undone before a pot's next reading doesn't put it at rest.
- A click whose time is earlier than the last one's is slow.
- Clicks that arrive together share the time since the last. `turn` takes up to a million at once.
- A repeated position changes nothing, even in jump mode. Jitter doesn't move a pot's marker or hint either, unless it reads an end, or shows that the marker lags behind where the pot was left.
- A pot runs from `low` to `high` even for a parameter that wraps, and its hint never points across that seam.
- What a dial is turned past a bounded end is forgotten, so turning back has an effect at once.
- Angles are rounded to a thousandth of a degree.
- A notch that's listed twice counts once.
- With more than 25 notches, the default `notch_width` shrinks so that together they take at most half of the travel.
- A ring always has at least one light on.
