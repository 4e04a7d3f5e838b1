# Notes

## Rules that must always hold
Each of these holds on every taper, with fine mode on or off.
1. Switching banks never changes a value.
2. In pickup mode, a knob does nothing until it reaches or crosses the value.
3. One slow click is exactly one step.
4. Contact bounce never adds a click, and never loses one.
5. Circling past the end never wraps a bounded parameter to its other extreme.
6. A value is always one that I declared: within its range, and on a step.
7. A knob changes only the parameter that it's assigned in the current bank.
8. A pot that nobody touches leaves its value alone. A new bank puts it at rest, and so does a reading which finds that something else has changed its value. It then changes nothing, at any position, while its readings and its marker are all within `jitter` of one another. While it's out of step, its last reading before it was put at rest can stand in for its marker.
9. A later place never gives a lower value, and the two ends give exactly the low and the high value.
10. Switching fine mode on or off never changes a value, or makes one jump at the next move.
11. A click never goes further in fine mode than it would have without it.
12. A faster click is never smaller than a slower one. That's its size, before a notch stops or holds it.
13. A pickup pot that I turn through its value, as its hint asks, picks the value up, however slowly I turn. Once it reads short of the value with its hint pointing toward it, that's due by its first reading more than `jitter` beyond the last position that hasn't passed the value, unless the bank or the value changes first. For a value within `jitter` of an end, the end stands in for that deadline, if it's past the value, and more than `jitter` from both a reading that was short of the value and the marker when the hint first asked.

## Other rules
### Parameters and banks
- Several knobs may share a parameter. A pot is out of step whenever a preset or another knob has moved the value away from it.
- Pots and encoder signals are followed even in a bank that gives them no parameter.
- Selecting the current bank does nothing.
- The problem for a taper that's refused names its parameter.
- With more than 25 notches, the default `notch_width` shrinks to the range's steps divided by the number of notches.
- A ring always has at least one light on.

### Pots
- When a pot crosses the value in pickup mode, the value goes to where the pot now points, so a quick turn never leaves it behind.
- While a pickup under rule 13 is still to come, the hint keeps its way even if `knob_fraction` has just passed the value. It points back once the pot reads the end.
- A preset that's undone before a pot's next reading goes unnoticed. It neither puts the pot at rest nor cancels a pickup that's still to come.
- A repeated position changes nothing, even in jump mode. Noise doesn't move a pot's marker or hint either, unless it reads an end, or shows that the marker lags behind where the pot was left.
- A pot runs from `low` to `high` even for a parameter that wraps, and its hint never points across that seam.
- A gliding pot meets a linear value by passing where it was before the reading. On any other taper that isn't enough: it has to catch the moving value, or come to point at it.
- On such a taper, a glide stands still while its pot is inside a notch, and its part of a step is forgotten when the pot is put at rest.

### Clicks and drags
- What a click or a dial turns past a bounded end is forgotten, so turning back starts from that end.
- A click whose time is earlier than the last one's is slow.
- Clicks that arrive together share the time since the last. So they have the same size, and each moves the value on from where the one before left it. `turn` takes up to a million at once.
- A notch stops and holds only fast clicks. Those that arrive together all stop at the first notch in their way, on every taper, and even with a `notch_hold` of 0.
- Angles are rounded to a thousandth of a degree.

### Known limits
- Readings can't tell jitter from a hand, so rule 8 covers only a pot that's at rest. Noise can move a value in five cases:
  - After a turn, readings that go on the same way count, so noise can add up to `jitter` positions, which moves a gliding value up to twice as far. Otherwise a steady turn would lose its resolution.
  - After its first reading, a pot that's within `jitter` of an end takes a value that lies between them to that end. Otherwise it couldn't get there, or into step, without backing off first. A pot at rest does have to back off.
  - If a pot that's already at rest is nudged by less than `jitter`, that isn't seen until noise adds to it. That may be after another preset, which a jump pot then undoes. Measuring afresh from each preset would hide a slow turn while a value is automated.
  - If a pot that's in step is nudged by less than `jitter`, noise can add to that even after a new bank, and take the value along by up to twice `jitter` positions. Otherwise noise alone could put the pot out of step.
  - If a pickup pot is turned through its value and let go within `jitter` of it, noise can finish the pickup. Otherwise rule 13 wouldn't hold.
- Encoders with a detent at every signal change aren't decoded, since one bounce there looks just like a click. Declared as `:half_cycle`, one gives a step for every two detents, or its clicks can be decoded elsewhere and passed to `turn`.
- A tapered place is rounded up by at most a ten-billionth of a step, or a few times that for each reading of a glide. So a place that's as little as that short of a tie goes up too.
- A logarithmic taper keeps a table of up to 16 KB.
