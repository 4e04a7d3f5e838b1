# Notes

## Open questions
- Rule 13's deadline never comes for a value that's within `jitter` of an end. I let the end stand in for it, if the end is more than `jitter` from both a reading that was short of the value and the marker when the hint first asked. Noise alone can't do that, but it can finish such a turn after the hand has let go. The other choice is that a slow turn to the end can leave that value behind.

## Rules that must always hold
Each of these holds on every taper, with fine mode on or off.
1. Switching banks never changes a value.
2. In pickup mode, a knob does nothing until it reaches or crosses the value.
3. One slow click is exactly one step.
4. Contact bounce never adds a click, and never loses one.
5. Circling past the end never wraps a bounded parameter to its other extreme.
6. A value is always one that I declared: within its range, and on a step.
7. A knob changes only the parameter that it's assigned in the current bank.
8. A pot that nobody touches leaves its value alone. A new bank puts it at rest, and so does a reading which finds that something else has changed its value. It then changes nothing, at any position, while its readings and its marker are all within `jitter` of one another. While it's out of step, its last reading before it was put at rest can stand in for its marker.
9. A later place never gives a lower value, and the two ends give exactly the low and the high value.
10. Switching fine mode on or off never changes a value, or makes one jump at the next move.
11. A click never goes further in fine mode than it would have without it.
12. A faster click is never smaller than a slower one. That's its size, before a notch stops or holds it.
13. A pickup pot that I turn through its value, as its hint asks, picks the value up, however slowly I turn. Once it reads short of the value with its hint pointing toward it, that's due by its first reading more than `jitter` beyond the last position that hasn't passed the value, unless the bank or the value changes first.

## Other rules
- A slow click doesn't stick at a notch. A notch stops and holds only fast clicks.
- A click past the end of a bounded parameter does nothing.
- When a pot crosses the value in pickup mode, the value goes to where the pot now points, so a quick turn never leaves it behind.
- A fast circular drag accelerates on a wheel. A dial follows the finger.
- Several knobs may share a parameter. A pot is out of step whenever a preset or another knob has moved the value away from it.
- Pots and encoder signals are followed even in a bank that gives them no parameter.
- A new bank ends every drag and makes the next click slow, and a release does so for its own knob. Either forgets a wheel's part of a click, and a dial's part of a step. An encoder's click that's under way counts in the new bank. Selecting the current bank does nothing.
- A preset that's undone before a pot's next reading doesn't put it at rest.
- A click whose time is earlier than the last one's is slow.
- Clicks that arrive together share the time since the last. `turn` takes up to a million at once.
- A repeated position changes nothing, even in jump mode. Jitter doesn't move a pot's marker or hint either, unless it reads an end, or shows that the marker lags behind where the pot was left.
- While a pickup under rule 13 is still to come, the hint doesn't point back, even if `knob_fraction` has just passed the value. It does once the pot reads the end.
- A pot runs from `low` to `high` even for a parameter that wraps, and its hint never points across that seam.
- What a dial is turned past a bounded end is forgotten, so turning back starts from that end.
- Angles are rounded to a thousandth of a degree.
- A notch that's listed twice counts once.
- With more than 25 notches, the default `notch_width` shrinks so that together they take at most half of the travel.
- A ring always has at least one light on.

### Tapers
A taper says what value lies at each place from 0 to 1. It's linear (the default), logarithmic or by points. These rules are for the last two.
- A logarithmic taper is within 0.0001 of a place of low × (high ÷ low)^place. Its low end has to be above zero.
- Straight lines join the low end, the points and the high end. There has to be a point. Places are 1 to 999 thousandths, values are on a step and strictly inside the range, and both strictly rise in the order given.
- A declaration that breaks those rules, or tapers a parameter that wraps, is refused with a problem that names the parameter.
- A place gives the nearest step, and a tie goes up. A pot points at the value for its place.
- A notch takes the same share of a pot's or a dial's travel as without a taper, at its value's place.
- A glide moves the value's place at half or twice the speed of the pot's place, which stands still inside a notch. They meet when the pot catches the moving value, or comes to point at it. Passing where the value was before the reading isn't enough, though it is on a linear parameter.
- A glide's small moves add up, until the pot is put at rest.
- A dial moves the place evenly, and small moves add up. Starting a drag changes nothing, and dragging out and back in one mode, short of an end, restores the value.
- A click of one step is still one step, even if it's fast. A click of n steps moves n ÷ the range's steps from the value's place, and at least one step. Clicks that arrive together are taken one by one.
- Fractions and rings go by the places of the values, without notch widths.

### Fine mode
It covers the whole panel, starts off, and stays as it is through a new bank or a release. It doesn't affect pots.
- A dial moves a tenth as far along its travel, notch widths included, and small moves add up. `max_leap` goes by the finger's real angle.
- A click has a tenth of its size, to the nearest step, and is at least one step. A tie gives the larger size, in either direction. Clicks that arrive together each have that size.
- On a taper, it moves the value as any click of that size does. So one that has shrunk to one step moves exactly one.
- A fast click that has shrunk to one step is still fast, so a notch stops and holds it. A wheel clicks at the same angles.
- Switching in the middle of a drag or a turn keeps a dial's place within a step, a wheel's part of a click, the speed, and a notch's hold.

### Known limits
- Readings can't tell jitter from a hand, so rule 8 covers only a pot that's at rest. Noise can move a value in five cases:
  - After a turn, readings that go on the same way count, so noise can add up to `jitter` positions, which moves a gliding value up to twice as far. Otherwise a steady turn would lose its resolution.
  - After its first reading, a pot that's within `jitter` of an end takes a value that lies between them to that end. Otherwise it couldn't get there, or into step, without backing off first. A pot at rest does have to back off.
  - If a pot that's already at rest is nudged by less than `jitter`, that isn't seen until noise adds to it. That may be after another preset, which a jump pot then undoes. Measuring afresh from each preset would hide a slow turn while a value is automated.
  - If a pot that's in step is nudged by less than `jitter`, noise can add to that even after a new bank, and take the value along by up to twice `jitter` positions. Otherwise noise alone could put the pot out of step.
  - If a pickup pot is turned through its value and let go within `jitter` of it, noise can finish the pickup. Otherwise rule 13 wouldn't hold.
- Encoders with a detent at every signal change aren't decoded, since one bounce there looks just like a click. Declared as `:half_cycle`, one gives a step for every two detents, or its clicks can be decoded elsewhere and passed to `turn`.
- A tapered place is rounded up by at most a ten-billionth of a step, or a few times that for each reading of a glide. So a place that's as little as that short of a tie goes up too.
- A logarithmic taper keeps a table of up to 16 KB.
