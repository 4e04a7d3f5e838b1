# Reviews

## 2027-01-08, after fine mode
**No bug found.**

I tried the package from a separate program:
- The README's example and the ticket's eight cases.
- Some 25,000 random sessions, on linear, wrapping, logarithmic and pointed parameters, with notches and switches of fine mode. Pots, dials, clicks, fractions, rings and glides by points were compared with a new model. Bouncing signals, a wheel and `turn` gave the same values. Noisy pots never moved a value on a repeated reading or against the hand.
- Extreme times and angles, bad declarations, and names that aren't ASCII.
- Size: a million clicks at once take 0.1 s, and a panel of 10,000 tapered parameters and knobs is built and played in 0.6 s. The slowest was 1 ms a reading, with 10,000 notches on a taper.

### For the owner to decide
These all look deliberate, but could hurt a user. The parameter is 0 to 1000 and the pot 0 to 127 with a `jitter` of 2, unless it says otherwise.
1. **Noise can undo a preset on a jump pot.** On 0 to 100: read 120, switch to a bank with the same parameter, nudge to 122, and set the value to 0. Readings of 121 and 123 then take it to 97, so a muted volume comes back with nobody touching the pot. NOTES.md lists this as a known limit.
2. **Noise can move a value in three more ways** that NOTES.md lists. After a turn to 60, readings of 61 and 62 take 472 to 488. After a turn to 60, a nudge to 58 and a new bank with the same parameter, 56 takes 472 to 441. At start-up, readings of 125 and 127 take 995 to 1000.
3. **A pot that rests beside an end can't take its value there.** On a pot of 0 to 1023 with a `jitter` of 4, turn down to 4 and switch to a bank with the same parameter. Pulling it to 0 leaves the value at 4, until it's backed off and pulled down again. NOTES.md lists this too.
4. **An encoder's click can start in one bank and land in the next.** Feed 01, 00 and 10, switch banks, and feed 11: the new bank's parameter moves a step. That keeps "never loses a click", but NOTES.md says that a new bank "forgets a turn of less than a click", which is true only of a wheel. I'd change that sentence, and not the code.
5. **A dial can feel dead in fine mode.** On 0 to 10, the first step takes 135 degrees, and a release forgets a shorter drag. With a notch at 1000, turning back from past that end does nothing for 104 degrees (10 without fine mode), though NOTES.md says that it "has an effect at once".
6. **A half-cycle encoder can lose its first click** if its pins aren't read at start-up: resting at 00, signals of 10 and 11 change nothing. The README warns of this.

The open question in NOTES.md, that a fine click is never less than one step, still stands. SPEC.md's "one slow click is exactly one step" supports the choice.

## 2027-01-08, a second look
**One bug found.**

### Bug: a pickup pot can be turned right through its value and not pick it up
**Input.** Take a pickup pot of 0 to 1023 with a `jitter` of 4. Two banks each give it a parameter of 0 to 1023. The first is at 0, and the second at 502.
1. Read 500, and then 504, which is noise.
2. Switch to the second bank.
3. Read 500 and 496. The hint is `:turn_clockwise`.
4. Do as it says, and read every position from 497 to 1023.

**The right answer** is that the pot picks the value up within a few positions of 502, and takes it to 1023. NOTES.md says "When a pot crosses the value in pickup mode, the value goes to where the pot now points". Both the readings and the marker cross it after the new bank. This isn't jitter about where the pot was left, since 496 is twice the `jitter` from 504.

**What it did.** No reading returned a change, and the value stayed at 502. At 505 the hint flipped to `:turn_counterclockwise`, without ever being `:in_step`. The user has to turn back and cross the value again. A quick turn in step 4, of 510 and 1023, does give 1023.

It also happens:
- After a preset, and going down: read 500 and 496, set 498, and read 500 and then 504 down to 0. The value stays at 498.
- After one click of an encoder that shares the parameter: turn the value down from 600 to 500, read 504, click to 501, and read 500 and then 496 up to 1023. It stays at 501.
- Without backing off first. With a pot and parameters of 0 to 100 and a `jitter` of 2, read 60, 50 and 52, switch to a value of 51, and read 50 up to 100. It stays at 51.

A simulated noisy hand that obeyed the hint, starting within 20 positions of the value, got to the end without picking up in 5 of 4,000 tries with a `jitter` of 2, in 33 with 4, and in 108 with 8. It never did with a `jitter` of 0 or 1, or in glide or jump mode.

### What else I tried
The last review asked whether a pot moves a value when it shouldn't, so I asked whether it fails to when it should. These, also from a separate program, found nothing wrong:
- 90,000 readings on 1,500 logarithmic ranges up to 10¹², against logarithms in 28-digit decimals. The worst value or fraction strayed by 0.00004 of a place.
- 17,000 drags of 20 moves, with notches, tapers, wrapping and switches of fine mode. Retracing each restored every value on the way.
- A million tapered clicks and 5,000 notches inside a caller's own tests, copies of a panel, and saving and restoring a bank.

### For the owner to decide
These look deliberate, but could hurt a user. The parameter is 0 to 1000 and starts at 200, unless it says otherwise.
1. **Obeying a glide pot's hint can turn a volume full up.** In SPEC.md's own case, a MIDI pot at 0 and a value of 80 of 100, the value reaches 100 at position 51, and the hint says clockwise until 127. Pulling such a pot from 13 down to 0 only gets the value to 60.
2. **A straight swipe across a dial's center can still turn it.** One of 80 pixels that passes 2 from the center gives 845 if it's sampled every 1 or 5 pixels, since no one move is over `max_leap`. On the other side of the center it gives 0. The README could tell callers to leave out points near the center.
3. **A host that echoes values back late makes a pickup pot let go.** On 0 to 127, turn a MIDI pot from 10 to 60, and `set` each change one reading later. The value ends at 12. The README doesn't warn of this.
4. **Slow clicks that queue up count as the fastest** if the caller reads the clock as it handles them, as the README suggests. Four with the same time give 351 and not 204, on an encoder or a wheel. The README could ask for each event's own time.
5. **A notch swallows the rest of the clicks that arrive together,** even with a `notch_hold` of 0. With a notch at 210, after a first click, five more in 50 ms give 210 together and 410 singly. It's the same on a taper, where NOTES.md says that they're "taken one by one".
6. **A notch can put values out of a pot's reach.** A MIDI pot on 0 to 127 with a notch at 64 never gives 13, 40, 87 or 114.
