# Reviews

## 2027-01-08, after fine mode
**No bug found.**

I tried the package from a separate program:
- The README's example and the ticket's eight cases.
- Some 25,000 random sessions, on linear, wrapping, logarithmic and pointed parameters, with notches and switches of fine mode. Pots, dials, clicks, fractions, rings and glides by points were compared with a new model. Bouncing signals, a wheel and `turn` gave the same values. Noisy pots never moved a value on a repeated reading or against the hand.
- Extreme times and angles, bad declarations, and names that aren't ASCII.
- Size: a million clicks at once take 0.1 s, and a panel of 10,000 tapered parameters and knobs is built and played in 0.6 s. The slowest was 1 ms a reading, with 10,000 notches on a taper.

### For the owner to decide
These all look deliberate, but could hurt a user. The parameter is 0 to 1000 and the pot 0 to 127 with a `jitter` of 2, unless it says otherwise.
1. **Noise can undo a preset on a jump pot.** On 0 to 100: read 120, switch to a bank with the same parameter, nudge to 122, and set the value to 0. Readings of 121 and 123 then take it to 97, so a muted volume comes back with nobody touching the pot. NOTES.md lists this as a known limit.
2. **Noise can move a value in three more ways** that NOTES.md lists. After a turn to 60, readings of 61 and 62 take 472 to 488. After a turn to 60, a nudge to 58 and a new bank with the same parameter, 56 takes 472 to 441. At start-up, readings of 125 and 127 take 995 to 1000.
3. **A pot that rests beside an end can't take its value there.** On a pot of 0 to 1023 with a `jitter` of 4, turn down to 4 and switch to a bank with the same parameter. Pulling it to 0 leaves the value at 4, until it's backed off and pulled down again. NOTES.md lists this too.
4. **An encoder's click can start in one bank and land in the next.** Feed 01, 00 and 10, switch banks, and feed 11: the new bank's parameter moves a step. That keeps "never loses a click", but NOTES.md says that a new bank "forgets a turn of less than a click", which is true only of a wheel. I'd change that sentence, and not the code.
5. **A dial can feel dead in fine mode.** On 0 to 10, the first step takes 135 degrees, and a release forgets a shorter drag. With a notch at 1000, turning back from past that end does nothing for 104 degrees (10 without fine mode), though NOTES.md says that it "has an effect at once".
6. **A half-cycle encoder can lose its first click** if its pins aren't read at start-up: resting at 00, signals of 10 and 11 change nothing. The README warns of this.

The open question in NOTES.md, that a fine click is never less than one step, still stands. SPEC.md's "one slow click is exactly one step" supports the choice.
