# Notes

## Open questions
- **Should a slow click stick at a notch?** The spec says that one slow click is exactly one step, so it doesn't. A notch stops and holds only fast clicks.
- **What does a click do at the end of a bounded parameter?** Nothing. Of "exactly one step" and "never wraps", the second wins.
- **Where does the value go when a knob crosses it in pickup mode?** To where the knob now points, so it's never left behind by a quick turn.

## Rules that must always hold
1. Switching banks never changes a value.
2. In pickup mode, a knob does nothing until it reaches or crosses the value.
3. One slow click is exactly one step.
4. Contact bounce never adds a click, and never loses one.
5. Circling past the end never wraps a bounded parameter to its other extreme.
6. A value is always one that I declared: within its range, and on a step.
7. A knob changes only the parameter that it's assigned in the current bank.
