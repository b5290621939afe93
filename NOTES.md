# Notes

## Open questions
SPEC.md is a brief, so these were decided without its owner.
- **Should the rate allow for framing and error correction?** It doesn't. It's the sum of the bits times the symbols per second, so a speed test will show less.
- **Do evenly spaced notches count wherever they begin?** No. A spare branch has an open end, which puts its notches at 1/2, 3/2, 5/2… of their spacing, and only that pattern suggests a fault.
- **How many notches are "several"?** Three. A branch that leaves fewer on the usable tones is missed.

## Rules that must always hold
1. Every tone carries no bits, or a whole number of them that the profile allows.
2. The reported rate is exactly the sum of the bits times the symbols per second.
3. A forbidden tone carries no bits and no power.
4. No tone gets more power than its own limit, and all together get no more than the total limit.
5. Bits go where they cost the least power, so a line isn't called slower than it is.
6. A wiring fault is suggested only when at least three notches agree on its spacing.
7. Nobody is promised more speed unless something was found to remove, and removing it never makes the estimate slower.
