# Notes

## Rules that must always hold
1. Every tone carries no bits, or a whole number of them that the profile allows.
2. The reported rate is exactly the sum of the bits times the symbols per second.
3. In any loading or estimate, a forbidden tone carries no bits and no power, and a pilot carries no bits.
4. No tone gets more power than its own limit, and all together, with the pilots, get no more than the total limit.
5. Bits go where they cost the least power, so a line isn't called slower than it is.
6. A wiring fault is suggested only when at least three notches agree on its spacing.
7. Nobody is promised more speed unless something was found to remove, and removing it never makes the estimate slower. An estimate keeps the same limits as the line.
8. No speed is promised for a notch that the noise has too.
9. A band of interference with eight usable tones of background on each side is reported whole, and wholly removed for the estimate, wherever it lies.
10. No call ends the Go process. Go never copies a C struct that holds a pointer, since parts of a result may be unset.
11. A plan is called possible now just when the present rate reaches it, and it then comes with a loading that carries it within every limit. It's only offered after a repair whose estimate reaches it.
12. A spare margin is never overstated, and never contradicts the verdict.
13. Marking a pilot never changes the notches, the branch or the interference that's found.
14. A loss that the modem couldn't measure has no say in the notches or the branch.
15. With exact readings, deep and regular notches are reported, on tones of any width.
16. A radio station never goes unreported for being stronger, unless it's broad or has over 16 of its own tones forbidden. Those two are background once they're wider than 128 tones. A station is broad if its peak falls by less than 20 dB within eight usable tones.

## Other rules that a user would notice
These are the ones that neither SPEC.md nor README.md gives.

**Loading and plans**
- A tone with b bits needs (2^b − 1) times the power of its first bit. That bit has to arrive above the noise by the gap plus the margin.
- Needs round up to a femtowatt and limits round down, so a bit that would meet a limit exactly in decibels isn't loaded.
- Input is refused for a bad profile first, then a bad tone, pilots over the total limit, too many plans and a bad rate.
- A plan's loading is the full loading less its dearest bits. Among bits that cost the same, the higher tone gives its bit up first.
- A margin is tried only if `margin + tenths / 10`, in floats, is in range. A plan that's reached now, or after repairs, has that spare margin even if the lowest margin would miss it.

**Notches and the branch**
- A notch is at least 3 dB deep. It has to be deeper if the readings are rough, either over most of the line or over the 128 tones around it, or 96 on tones over 10 kHz apart. Notches that repeat regularly don't count as roughness.
- A spike of up to three tones is a bad reading, even at an end or beside forbidden tones, if the line has ten usable tones or more.
- A notch that's more than a quarter in forbidden tones isn't reported.
- Only the pattern of an open-ended branch suggests a fault. A notch that's narrower than a thirtieth of the spacing doesn't agree, and no spacing under 150 kHz is tried.
- Each stray notch below the last one that agrees, and each one that's missing from usable tones, takes one more agreeing notch to make up for it. But a spacing is given up if, at a place with no notch, those outnumber the ones that agree by three.
- A tone whose loss is 96 dB or more gains nothing in the estimate without the branch.
- A notch or interference is listed even on tones that are too weak to carry bits. The rates say whether it costs anything.

**Interference**
- A band with sloping sides is reported as far as it's 3 dB above the background, and that part may be 128 tones wide. Its fainter tails aren't reported, but they're removed for the estimate, as far as the readings' errors let them be seen.
- Forbidden tones within a band split it into separate findings only if it spans more than 128 tones.
- A hump in the noise between two notches that it shares with the signal isn't interference.
- So that a station doesn't vanish as it grows, five kinds of peak count as one without falling by 20 dB within eight usable tones:
  - If up to 16 of its own tones are forbidden, it has that many more tones to fall in.
  - If there's a second peak among the eight tones, they're counted from that.
  - One that's between two tones may fall up to 3 dB less.
  - A weak one needs only 10 dB, if it then levels off.
  - A partly hidden one, with an end or a forbidden tone within eight tones, also needs only 10 dB.
- A station's tails are removed for the estimate up to 128 tones from its peak, by at most 3 dB. One that's wider than its finding is measured from its own skirts.
