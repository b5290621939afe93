# Notes

## Rules that must always hold
1. Every tone carries no bits, or a whole number of them that the profile allows.
2. The reported rate is exactly the sum of the bits times the symbols per second.
3. A forbidden tone carries no bits and no power.
4. No tone gets more power than its own limit, and all together, with the pilots, get no more than the total limit.
5. Bits go where they cost the least power, so a line isn't called slower than it is.
6. A wiring fault is suggested only when at least three notches agree on its spacing.
7. Nobody is promised more speed unless something was found to remove, and removing it never makes the estimate slower. An estimate keeps the same limits as the line.
8. No speed is promised for a notch that the noise has too.
9. A band of interference with quiet tones on both sides is reported whole, wherever it lies.
10. No call ends the Go process. Go never copies a C struct that holds a pointer, since parts of a result may be unset.
11. A plan is called possible now just when the present rate reaches it, and it then comes with a loading that carries it within every limit.
12. A spare margin is never overstated, and never contradicts the verdict.
13. No plan is offered after a repair unless that repair's estimate reaches it.
14. A pilot carries no data, in any loading or estimate.
15. Marking a pilot never changes the notches, the branch or the interference that's found.
16. A line with no pilot gets the loading and the present rate that it got before tones could be pilots.
17. With exact readings, deep and regular notches are reported, on G.fast's tones as on the others.
18. A radio station never goes unreported for being stronger, unless it's broad or has over 16 of its own tones forbidden. Those two are background once they're wider than 128 tones. A station is broad if its peak falls by less than 20 dB within eight usable tones.
19. A loss that the modem couldn't measure has no say in the notches or the branch.

## Other rules that a user would notice
- The rate makes no allowance for framing or error correction, so a speed test will show less.
- A tone with b bits needs (2^b − 1) times the power of its first bit. That bit has to arrive above the noise by the gap plus the margin.
- Needs round up to a femtowatt and limits round down, so a bit that would meet a limit exactly in decibels isn't loaded.
- Among bits that cost the same, the lower tone gets its bit first.
- A pilot is sent at its tone's own limit, rounded down, whatever its loss, its noise and the margin. That shows in every loading, however slow the plan, and the other tones share what's left of the total limit.
- A pilot's readings are checked like any other tone's, and count in finding faults. It stays a pilot after any repair and at any margin.
- A tone that's both forbidden and a pilot is just forbidden, so it isn't sent.
- Pilots that are over the total limit by themselves are refused, after a bad profile or tone, and before bad plans. They may take all of it.
- A notch is at least 3 dB deep, and deeper if the measurement is rough, either over most of the line or over the 128 tones around it, or 96 on tones over 10 kHz apart. Notches that repeat regularly don't count as roughness. A spike of up to three tones is a bad reading, even at an end or beside forbidden tones, if the line has ten usable tones or more. A notch that's more than a quarter in forbidden tones isn't reported.
- A tone whose loss is 96 dB or more gains nothing in the estimate without the branch.
- Only the pattern of an open-ended branch suggests a fault. Its notches are at 1/2, 3/2, 5/2… of their spacing.
- Each stray notch below the last one that agrees, and each one that's missing from usable tones, takes one more agreeing notch to make up for it. But a spacing is given up if, at a place with no notch, those outnumber the ones that agree by three.
- A notch that's narrower than a thirtieth of the spacing doesn't agree, and no spacing under 150 kHz is tried.
- Three agreeing notches are enough, though they can agree by chance. Lines with three unrelated notches get a branch about 1 time in 75, and lines with eight about 1 in 20.
- At most one branch is suggested. Two branches on one line can hide each other.
- Only the notches that agree are filled in for the estimate, and only as far as the noise doesn't have the same notch, whatever its smooth trend. The branch is suggested even if that leaves no gain.
- Interference peaks at least 10 dB above the background, and is at most 128 tones wide. Anything wider is background unless it's a station, and so is noise that only slopes or steps up toward an end. With eight usable tones of background on each side, it's reported whole and wholly removed for the estimate.
- Interference with sloping sides is reported as far as it's 3 dB above the background, and that part may be 128 tones wide. Its fainter tails aren't reported, but they're removed for the estimate, as far as the readings' errors let them be seen.
- A station is a peak that falls by 20 dB within eight usable tones on both sides. It's reported however far its skirts spread, on the loudest 128 tones at most. Each edge may be anywhere that it's 2 to 4 dB above the true background.
- So that a station doesn't vanish as it grows, some peaks that fall less count too. The eight tones are counted from a second peak among them, and grow by up to 16 forbidden tones at the peak. A peak between two tones may fall 3 dB less. One needs only 10 dB if it then levels off, or has an end or a forbidden tone within eight tones.
- A station's tails are removed for the estimate up to 128 tones from its peak, by at most 3 dB. One that's wider than its finding is measured from its own skirts, so its height and its gain are understated.
- No limit is set on how far over the estimate without interference may be. On ADSL it can be 2% over with rough readings of a wide band, and 4% over where the background isn't crosstalk over steady noise. On G.fast it can be 4% over with rough readings of many bands.
- Forbidden tones within interference split it into separate findings only if it spans more than 128 tones.
- A hump in the noise between two notches that it shares with the signal isn't interference.
- A notch or interference is listed even on tones that are too weak to carry bits. The rates say whether it costs anything.
- Rough readings get an answer, with no warning. Errors of 2 dB in the noise, shared by groups of eight tones, show false interference on about one sound line in nine. On G.fast, errors of 1 to 2 dB in part of the loss show a false branch on up to 3 in 100.
- Up to 32 plans are answered in the order given, each a rate from 1 to 10^12 bit/s. A bad line or profile is refused first, then too many plans, and then the first bad rate. Its position counts from 0, as a tone's does.
- A plan's verdict is the first that's true of now, either repair, one repair, both repairs and out of reach. A rate reaches a plan if it's at least the plan's rate.
- A spare margin is a whole number of tenths of a dB. Loaded afresh with that added to the profile's margin, the line reaches the plan, and with a tenth more it doesn't, or the margin is over 500 dB. If counts are skipped, several figures may fit, and any one is given.
- A margin is tried only if `margin + tenths / 10`, in floats, is from -500 to 500 dB. A plan that's missed now, and at the lowest of those, has no figure. One that's reached now has a figure even if the lowest margin would miss it, and so does one that's reached after repairs.
- The spare margin after repairs is the same for the estimate without both, as a diagnosis at that margin would give it. It's never below the first figure, and equals it if nothing was found.
- A plan's loading is the full loading less its dearest bits, so it never takes more power. Among bits that cost the same, the higher tone gives its bit up first. If counts are skipped, it may keep extra bits, but no tone could be lowered with the plan still reached.
