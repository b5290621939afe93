# Reviews

## 2027-01-09, of 41bdf9e
I called the built library from Go, on simulated lines with no readings from a real modem.
- Branches of 2 to 500 m on eleven band plans, from ADSL to G.fast, and 6,900 lines with crosstalk. No crosstalk was taken for interference, and no estimate was 0.5% over the mended line.
- 9,500 flat bands of known place and height, 4,000 of them beside forbidden tones. All were found whole. Two estimates on G.fast were 3% and 7% low.
- 89,000 jagged lines with extreme numbers, pilots and skipped counts. No check failed, no pilot changed a finding, and each spare margin after repairs agreed with a fresh diagnosis.
- The ticket's line C, empty lines, 200 goroutines at once and 24,000 calls in a row, with no crash or leak. 65,536 tones are diagnosed in under 0.4 s, and 32 plans on 8,192 take 3 to 4 s.

### Bugs, worst first
Bugs 1 and 2 use G.fast: 2,048 tones 51,750 Hz apart, of which 0–42 are forbidden, 48,000 symbols a second, 1 to 12 bits, a gap of 6.75 dB and a margin of 6 dB. The limits are −76 dBm/Hz and 4 dBm, and the noise is −140 dBm/Hz.

**1. Deep, regular notches in exact readings aren't reported on G.fast, so the branch is missed.** At f MHz the loss is 6√f + 10·log10((9.49 + 4.2c) / (5.96 + 5.6c)) dB, where c = cos(πfL/50). That's the ticket's line C, with a branch of L meters.
- The right answer for L = 34 is 35 notches about 10 dB deep, a branch of 34 m and about 317 Mbit/s without it. The same loss on tones 8,625 Hz apart gives those notches and that branch. SPEC.md asks for regular notches to be detected, README.md says that branches of about 3 to 95 m show on G.fast, and NOTES.md only asks for more than 3 dB of depth if the measurement is rough.
- It reports no notch and no branch, and every estimate is the present 268,992,000 bit/s. A plan of 300,000,000 is *out of reach*. No length that I tried from 34 m up shows a notch. At 33 m it finds 34 notches and the branch, estimates 317,136,000, and offers that plan *without the branch*.
- It also happens with linecheck's model, on 200 m of cable. A branch of 45 m is found, though only 6 of its notches are. Forbid the tones from 580 (30 MHz) up, and there's no notch and no branch, although 12 notches of 4 to 11 dB lie in the tones that are left. With those tones usable, a branch of 58 m gets three notches and isn't suggested, though it costs 104 of 728 Mbit/s.

**2. A sound G.fast line gets a false branch up to eight times as often as NOTES.md allows.** Take linecheck's model with 100 m of cable and no branch. Add normal errors to the loss on tones 40–599, the same for each group of four tones.
- The right answer is no branch. NOTES.md allows one on "up to 3 in 100" for errors of 1 to 2 dB in part of the loss.
- Of 1,000 lines, it suggests a branch on 108 if the errors' standard deviation is 1 dB, 158 at 1.5 dB and 243 at 2 dB. At 2 dB it's 184 with groups of eight, and 88 with no groups. Next to no speed is promised, but the customer is sent to look for a wiring fault.

**3. A pilot whose limit is exactly the total limit can be refused.** Give one tone, a pilot with a limit of 1.5 dBm/Hz, a tone spacing of 1,000 Hz and a total limit of 31.5 dBm.
- The right answer is a loading with the pilot at its limit, since both limits are the same power and NOTES.md says that pilots "may take all of it".
- It's refused with "the pilots together must be within the total power limit". So were 15 of 2,115 such ties. Those that I looked at were all over a watt, so this is unlikely to reach a customer.

### Known gaps that could hurt a user, for the owner to decide
These use linecheck's model, on VDSL2's downstream bands unless they say otherwise.
- **The estimate without a long branch is far below README.md's "a third to a half" of the true gain.** On 600 m of cable it's 25% for a branch of 100 m, and 8% for one of 200 m. So a plan of 90 Mbit/s is *out of reach*, though the mended line carries 98. On G.fast it's 6% at 45 m, and 1% at 80 m.
- **Some branches are missed, and the answer looks like that for a line with none.** Besides those that README.md lists, 48 of 300 lines with two branches showed neither. Forbidding five amateur radio bands also hides branches of 20 to 36 m.
- **A branch's length can be far off on G.fast.** With one reading for each eight tones, branches of 95 to 97 m are given as 52 m.
- **Wide interference, or interference at an end, isn't reported.** On 2.5 km of ADSL2+, 30 dB more noise on 129 tones costs 24% of the rate. On 4 km, 30 dB on the lowest 40 usable tones costs 17%. Neither gives a finding or a gain.
- **Faults are found by chance, with no warning.** Eight unrelated notches gave a branch on 17 of 300 lines. Errors of 2 dB in the noise, in groups of eight, gave false interference on 42 of 300.
- **If the profile skips counts, a plan's loading may not take the least power.** Give README.md's three tones losses of 30 and 34 dB, and allow 2 to 15 bits. A plan of 12,000 gets bits 0, 2, 2 on 85,583,658 femtowatts, where 0, 3, 0 takes 56,862,659. README.md promised the least power, and now says when.
- **A pilot that's still forbidden is switched off, with no error.** The backend forbids its pilots today, so this is an easy slip. It's an open question in NOTES.md.
