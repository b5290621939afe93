# Reviews
Each review is of the commit that it names. Bugs 1 and 2 of the first have since been mended, and so have bugs 1 and 3 of the second, and its gap on a loss that stops at 96 dB.

## 2027-01-09, of 41bdf9e
I called the built library from Go, on simulated lines with no readings from a real modem.
- Branches of 2 to 500 m on eleven band plans, from ADSL to G.fast, and 6,900 lines with crosstalk. No crosstalk was taken for interference, and no estimate was 0.5% over the mended line.
- 9,500 flat bands of known place and height, 4,000 of them beside forbidden tones. All were found whole. Two estimates on G.fast were 3% and 7% low.
- 89,000 jagged lines with extreme numbers, pilots and skipped counts. No check failed, no pilot changed a finding, and each spare margin after repairs agreed with a fresh diagnosis.
- The ticket's line C, empty lines, 200 goroutines at once and 24,000 calls in a row, with no crash or leak. 65,536 tones are diagnosed in under 0.4 s, and 32 plans on 8,192 take 3 to 4 s.

### Bugs, worst first
Bugs 1 and 2 use G.fast: 2,048 tones 51,750 Hz apart, of which 0–42 are forbidden, 48,000 symbols a second, 1 to 12 bits, a gap of 6.75 dB and a margin of 6 dB. The limits are −76 dBm/Hz and 4 dBm, and the noise is −140 dBm/Hz.

**1. Deep, regular notches in exact readings aren't reported on G.fast, so the branch is missed.** At f MHz the loss is 6√f + 10·log10((9.49 + 4.2c) / (5.96 + 5.6c)) dB, where c = cos(πfL/50). That's the ticket's line C, with a branch of L meters.
- The right answer for L = 34 is 35 notches about 10 dB deep, a branch of 34 m and about 317 Mbit/s without it. The same loss on tones 8,625 Hz apart gives those notches and that branch. SPEC.md asks for regular notches to be detected, README.md says that branches of about 3 to 95 m show on G.fast, and NOTES.md only asks for more than 3 dB of depth if the measurement is rough.
- It reports no notch and no branch, and every estimate is the present 268,992,000 bit/s. A plan of 300,000,000 is *out of reach*. No length that I tried from 34 m up shows a notch. At 33 m it finds 34 notches and the branch, estimates 317,136,000, and offers that plan *without the branch*.
- It also happens with linecheck's model, on 200 m of cable. A branch of 45 m is found, though only 6 of its notches are. Forbid the tones from 580 (30 MHz) up, and there's no notch and no branch, although 12 notches of 4 to 11 dB lie in the tones that are left. With those tones usable, a branch of 58 m gets three notches and isn't suggested, though it costs 104 of 728 Mbit/s.

**2. A sound G.fast line gets a false branch up to eight times as often as NOTES.md allows.** Take linecheck's model with 100 m of cable and no branch. Add normal errors to the loss on tones 40–599, the same for each group of four tones.
- The right answer is no branch. NOTES.md allows one on "up to 3 in 100" for errors of 1 to 2 dB in part of the loss.
- Of 1,000 lines, it suggests a branch on 108 if the errors' standard deviation is 1 dB, 158 at 1.5 dB and 243 at 2 dB. At 2 dB it's 184 with groups of eight, and 88 with no groups. Next to no speed is promised, but the customer is sent to look for a wiring fault.

**3. A pilot whose limit is exactly the total limit can be refused.** Give one tone, a pilot with a limit of 1.5 dBm/Hz, a tone spacing of 1,000 Hz and a total limit of 31.5 dBm.
- The right answer is a loading with the pilot at its limit, since both limits are the same power and NOTES.md says that pilots "may take all of it".
- It's refused with "the pilots together must be within the total power limit". So were 15 of 2,115 such ties. Those that I looked at were all over a watt, so this is unlikely to reach a customer.

### Known gaps that could hurt a user, for the owner to decide
These use linecheck's model, on VDSL2's downstream bands unless they say otherwise.
- **The estimate without a long branch is far below README.md's "a third to a half" of the true gain.** On 600 m of cable it's 25% for a branch of 100 m, and 8% for one of 200 m. So a plan of 90 Mbit/s is *out of reach*, though the mended line carries 98. On G.fast it's 6% at 45 m, and 1% at 80 m.
- **Some branches are missed, and the answer looks like that for a line with none.** Besides those that README.md lists, 48 of 300 lines with two branches showed neither. Forbidding five amateur radio bands also hides branches of 20 to 36 m.
- **A branch's length can be far off on G.fast.** With one reading for each eight tones, branches of 95 to 97 m are given as 52 m.
- **Wide interference, or interference at an end, isn't reported.** On 2.5 km of ADSL2+, 30 dB more noise on 129 tones costs 24% of the rate. On 4 km, 30 dB on the lowest 40 usable tones costs 17%. Neither gives a finding or a gain.
- **Faults are found by chance, with no warning.** Eight unrelated notches gave a branch on 17 of 300 lines. Errors of 2 dB in the noise, in groups of eight, gave false interference on 42 of 300.
- **If the profile skips counts, a plan's loading may not take the least power.** Give README.md's three tones losses of 30 and 34 dB, and allow 2 to 15 bits. A plan of 12,000 gets bits 0, 2, 2 on 85,583,658 femtowatts, where 0, 3, 0 takes 56,862,659. README.md promised the least power, and now says when.
- **A pilot that's still forbidden is switched off, with no error.** The backend forbids its pilots today, so this is an easy slip. It's an open question in NOTES.md.

## 2027-01-09, of 7ecfd3b
I called the built library from Go, again on simulated lines, and looked where the review above didn't. I didn't try its bugs again.
- 6,000 lines with a branch, whose readings were rounded as a modem's are, on five band plans. None had false interference, or an estimate 1% over the mended line. On the downstream bands, only one lost its branch to the rounding or to small errors.
- Radio stations with skirts, combs of narrow bands, six other shapes of crosstalk, a branch with a second fault, and bad readings beside forbidden tones. These gave all that's listed below.
- 30,000 small lines with unsorted, repeated and skipped counts of bits. Each loading was less than its widest step short of the best, which I found by trying them all.
- 1,000 calls at once, 8,000 threads that end after a call, 100,000 refusals, and a Go panic that's recovered after a call. There was no crash or leak. On 8,192 tones of ties, cliffs or random readings, a diagnosis took at most 0.5 s, and 32 plans 3.3 s.

### Bugs, worst first
All use exact readings, and the loss of linecheck's model. The noise is −130 dBm/Hz and the rest is as in linecheck, with no radio, unless a bug says otherwise.

**1. A strong radio station is cut short, and a slightly stronger one isn't reported at all.** Take ADSL2+, with 512 tones of which 0–32 are forbidden, and limits of −40 dBm/Hz and 20.4 dBm. The cable is 2,500 m, with no branch. A station at 910 kHz leaks into the tones around it, and raises tone i's noise by 10·log10(1 + 10^(h/10) / (1 + 4(i − 211)²)) dB.
- The right answer is a band on tones 161–261 for h = 40, and on 148–274 for h = 42. Both estimates should be close to the quiet line's 15,668,000 bit/s. NOTES.md says that a band with sloping sides is reported as far as it's 3 dB above the background, up to 128 tones, and that its tails are removed. README.md's exceptions don't apply, since the background is flat and the readings are exact.
- For h = 40 it reports tones 177–245, and estimates 15,088,000, which leaves out over a third of the gain. For h = 42 it reports no interference, and every estimate is the present 13,724,000. So a plan of 15,000,000 is *out of reach*, though it's offered *without the interference* for the weaker station.
- It isn't the one place. With the station on each tone from 150 to 400, all 251 bands are cut short at each of 36, 38 and 40 dB. At 42 dB, 51 are missed and the rest are cut short. VDSL2 does the same, and with crosstalk it can miss a station of 36 dB.

**2. Two branches of about the same length are given as one, with most of the speed of removing both.** Take VDSL2 on 1,000 m of cable with a branch of 22 m. Add the loss of a second branch of 22 m, which is the model's loss with no cable.
- The right answer is an estimate of at most about 36,400,000 bit/s. With one branch removed the line carries 35,676,000, and README.md says that the estimate "can be 2% over" that.
- It suggests one branch of 22 m and estimates 42,092,000, which is 18% over. A plan of 40,000,000 is offered *without the branch* with 1.1 dB to spare, and is 2.0 dB short after that repair.
- With a second branch of 24 m it estimates 41,636,000, and removing either gives at most 36,736,000. Solving the whole line with the branches 5 or 100 m apart changes little. Two of 5 m on 200 m of G.fast are 20% over. The readings may not show that there are two, so it could be README.md's figure that has to change.

**3. Among many narrow bands, the humps of crosstalk are taken for interference, and speed is promised that no repair gives.** Take G.fast as in the review above, on 180 m of cable with a branch of 20 m. At f MHz, crosstalk of −135 + 20·log10(f) dBm/Hz, less the tone's loss, adds its power to the steady −140 dBm/Hz. Then raise the noise by 13 dB on 100 bands of eight tones: 51–58, 71–78 and so on, up to 2031–2038.
- The right answer is those 100 bands, and about 389,280,000 bit/s without them. Each has at least eight quiet tones on each side, and NOTES.md says that a hump between two notches that the noise shares isn't interference.
- It reports 81 bands, such as tones 59–138 at 22 dB, and estimates 435,168,000. A plan of 430,000,000 is offered *without the interference*, though the line carries only 397,200,000 with the branch removed too.
- It's rare. Of 1,900 drawn combs on G.fast with crosstalk, 9 got the wrong number of bands. None did on VDSL2 or ADSL2+.

### Known gaps that could hurt a user, for the owner to decide
- **A loss that stops at the top of the modem's range hides a branch.** Take VDSL2 on 2,200 m with a branch of 130 m, and give any loss over 96 dB as 96. That only changes tones from 1206 up, which carry no bits. Five notches of 4 to 11 dB lie below them, but only two are reported. The branch and its gain of 17% are lost, and a plan of 8,500,000 is *out of reach*. That cable loses 24 of the 35 lengths of branch that it otherwise shows, and a sound one of 3,400 m gets a notch of 21 dB. Forbidding those tones cures the first case, but README.md doesn't say that such readings count as not measured.
- **Another fault on top of a branch's notch is filled in with it.** Take bug 1's ADSL2+ on 3,000 m with a branch of 127 m, and add 23 / (1 + ((i − 231) / 19)²) dB to tone i's loss. The estimate is 9,988,000, and the line without its branch carries 9,380,000. One unrelated notch also hid the branch on 28 of 400 VDSL2 lines, and on 119 of 400 on ADSL2+.
- **One bad reading can hide a deep notch that's about a quarter forbidden.** Take that ADSL2+ on 1,500 m with a branch of 154 m, and forbid tones 55–62. With 10 dB more loss on tone 64, a notch of 10 dB goes unreported, and so does the branch. README.md only allows that for a notch that's barely deep enough.
