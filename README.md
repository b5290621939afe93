# copperline

This library tells a telecom's Go backend how fast a customer's copper broadband line can go, what's slowing it, and whether a repair would help. The backend gets the readings from the modem, and decides what to tell the customer.

A line's frequencies are divided into thousands of narrow bands, called **tones**. For each tone, the modem measures the **loss**, which is how much of the signal fades on the way, and the **noise** that arrives with it. A tone carries a whole number of bits in each of the thousands of symbols that are sent every second, and more bits take more power. A **loading** gives the bits and the power for every tone, and so the line's rate. It leaves a **margin**, which is how far the noise may rise before the line makes errors.

The library looks for two faults:
- **A branch** is a spare length of wire that's joined to the line and open at its far end. Its echo cancels the signal at regularly spaced frequencies. Each of those is a **notch**, where the loss is much greater than on either side.
- **Interference** is a narrow band of noise that stands well above the **background** around it, such as a radio station or a bad power supply makes. The background includes **crosstalk**, which leaks in from the neighbors' lines.

## Try it
You need Stet, Go 1.24 or later, and a C compiler for cgo. These commands build the library and run linecheck, a small caller that makes up the readings of a VDSL2 line. This line is 600 m long, has a branch of 45 m and picks up a radio station. The optional plans are speeds that the customer could buy, in bit/s.
```sh
stet release copperline.stet --lib c -o hosts/go/lib
cd hosts/go
go run ./cmd/linecheck -cable 600 -branch 45 -plans 55000000,90000000,100000000
```
```text
The line can carry 84.50 Mbit/s.
  Notch at 1.04 MHz, 15 dB deep
  Notch at 3.21 MHz, 10 dB deep
  Notch at 7.59 MHz, 8 dB deep
  Notch at 14.18 MHz, 6 dB deep
  Notch at 16.38 MHz, 6 dB deep
  Interference at 0.91 MHz, 44 dB high
5 notches suggest a spare branch of about 46 m.
Without the branch: 91.26 Mbit/s
Without the interference: 85.37 Mbit/s
Without both: 92.14 Mbit/s
Plan of 55 Mbit/s: now, on 1.782 mW. Spare margin 8.2 dB, and 10.7 dB after repairs.
Plan of 90 Mbit/s: without the branch. Spare margin -1.9 dB, and 0.7 dB after repairs.
Plan of 100 Mbit/s: out of reach. Spare margin -4.7 dB, and -2.2 dB after repairs.
```

## Call it
There are three calls, and any number of goroutines may make them at once.
- `Load` puts bits on the tones where they cost the least power, and returns that loading.
- `Diagnose` also finds the notches, a branch that explains them, and any interference. It estimates the rate without the branch, without the interference and without both.
- `CheckPlans` also says which plans the line can carry, how safely, and for how little power.

Build the library as above, and point your own module at it with `go mod edit -require copperline@v0.0.0 -replace copperline=PATH/hosts/go`, where PATH is this folder. This program then makes each call on a line of just three tones.
```go
package main

import (
	"fmt"
	"log"

	"copperline"
)

func main() {
	// Tone i is at i × ToneSpacingHz. Forbid each one that's barred or wasn't measured.
	tones := []copperline.Tone{
		{Forbidden: true},
		{LossDB: 30, NoiseDBmPerHz: -130, LimitDBmPerHz: -58},
		{LossDB: 45, NoiseDBmPerHz: -130, LimitDBmPerHz: -58},
	}
	profile := copperline.Profile{
		ToneSpacingHz:    4312.5,
		SymbolsPerSecond: 4000,
		AllowedBits:      []int{1, 2, 3, 4, 5, 6, 7, 8, 9, 10, 11, 12, 13, 14, 15},
		GapDB:            6.75, // The modem needs this much more signal than a perfect one would.
		MarginDB:         6,
		TotalLimitDBm:    14.5,
	}

	diagnosis, err := copperline.Diagnose(tones, profile)
	if err != nil {
		log.Fatal(err)
	}
	fmt.Println(diagnosis.Loading.Bits, diagnosis.Loading.BitsPerSecond) // [0 9 4] 52000

	check, err := copperline.CheckPlans(tones, profile, []int64{24_000, 52_001})
	if err != nil {
		log.Fatal(err)
	}
	slow, fast := check.Answers[0], check.Answers[1]
	fmt.Println(slow.Verdict, *slow.SpareTenths, slow.Loading.Bits) // now 142 [0 5 1]
	fmt.Println(fast.Verdict, *fast.SpareTenths)                    // out of reach -7

	tones[2].Pilot = true
	loading, err := copperline.Load(tones, profile)
	if err != nil {
		log.Fatal(err)
	}
	fmt.Println(loading.Bits, loading.Femtowatts) // [0 9 0] [0 4150974107 6834851892]
}
```
The **profile** holds the rules of the service that runs on the line. It *skips no count* if it allows every number of bits from 1 to its largest, so one that allows 2 to 15 skips a count. A **forbidden** tone isn't sent and its readings are ignored, and every other tone is **usable**. Power is given in femtowatts, of which there are 10^12 in a milliwatt. hosts/go/copperline.go describes each field.

A loss of 96 dB or more isn't a measurement, since the modems give any greater loss as 96. The notches and the branch are found as if that tone were forbidden. It's still checked, loaded and searched for interference, so there's no need to forbid it.

A bad line or profile gives an `*InputError`, and is refused first. Bad plans give a `*PlanError`, which is an `*InputError` too. If a tone or a plan is at fault, the error has the position of the first bad one, counted from 0.

### Plans
`CheckPlans` returns the diagnosis, and an answer for each plan in the order given. A rate reaches a plan if it's at least the plan's rate. An answer has four parts:
- **The verdict** is the first that's true of *now*, *either* (each repair is enough by itself), *without the branch* or *without the interference*, *without both* and *out of reach*.
- **The spare margin** is how far the profile's margin could rise, in tenths of a dB, with the line still reaching the plan when it's loaded afresh. A shortfall is below 0, and the figure is nil if even the lowest margin doesn't make it up.
- **The spare margin after repairs** is the same, for the estimate without both.
- **The loading** carries the plan at the profile's margin, and takes the least power if the profile skips no count. It's nil unless the verdict is *now*.

### Pilots
A pilot is a tone that's sent steadily and carries no data, so that the modems can keep their clocks in step. Any tones may be marked as pilots, in all three calls.
- A pilot is sent at its tone's own limit, rounded down to a femtowatt, whatever its loss, its noise and the margin. That shows in every loading, even the slowest plan's.
- The pilots may take all of the total limit, and the other tones share what they leave. If the pilots alone are over it, the line is refused with an `*InputError`.
- A pilot stays one after any repair and at any margin, so no estimate, verdict or spare margin counts bits on it.
- Its readings are checked like any other tone's, and count in finding notches, a branch and interference.
- Don't forbid it as well. A tone that's both is just forbidden.

## Limits
The figures here come from simulated lines on three services: ADSL2+ with 512 tones, VDSL2 with 4,096, and G.fast with 2,048 that are twelve times as wide. Readings are *rough* if they have random errors, which a group of up to eight tones may share.

**Input and time**
- Decibels go from -500 to 500, the total limit up to 40 dBm and a tone's bits up to 15. The tone spacing and the symbols per second go from 1 to a million. There may be up to 32 plans, each from 1 to 10^12 bit/s.
- A pilot that meets the total limit exactly in decibels may be refused, since the two limits are rounded separately.
- For 8,192 tones, `Load` takes about 7 ms and `Diagnose` about 30 ms. Six plans on 4,096 tones take 0.2 to 0.4 s, and 32 plans on 8,192 take 2 to 3 s.

**Rates and plans**
- A rate makes no allowance for framing or error correction, so a speed test will show less.
- *Out of reach* rests on estimates that are mostly cautious, so a repaired line may still carry the plan.
- Only margins from -500 to 500 dB are tried for a spare margin.
- If the profile skips counts, a plan's loading may have extra bits and take more than the least power. Several spare margins may also fit, and any one of them is given.

**Finding a branch**
- A branch is missed if it leaves fewer than three clear notches. In the bands that VDSL2 sends toward the customer, that means one under about 20 m or over about 250 m, and one of 27 to 30 m, whose notches are nearly all in the other bands. From about 240 m, the lowest notch is at the edge of the telephone's band, and that can hide a branch too.
- Forbidding the amateur radio bands as well hides most branches of 20 to 36 m.
- On ADSL2+ only branches of about 115 to 260 m show, and on G.fast those of about 3 to 100 m. With one reading for each eight of G.fast's tones, one of over about 75 m may be missed or given the wrong length.
- At most one branch is suggested. With two, about one line in five shows neither, and an unrelated notch can hide a branch too.
- Notches can agree on a spacing by chance. A line with three unrelated notches gets a branch about 1 time in 75, and one with eight about 1 in 20.

**Rough readings** get an answer with no warning. Where they can't tell errors from notches, less is reported.
- A notch has to be about seven times as deep as the errors around it. On G.fast, errors of 0.5 dB in groups of eight can hide a branch of over about 50 m. Errors of 1 dB can hide one of over about 20 m, even if only the lowest 30 MHz has them.
- Notches under about 40 tones apart are only told from errors by repeating regularly. A cluster of irregular ones may go unreported, even in exact readings.
- One bad reading can hide a deep notch that's a quarter forbidden, or tip one that's only just deep enough.
- Errors can still make false notches, and so a false branch, if they're confined to fewer than about 128 tones or change smoothly. On G.fast, errors of 1 to 2 dB in part of the loss do that to at most 3 sound lines in 100. Forbid any tones whose readings you don't trust.
- Errors of well over 1 dB in the noise can move the edges of interference, hide a band that's near the limits of height or width, or make a wide hump look like one. At 2 dB in groups of eight, they show false interference on about one sound line in nine.

**The estimate without a branch** fills in the notches that agree on it.
- A branch also costs a little everywhere else, so the estimate is usually low. For a short branch it's often only a third to a half of the true gain, and for a long one it's far less. On 600 m of VDSL2, it's 25% for a branch of 100 m, and 8% at 200 m. In the first example, the line with no faults carries 98.44 Mbit/s.
- Two branches of about the same length can be given as one, and the estimate is then too high. With 22 and 24 m on 1,000 m of VDSL2, it's 17% over the rate with the longer one removed.
- Another fault on top of a notch is filled in with it, which also makes the estimate too high.
- Crosstalk that comes down the line has the signal's notches, and comes back when the branch is removed. So a notch is filled in only as far as the noise doesn't share it, and a branch may be suggested with no gain at all.
- If the readings can't rule out that nearly all the noise shares a notch, little or nothing is promised for it. That happens when they're rough and the notch is shallow, when the noise steps or swings near it, or when interference or forbidden tones hide most of it.
- The noise's trend has to be smooth over the spacing of the notches, and over at least 384 tones. A hump in the noise that lines up with a notch and cancels its dip looks like noise without a notch.
- Rough readings leave a little chance in the estimate. With errors of 0.2 dB in the loss and 0.4 dB in the noise, the tests allow it 1% over the mended line's rate, and 0.5% with none.

**Interference** has to peak at least 10 dB above the background, and be at most 128 tones wide.
- Wider noise is background unless it's a station, and so is noise that only slopes or steps up toward the lowest or highest usable tone.
- A band is measured from the eight usable tones of background on each side of it. With fewer than that between it and an end, it may be missed.
- Bands under eight tones apart can merge into the background, unless their peaks are sharp.
- A low band with gently sloping sides can pass for part of a steep background. With rough readings, the faint tail of any gentle side can too, and the estimate is then a little low.
- The background under a band is taken to be straight, or to have the shape of crosstalk over some steady noise where the noise around it clearly does. If it bends in some other way, the band's edges and the estimate can be off in either direction.
- No limit is set on how far over the estimate may be. On ADSL2+ it can be 2% over with rough readings of a wide band, and 4% over where the background bends in another way. On G.fast it can be 4% over with rough readings of many bands.

**A radio station** leaks into the tones around it, which makes skirts that never quite end. If its peak falls by 20 dB within eight usable tones on both sides, it's reported however far they spread. Each edge is where it's 2 to 4 dB above the background.
- The finding covers at most the loudest 128 tones, and most of what lies beyond stays as background. So a very strong station's height is understated, and its estimate is far too low and may show no gain.
- A broad station, whose peak falls less, is background once it's wider than 128 tones. So is one with over 16 of its own tones forbidden.
- The edges come from fitting a leak that falls as the square of the distance, or faster, on a straight background. The finding may be cut short if the skirts have another shape, the background bends under them, the readings are rough or an end is within a few tones.

## What's proved
Stet's prover has shown that the rules below hold for any input, in every call that returns. `stet prove` checks them again. The proofs cover the library, and stop at three places:
- **The Go code** that passes your input in and the answers out is only tested.
- **Finding notches and interference** is mostly only tested, and so is how much a repair gains. Apart from sharp peaks in the noise, no proof says that a fault on the line is reported, that a reported one is real, or that a repaired line will reach its estimate. The limits above include faults that are missed.
- **A tone's need and its limit** are whole femtowatts, given by the formulas at the end of power.stet. That those are right in decibels, and round to the safe side, is only tested.

**Refusals**
- Input is refused just when a number is outside the ranges above, no count of bits is listed, the pilots alone are over the total limit, or there are over 32 plans.
- A refusal names something that's really wrong, and if that's a tone or a plan, it's the first bad one. Pilots are only blamed if no tone is bad, and plans only if the line and the profile are good.

**Every loading,** whether it's the line's, a plan's, or one behind an estimate or a spare margin
- Each tone carries no bits or an allowed number of them, and the rate is exactly their sum times the symbols per second.
- A forbidden tone gets no bits and no power, even if it's marked as a pilot.
- Any other pilot gets no bits, and exactly its own limit.
- The rest of the tones get just the power that their bits need.
- No tone's power is over its limit, and their sum, with the pilots', isn't over the total limit.

**The line's full loading**
- The power that's left over can't raise any tone to more bits.
- If the profile skips no count, no loading within the limits has more bits, or as many for less power.

**Findings**
- A branch is suggested only if at least three of the reported notches agree on its spacing. Each is at 1/2, 3/2, 5/2… of that spacing, to within a tenth of it. The length that's given is only tested.
- A branch is always suggested if the first three reported notches are at 1/2, 3/2 and 5/2 of a spacing of 150 kHz or more. Each has to be within a twentieth of the spacing of its place, and at least a thirtieth of it wide. This rests on the notches being listed in order, which is only tested.
- The notches and the branch depend only on the losses under 96 dB, on tones that aren't forbidden.
- A peak in the noise that falls by 20 dB within eight usable tones on both sides is inside a reported band of interference. Where that band's edges are is only tested.
- Marking pilots changes no notch, branch or interference, unless it gets the line refused.

**Estimates**
- Each is the rate of a mended copy of the line, fully loaded within your own limits. If the line was faster with less mended, it's that faster rate.
- Mending interference only lowers the noise. Mending a branch only lowers the loss, and only inside the notches that agree. The estimate without both has both changes.
- None is below the present rate, and none is above it unless what it removes was found.
- None is above the rate with the most allowed bits on every usable tone that isn't a pilot.

**Plans**
- They come with the same diagnosis that `Diagnose` gives, and each verdict is the first that's true of its rates. So a plan is *now* just when the present rate reaches it, and is only offered after a repair whose estimate reaches it.
- A plan has a loading just when it's *now*. That loading reaches the plan for no more power than the full loading, and would miss it if any tone had fewer bits.
- If the profile skips no count, that loading has the fewest bits that reach the plan, and no loading within the limits reaches it for less power.
- With its spare margin added to the profile's margin, the line reaches the plan. With a tenth of a dB more, it misses the plan or the margin is out of range.
- The spare margin is 0 or more just when the plan is *now*. It's nil just when the plan is missed both now and at the lowest margin.
- The spare margin after repairs is found in the same way, for the fastest of the line and its mended copies. It's 0 or more just when the plan isn't *out of reach*. It's never below the plain spare margin, and equals it if nothing was found.

## What's only tested
These have only been tried on examples and generated lines, by `stet test --scripts`.
- If the profile skips counts, the loading falls short of the best by less than its widest step. That's at most one bit for a profile that only leaves out 1.
- Among bits that cost the same, the lower tone gets its bit first. If counts are skipped, a plan's loading has no bit beyond those that buying the cheapest first would give it.
- Diagnosing the line afresh, with the spare margin after repairs added, gives an estimate that reaches the plan, and a tenth more doesn't.
- Six plans on 4,096 tones take under a second.
- Real branches and interference are found, the lengths and estimates are sensible, and rough readings of a sound line, or of part of one, don't suggest a branch. The tests try each whole length of branch from 20 to 240 m on VDSL2, and from 5 to 90 m on G.fast. They use a model of the cable, and no readings from a real modem. Notches at random places seldom agree.
- In exact readings, each deep notch of a regular run is reported if they're 20 tones apart or more, on tones of any width.
- Each reported notch is really there, at the depth that's given.
- Up to three bad readings of the loss in a row make no notch and hardly move an estimate, wherever they are. A notch that's a quarter forbidden or only just deep enough can still be lost.
- No speed is promised for a notch that the noise has too, even if interference covers it. Each estimate is compared with the simulated line without its branch.
- Interference is reported whole and wholly removed, wherever it lies. The tests draw bands beside the ends, each other, steps and forbidden tones, on top of wide noise, and on any mix of crosstalk and steady noise. They also draw combs of bands on G.fast's crosstalk.
- A station that's reported is still reported when it's stronger, unless it's broad or has over 16 of its own tones forbidden. Its edges are 2 to 4 dB above a straight background.
- Noise is only removed near a reported band, and by no more than its reported height.
- Every valid line gets an answer, without a failed check.
- Refusals are worded as they should be, and linecheck prints what's shown above.
- The Go code passes everything through unchanged, and gives the garbage collector no bad pointer.

Indexes and arithmetic that aren't proved safe are checked at run time, and a failed check comes back to Go as an error.
