// Package copperline works out what a broadband line can carry. Its functions keep no state, and
// any number of goroutines may call them at once.
package copperline

// Tone is one narrow band of frequencies. A line's tones are listed in order from 0 Hz, with none
// left out.
type Tone struct {
	// LossDB is the signal that's lost between the two ends. From 96 dB up it isn't a measurement,
	// and has no say in the notches or the branch.
	LossDB float64

	NoiseDBmPerHz float64 // The noise at the receiver.
	LimitDBmPerHz float64 // The most power that may be sent on this tone.

	// Set Forbidden if the tone mustn't be used, or wasn't measured. Its numbers are then ignored.
	Forbidden bool

	// Set Pilot if the tone is sent steadily at its limit, and carries no data. Its power counts
	// toward TotalLimitDBm. It has no effect on a tone that's forbidden.
	Pilot bool
}

// Profile has the rules of the service that runs on the line.
type Profile struct {
	ToneSpacingHz    float64
	SymbolsPerSecond int64
	AllowedBits      []int   // The numbers of bits that a tone may carry. It may always carry none.
	GapDB            float64 // How much more signal the modem needs than a perfect one would.
	MarginDB         float64 // How far the noise may rise before the line makes errors.
	TotalLimitDBm    float64 // The most power that may be sent on all the tones together.
}

// Loading has the bits and the power for each tone. A milliwatt is 1e12 femtowatts.
type Loading struct {
	Bits            []int
	Femtowatts      []int64
	TotalBits       int64
	TotalFemtowatts int64
	BitsPerSecond   int64
}

// Notch is a band in which the line loses much more signal than it does on either side.
type Notch struct {
	FrequencyHz   int64
	WidthHz       int64 // Its width at half its depth.
	DepthDB       float64
	LowHz, HighHz int64 // Where the loss is least on each side.
}

// Branch is a spare wiring branch that three or more notches suggest.
type Branch struct {
	SpacingHz    int64
	LengthMeters float64 // This is rough, since the signal's speed varies with the cable.
	Notches      []Notch // The notches that agree on the spacing.
}

// Interference is a narrow band of strong noise.
type Interference struct {
	LowHz, HighHz, PeakHz int64   // The first, the last and the worst of the tones that it disturbs.
	RiseDB                float64 // The noise on the worst tone, over the background.
}

// Diagnosis says what's slowing a line. Its lists are in order of frequency.
type Diagnosis struct {
	Loading      Loading // The line as it is.
	Notches      []Notch // Every notch, whether or not a branch explains it.
	Branch       *Branch // This is nil if no wiring fault is suggested.
	Interference []Interference

	// These are estimates in bits per second, and are never below Loading.BitsPerSecond.
	RateWithoutBranch, RateWithoutInterference, RateWithoutBoth int64
}

// Verdict says what it takes for a line to reach a plan. It's the first of these that's true.
type Verdict string

const (
	Now                 Verdict = "now"
	Either              Verdict = "either" // Each of the two repairs is enough by itself.
	WithoutBranch       Verdict = "without the branch"
	WithoutInterference Verdict = "without the interference"
	WithoutBoth         Verdict = "without both"
	OutOfReach          Verdict = "out of reach" // This rests on estimates that are cautious.
)

// Answer says whether a line can carry a plan, how safely, and for how little power.
type Answer struct {
	Verdict Verdict

	// SpareTenths is how far MarginDB could rise with the plan still reached, in tenths of a dB. A
	// shortfall is below 0. It's nil if even the lowest margin doesn't make that up.
	SpareTenths *int

	SpareTenthsAfterRepairs *int // The same for the estimate without both.

	// Loading carries the plan, and is nil unless the verdict is Now. It takes the least power unless
	// AllowedBits skips a count, when it may have extra bits and take more.
	Loading *Loading
}

// PlanCheck has an answer for each plan, in the order given.
type PlanCheck struct {
	Diagnosis Diagnosis
	Answers   []Answer
}

// InputError says that a number was out of range, or that the pilots alone are over the total
// limit. Any other error means that the library ran out of memory, or has a bug.
type InputError struct {
	Tone    int // The position of the tone that's wrong, or -1 if no one tone is.
	Message string
}

func (e *InputError) Error() string { return "copperline: " + e.Message }

// PlanError says that the plans were refused. To errors.As, it's an InputError too.
type PlanError struct {
	InputError
	Plan int // The position of the first plan that's out of range, or -1 if there are too many.
}

func (e *PlanError) Unwrap() error { return &e.InputError }

// Load puts bits on the tones where they cost the least power, until no more fit within the limits.
func Load(tones []Tone, profile Profile) (Loading, error) {
	c := startCall()
	defer c.end()
	return c.load(tones, profile)
}

// Diagnose loads a line, looks for a spare branch and for interference, and estimates its rate
// without them.
func Diagnose(tones []Tone, profile Profile) (Diagnosis, error) {
	c := startCall()
	defer c.end()
	return c.diagnose(tones, profile)
}

// CheckPlans diagnoses a line, and says whether it can carry each plan. There may be up to 32, and
// each is a rate from 1 to 1e12 bits per second.
func CheckPlans(tones []Tone, profile Profile, plans []int64) (PlanCheck, error) {
	c := startCall()
	defer c.end()
	return c.checkPlans(tones, profile, plans)
}
