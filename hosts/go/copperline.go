// Package copperline works out what a broadband line can carry. Its functions keep no state, and
// any number of goroutines may call them at once.
package copperline

// Tone is one narrow band of frequencies. A line's tones are listed in order from 0 Hz, with none
// left out.
type Tone struct {
	LossDB        float64 // The signal that's lost between the two ends.
	NoiseDBmPerHz float64 // The noise at the receiver.
	LimitDBmPerHz float64 // The most power that may be sent on this tone.

	// Set Forbidden if the tone mustn't be used, or wasn't measured. Its numbers are then ignored.
	Forbidden bool
}

// Profile has the rules of the service that runs on the line.
type Profile struct {
	ToneSpacingHz    float64
	SymbolsPerSecond int64
	AllowedBits      []int   // The numbers of bits that a tone may carry. It may always carry none.
	GapDB            float64 // How much more signal the modem needs than a perfect one would.
	MarginDB         float64 // How far the noise may rise before the line makes errors.
	TotalLimitDBm    float64 // The most power that may be sent on all the tones together.
}

// Loading has the bits and the power for each tone. A milliwatt is 1e12 femtowatts.
type Loading struct {
	Bits            []int
	Femtowatts      []int64
	TotalBits       int64
	TotalFemtowatts int64
	BitsPerSecond   int64
}

// Notch is a band in which the line loses much more signal than it does on either side.
type Notch struct {
	FrequencyHz   int64
	WidthHz       int64 // Its width at half its depth.
	DepthDB       float64
	LowHz, HighHz int64 // Where the loss is least on each side.
}

// Branch is a spare wiring branch that three or more notches suggest.
type Branch struct {
	SpacingHz    int64
	LengthMeters float64 // This is rough, since the signal's speed varies with the cable.
	Notches      []Notch // The notches that agree on the spacing.
}

// Interference is a narrow band of strong noise.
type Interference struct {
	LowHz, HighHz, PeakHz int64   // The first, the last and the worst of the tones that it disturbs.
	RiseDB                float64 // The noise on the worst tone, over the background.
}

// Diagnosis says what's slowing a line. Its lists are in order of frequency.
type Diagnosis struct {
	Loading      Loading // The line as it is.
	Notches      []Notch // Every notch, whether or not a branch explains it.
	Branch       *Branch // This is nil if no wiring fault is suggested.
	Interference []Interference

	// These are estimates in bits per second, and are never below Loading.BitsPerSecond.
	RateWithoutBranch, RateWithoutInterference, RateWithoutBoth int64
}

// InputError says that a number was out of range. Any other error means that the library ran out
// of memory, or has a bug.
type InputError struct {
	Tone    int // The position of the tone that's wrong, or -1 if it's the profile.
	Message string
}

func (e *InputError) Error() string { return "copperline: " + e.Message }

// Load puts bits on the tones where they cost the least power, until no more fit within the limits.
func Load(tones []Tone, profile Profile) (Loading, error) {
	c := startCall()
	defer c.end()
	return c.load(tones, profile)
}

// Diagnose loads a line, looks for a spare branch and for interference, and estimates its rate
// without them.
func Diagnose(tones []Tone, profile Profile) (Diagnosis, error) {
	c := startCall()
	defer c.end()
	return c.diagnose(tones, profile)
}
