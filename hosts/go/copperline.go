// Package copperline works out what a broadband line can carry. Its functions keep no state, and
// any number of goroutines may call them at once.
package copperline

// Tone is one narrow band of frequencies. A line's tones are listed in order from 0 Hz, with none
// left out.
type Tone struct {
	LossDB        float64 // The signal that's lost between the two ends.
	NoiseDBmPerHz float64 // The noise at the receiver.
	LimitDBmPerHz float64 // The most power that may be sent on this tone.

	// Set Forbidden if the tone mustn't be used, or wasn't measured. Its numbers are then ignored.
	Forbidden bool
}

// Profile has the rules of the service that runs on the line.
type Profile struct {
	ToneSpacingHz    float64
	SymbolsPerSecond int64
	AllowedBits      []int   // The numbers of bits that a tone may carry. It may always carry none.
	GapDB            float64 // How much more signal the modem needs than a perfect one would.
	MarginDB         float64 // How far the noise may rise before the line makes errors.
	TotalLimitDBm    float64 // The most power that may be sent on all the tones together.
}

// Loading has the bits and the power for each tone. A milliwatt is 1e12 femtowatts.
type Loading struct {
	Bits            []int
	Femtowatts      []int64
	TotalBits       int64
	TotalFemtowatts int64
	BitsPerSecond   int64
}

// InputError says that a number was out of range. Any other error means that the library ran out
// of memory, or has a bug.
type InputError struct {
	Tone    int // The position of the tone that's wrong, or -1 if it's the profile.
	Message string
}

func (e *InputError) Error() string { return "copperline: " + e.Message }

// Load puts bits on the tones where they cost the least power, until no more fit within the limits.
func Load(tones []Tone, profile Profile) (Loading, error) {
	c := startCall()
	defer c.end()
	return c.load(tones, profile)
}
