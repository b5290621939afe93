package copperline_test

import (
	"errors"
	"math"
	"math/rand"
	"reflect"
	"runtime"
	"slices"
	"strings"
	"sync"
	"sync/atomic"
	"testing"
	"time"

	"copperline"
)

func vdsl() copperline.Profile {
	return copperline.Profile{
		ToneSpacingHz:    4312.5,
		SymbolsPerSecond: 4000,
		AllowedBits:      []int{1, 2, 3, 4, 5, 6, 7, 8, 9, 10, 11, 12, 13, 14, 15},
		GapDB:            6.75,
		MarginDB:         6,
		TotalLimitDBm:    14.5,
	}
}

// cable returns a sound line that loses lossAt1MHz dB at 1 MHz. The telephone's band is forbidden.
func cable(count int, lossAt1MHz float64) []copperline.Tone {
	tones := make([]copperline.Tone, count)
	for i := range tones {
		tones[i] = copperline.Tone{
			LossDB:        lossAt1MHz * math.Sqrt(float64(i)*4312.5/1e6),
			NoiseDBmPerHz: -135,
			LimitDBmPerHz: -55,
			Forbidden:     i < 33,
		}
	}
	return tones
}

// faulty adds three notches that are 400 tones apart, and a radio station.
func faulty(tones []copperline.Tone) []copperline.Tone {
	for _, middle := range []int{200, 600, 1000} {
		for i := -50; i <= 50; i++ {
			tones[middle+i].LossDB += 20 - 0.4*math.Abs(float64(i))
		}
	}
	for i := 400; i <= 420; i++ {
		tones[i].NoiseDBmPerHz += 40
	}
	tones[410].NoiseDBmPerHz += 5
	return tones
}

func near[T int64 | float64](got, want, tolerance T) bool {
	return want-tolerance <= got && got <= want+tolerance
}

func TestLoadWorkedByHand(t *testing.T) {
	// The first bits cost 1, 10 and 100 microwatts, and there are 100 to spend.
	profile := vdsl()
	profile.ToneSpacingHz, profile.GapDB, profile.TotalLimitDBm = 1000, 4, -10
	tones := []copperline.Tone{
		{LossDB: 50, NoiseDBmPerHz: -120},
		{LossDB: 60, NoiseDBmPerHz: -120},
		{LossDB: 70, NoiseDBmPerHz: -120},
		{LossDB: math.NaN(), Forbidden: true},
	}
	got, err := copperline.Load(tones, profile)
	want := copperline.Loading{
		Bits:            []int{6, 2, 0, 0},
		Femtowatts:      []int64{63 * 1_000_000_001, 3 * 10_000_000_001, 0, 0},
		TotalBits:       8,
		TotalFemtowatts: 93_000_000_066,
		BitsPerSecond:   32_000,
	}
	if err != nil || !reflect.DeepEqual(got, want) {
		t.Fatalf("got %+v, %v, want %+v", got, err, want)
	}
}

func TestLoadKeepsTheRulesOnAWholeLine(t *testing.T) {
	tones, profile := cable(8192, 6), vdsl()
	profile.AllowedBits, profile.TotalLimitDBm = []int{2, 4, 5, 6, 7, 8, 9, 10, 11, 12}, 8
	loading, err := copperline.Load(tones, profile)
	if err != nil {
		t.Fatal(err)
	}

	var bits int64
	var milliwatts float64
	for i, tone := range tones {
		count, power := loading.Bits[i], float64(loading.Femtowatts[i])/1e12
		if count != 0 && (tone.Forbidden || !slices.Contains(profile.AllowedBits, count)) {
			t.Errorf("tone %d carries %d bits", i, count)
		}
		if 10*math.Log10(power/profile.ToneSpacingHz) > tone.LimitDBmPerHz {
			t.Errorf("tone %d has %g mW", i, power)
		}
		bits += int64(count)
		milliwatts += power
	}
	if loading.BitsPerSecond != bits*4000 {
		t.Errorf("%d bits gave %d bit/s", bits, loading.BitsPerSecond)
	}
	if dBm := 10 * math.Log10(milliwatts); dBm > 8 || dBm < 7.99 {
		t.Errorf("used %g dBm, of a limit of 8", dBm)
	}
}

func TestLoadNoTones(t *testing.T) {
	loading, err := copperline.Load(nil, vdsl())
	if err != nil || len(loading.Bits) != 0 || loading.BitsPerSecond != 0 {
		t.Fatalf("got %+v, %v", loading, err)
	}
}

func TestDiagnoseASoundLine(t *testing.T) {
	for _, tones := range [][]copperline.Tone{nil, cable(4096, 12)} {
		loading, _ := copperline.Load(tones, vdsl())
		got, err := copperline.Diagnose(tones, vdsl())
		if err != nil || !reflect.DeepEqual(got.Loading, loading) || got.RateWithoutBoth != loading.BitsPerSecond {
			t.Errorf("got a rate of %d, %v, want %d", got.RateWithoutBoth, err, loading.BitsPerSecond)
		}
		if got.Branch != nil || len(got.Notches) != 0 || len(got.Interference) != 0 {
			t.Errorf("found %+v, %+v, %+v", got.Branch, got.Notches, got.Interference)
		}
	}
}

func TestDiagnoseAFaultyLine(t *testing.T) {
	got, err := copperline.Diagnose(faulty(cable(4096, 20)), vdsl())
	if err != nil || got.Branch == nil || len(got.Notches) != 3 {
		t.Fatalf("got %+v, %+v, %v", got.Branch, got.Notches, err)
	}

	branch := *got.Branch
	if !near(branch.SpacingHz, 1_725_000, 4000) || !near(branch.LengthMeters, 58, 0.2) || !slices.Equal(branch.Notches, got.Notches) {
		t.Errorf("got %+v", branch)
	}
	notch := got.Notches[1]
	if !near(notch.FrequencyHz, 2_587_500, 4313) || !near(notch.WidthHz, 230_000, 15_000) || !near(notch.DepthDB, 19, 1) ||
		notch.LowHz > 550*4313 || notch.HighHz < 650*4312 {
		t.Errorf("got %+v", notch)
	}
	radio := copperline.Interference{LowHz: 1_725_000, HighHz: 1_811_250, PeakHz: 1_768_125, RiseDB: 45}
	if !slices.Equal(got.Interference, []copperline.Interference{radio}) {
		t.Errorf("got %+v, want %+v", got.Interference, radio)
	}

	sound, _ := copperline.Load(cable(4096, 20), vdsl())
	rates := []int64{got.Loading.BitsPerSecond, got.RateWithoutInterference, got.RateWithoutBranch, got.RateWithoutBoth}
	if !slices.IsSorted(rates) || len(slices.Compact(rates)) != 4 || !near(got.RateWithoutBoth, sound.BitsPerSecond, 100_000) {
		t.Errorf("got rates of %v, and the sound line has %d", rates, sound.BitsPerSecond)
	}
}

// No DSL has more than 8,192 tones.
func TestDiagnoseFarMoreTonesThanAnyLineHas(t *testing.T) {
	tones := faulty(cable(300_000, 1))
	random := rand.New(rand.NewSource(1))
	for i := 100_000; i < len(tones); i += 40 {
		for j := range 5 {
			tones[i+j].LossDB += 10 + random.Float64()
		}
	}
	got, err := copperline.Diagnose(tones, vdsl())
	if err != nil || len(got.Loading.Bits) != len(tones) || len(got.Notches) != 5003 {
		t.Fatalf("got %d notches, %v", len(got.Notches), err)
	}
}

func TestBadInput(t *testing.T) {
	tones := cable(100, 6)
	tones[40].NoiseDBmPerHz = math.NaN()
	for _, test := range []struct {
		profile copperline.Profile
		want    copperline.InputError
	}{
		{vdsl(), copperline.InputError{Tone: 40, Message: "tone 40 needs a loss, noise and limit from -500 to 500 dB"}},
		{copperline.Profile{}, copperline.InputError{Tone: -1, Message: "the tone spacing must be from 1 to 1000000 Hz"}},
	} {
		var got *copperline.InputError
		if _, err := copperline.Load(tones, test.profile); !errors.As(err, &got) || *got != test.want {
			t.Errorf("Load: got %v, want %+v", err, test.want)
		}
		if _, err := copperline.Diagnose(tones, test.profile); !errors.As(err, &got) || *got != test.want {
			t.Errorf("Diagnose: got %v, want %+v", err, test.want)
		}
		if _, err := copperline.CheckPlans(tones, test.profile, []int64{0}); !errors.As(err, &got) || *got != test.want {
			t.Errorf("CheckPlans: got %v, want %+v", err, test.want)
		}
	}
}

// The gap and the margin are only ever added up, so nothing else would show that they were swapped.
func TestEachProfileFieldIsRefusedByItsOwnName(t *testing.T) {
	for name, spoil := range map[string]func(*copperline.Profile){
		"the tone spacing":       func(p *copperline.Profile) { p.ToneSpacingHz = 0.001 },
		"the symbols per second": func(p *copperline.Profile) { p.SymbolsPerSecond = 1<<32 + 4000 },
		"the allowed bits":       func(p *copperline.Profile) { p.AllowedBits[14] = 256 },
		"the gap":                func(p *copperline.Profile) { p.GapDB = 501 },
		"the margin":             func(p *copperline.Profile) { p.MarginDB = 501 },
		"the total power limit":  func(p *copperline.Profile) { p.TotalLimitDBm = 41 },
	} {
		profile := vdsl()
		spoil(&profile)
		var got *copperline.InputError
		_, err := copperline.Load(cable(100, 6), profile)
		if !errors.As(err, &got) || got.Tone != -1 || !strings.HasPrefix(got.Message, name+" must") {
			t.Errorf("got %v, want a refusal of %s", err, name)
		}
	}
}

func TestCallsAtOnce(t *testing.T) {
	var group sync.WaitGroup
	for loss := 4.0; loss < 20; loss++ {
		tones := faulty(cable(2048, loss))
		want, _ := copperline.Diagnose(tones, vdsl())
		group.Add(1)
		go func() {
			defer group.Done()
			for range 10 {
				if got, err := copperline.Diagnose(tones, vdsl()); err != nil || !reflect.DeepEqual(got, want) {
					t.Errorf("a loss of %g gave a different answer, or %v", loss, err)
				}
			}
		}()
	}
	group.Wait()
}

// whileCollecting repeats each check in its own goroutine, until the time is up or it returns false.
// The garbage collector runs nonstop meanwhile. If it meets a bad pointer, it ends the process.
func whileCollecting(duration time.Duration, checks ...func() bool) {
	var isOver atomic.Bool
	time.AfterFunc(duration, func() { isOver.Store(true) })

	var group sync.WaitGroup
	for _, check := range checks {
		group.Add(1)
		go func() {
			defer group.Done()
			for !isOver.Load() {
				if !check() {
					return
				}
			}
		}()
	}
	for !isOver.Load() {
		runtime.GC()
	}
	group.Wait()
}

// A diagnosis with no branch has unset pointers.
func TestDiagnoseALineWithNoBranchWhileCollecting(t *testing.T) {
	check := func() bool {
		got, err := copperline.Diagnose(cable(64, 12), vdsl())
		if err != nil || got.Branch != nil {
			t.Errorf("got %+v, %v", got.Branch, err)
		}
		return !t.Failed()
	}
	whileCollecting(4*time.Second, check, check, check, check)
}

func BenchmarkLoad(b *testing.B) {
	tones := cable(8192, 3)
	for b.Loop() {
		copperline.Load(tones, vdsl())
	}
}

func BenchmarkDiagnose(b *testing.B) {
	tones := faulty(cable(8192, 3))
	for b.Loop() {
		copperline.Diagnose(tones, vdsl())
	}
}
