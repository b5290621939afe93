package copperline_test

import (
	"errors"
	"math"
	"reflect"
	"slices"
	"syscall"
	"testing"
	"time"

	"copperline"
)

// threeTones returns the line in README.md, which carries 52,000 bit/s.
func threeTones() []copperline.Tone {
	return []copperline.Tone{
		{Forbidden: true},
		{LossDB: 30, NoiseDBmPerHz: -130, LimitDBmPerHz: -58},
		{LossDB: 45, NoiseDBmPerHz: -130, LimitDBmPerHz: -58},
	}
}

// bothFaults returns a VDSL2 line with a branch of 25 m, and interference.
func bothFaults(count int) []copperline.Tone {
	tones := make([]copperline.Tone, count)
	for i := range tones {
		mhz := float64(i) * 4312.5 / 1e6
		c := math.Cos(math.Pi * mhz / 2)
		tones[i] = copperline.Tone{
			LossDB:        6*math.Sqrt(mhz) + 10*math.Log10((9.49+4.2*c)/(5.96+5.6*c)),
			NoiseDBmPerHz: -125,
			LimitDBmPerHz: -58,
			Forbidden:     i < 33 || 869 < i && i < 1206 || 1971 < i && i < 2783,
		}
		if 300 <= i && i <= 420 {
			tones[i].NoiseDBmPerHz += 30
		}
	}
	return tones
}

func tenths(n int) *int { return &n }

func cpuTime(t *testing.T) time.Duration {
	var usage syscall.Rusage
	if err := syscall.Getrusage(syscall.RUSAGE_SELF, &usage); err != nil {
		t.Fatal(err)
	}
	return time.Duration(usage.Utime.Nano() + usage.Stime.Nano())
}

func TestPlansOnASoundLine(t *testing.T) {
	got, err := copperline.CheckPlans(threeTones(), vdsl(), []int64{24_000, 120_001, 52_001})
	want := []copperline.Answer{
		{Verdict: copperline.Now, SpareTenths: tenths(142), SpareTenthsAfterRepairs: tenths(142), Loading: &copperline.Loading{
			Bits:            []int{0, 5, 1},
			Femtowatts:      []int64{0, 251_820_347, 256_879_300},
			TotalBits:       6,
			TotalFemtowatts: 508_699_647,
			BitsPerSecond:   24_000,
		}},
		{Verdict: copperline.OutOfReach},
		{Verdict: copperline.OutOfReach, SpareTenths: tenths(-7), SpareTenthsAfterRepairs: tenths(-7)},
	}
	if err != nil || !reflect.DeepEqual(got.Answers, want) {
		t.Fatalf("got %+v, %v, want %+v", got.Answers, err, want)
	}
}

func TestSixPlansOnAFaultyLineTakeUnderASecond(t *testing.T) {
	tones, plans := bothFaults(4096), []int64{100e6, 122e6, 128e6, 133e6, 140e6, 122e6}
	want := []copperline.Answer{
		{Verdict: copperline.Now, SpareTenths: tenths(54), SpareTenthsAfterRepairs: tenths(91)},
		{Verdict: copperline.Either, SpareTenths: tenths(-5), SpareTenthsAfterRepairs: tenths(34)},
		{Verdict: copperline.WithoutBranch, SpareTenths: tenths(-24), SpareTenthsAfterRepairs: tenths(15)},
		{Verdict: copperline.WithoutBoth, SpareTenths: tenths(-36), SpareTenthsAfterRepairs: tenths(4)},
		{Verdict: copperline.OutOfReach, SpareTenths: tenths(-57), SpareTenthsAfterRepairs: tenths(-19)},
		{Verdict: copperline.Either, SpareTenths: tenths(-5), SpareTenthsAfterRepairs: tenths(34)},
	}

	// Other tests may be keeping the machine busy, so this takes the least CPU time of a few calls.
	var times []time.Duration
	for range 3 {
		start := cpuTime(t)
		got, err := copperline.CheckPlans(tones, vdsl(), plans)
		times = append(times, cpuTime(t)-start)
		if err != nil || got.Answers[0].Loading == nil || got.Answers[0].Loading.TotalBits != 25_000 {
			t.Fatalf("got %+v, %v", got.Answers, err)
		}
		if got.Answers[0].Loading = nil; !reflect.DeepEqual(got.Answers, want) {
			t.Fatalf("got %+v, want %+v", got.Answers, want)
		}
	}
	if slices.Min(times) >= time.Second {
		t.Errorf("the calls took %v", times)
	}
}

func TestAPlanThatOnlyQuietWouldReach(t *testing.T) {
	tones := bothFaults(1000)
	want, _ := copperline.Diagnose(tones, vdsl())
	got, err := copperline.CheckPlans(tones, vdsl(), []int64{want.RateWithoutInterference})
	if err != nil || !reflect.DeepEqual(got.Diagnosis, want) || got.Answers[0].Verdict != copperline.WithoutInterference {
		t.Fatalf("got %+v, %v", got.Answers, err)
	}
}

func TestNoPlans(t *testing.T) {
	got, err := copperline.CheckPlans(threeTones(), vdsl(), nil)
	if err != nil || len(got.Answers) != 0 || got.Diagnosis.Loading.BitsPerSecond != 52_000 {
		t.Fatalf("got %+v, %v", got, err)
	}
}

func TestTheMostPlansOnTheWidestLine(t *testing.T) {
	tones, plans := bothFaults(8192), make([]int64, 32)
	for i := range plans {
		plans[i] = int64(i+1) * 10e6
	}
	got, err := copperline.CheckPlans(tones, vdsl(), plans)
	if err != nil || len(got.Answers) != len(plans) {
		t.Fatalf("got %d answers, %v", len(got.Answers), err)
	}

	for i, answer := range got.Answers {
		for more, isReached := range []bool{true, false} {
			profile := vdsl()
			profile.MarginDB += float64(*answer.SpareTenths+more) / 10
			loading, err := copperline.Load(tones, profile)
			if err != nil || (loading.BitsPerSecond >= plans[i]) != isReached {
				t.Errorf("a plan of %d gets %d at %g dB, %v", plans[i], loading.BitsPerSecond, profile.MarginDB, err)
			}
		}
	}
}

func TestBadPlans(t *testing.T) {
	for _, test := range []struct {
		plans    []int64
		position int
		message  string
	}{
		{make([]int64, 33), -1, "there must be no more than 32 plans"},
		{[]int64{24_000, 0, -5}, 1, "plan 1 needs a rate from 1 to 1000000000000 bit/s"},
		{[]int64{1e12 + 1}, 0, "plan 0 needs a rate from 1 to 1000000000000 bit/s"},
	} {
		_, err := copperline.CheckPlans(threeTones(), vdsl(), test.plans)
		var plan *copperline.PlanError
		if !errors.As(err, &plan) || plan.Plan != test.position || err.Error() != "copperline: "+test.message {
			t.Errorf("got %#v, want %+v", err, test)
		}
		var input *copperline.InputError
		if !errors.As(err, &input) || *input != (copperline.InputError{Tone: -1, Message: test.message}) {
			t.Errorf("got %#v, want an InputError", err)
		}
	}
}

// An answer with no loading has unset pointers.
func TestCheckPlansAtOnceWhileCollecting(t *testing.T) {
	var checks []func() bool
	for _, plans := range [][]int64{nil, {1e12, 1e12}, {1, 60_000}, {60_000, 24_000, 1e12}} {
		want, _ := copperline.CheckPlans(threeTones(), vdsl(), plans)
		checks = append(checks, func() bool {
			got, err := copperline.CheckPlans(threeTones(), vdsl(), plans)
			if err != nil || !reflect.DeepEqual(got, want) {
				t.Errorf("got %+v, %v, want %+v", got, err, want)
			}
			return !t.Failed()
		})
	}
	whileCollecting(3*time.Second, checks...)
}

func BenchmarkCheckPlans(b *testing.B) {
	tones := bothFaults(4096)
	for b.Loop() {
		copperline.CheckPlans(tones, vdsl(), []int64{18e6, 40e6, 55e6, 80e6, 128e6, 140e6})
	}
}
