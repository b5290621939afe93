package copperline_test

import (
	"errors"
	"math"
	"reflect"
	"slices"
	"sync"
	"testing"

	"copperline"
)

func vdsl() copperline.Profile {
	return copperline.Profile{
		ToneSpacingHz:    4312.5,
		SymbolsPerSecond: 4000,
		AllowedBits:      []int{1, 2, 3, 4, 5, 6, 7, 8, 9, 10, 11, 12, 13, 14, 15},
		GapDB:            6.75,
		MarginDB:         6,
		TotalLimitDBm:    14.5,
	}
}

// cable returns a sound line that loses lossAt1MHz dB at 1 MHz. The telephone's band is forbidden.
func cable(count int, lossAt1MHz float64) []copperline.Tone {
	tones := make([]copperline.Tone, count)
	for i := range tones {
		tones[i] = copperline.Tone{
			LossDB:        lossAt1MHz * math.Sqrt(float64(i)*4312.5/1e6),
			NoiseDBmPerHz: -135,
			LimitDBmPerHz: -55,
			Forbidden:     i < 33,
		}
	}
	return tones
}

func TestLoadWorkedByHand(t *testing.T) {
	// The first bits cost 1, 10 and 100 microwatts, and there are 100 to spend.
	profile := vdsl()
	profile.ToneSpacingHz, profile.GapDB, profile.TotalLimitDBm = 1000, 4, -10
	tones := []copperline.Tone{
		{LossDB: 50, NoiseDBmPerHz: -120},
		{LossDB: 60, NoiseDBmPerHz: -120},
		{LossDB: 70, NoiseDBmPerHz: -120},
		{LossDB: math.NaN(), Forbidden: true},
	}
	got, err := copperline.Load(tones, profile)
	want := copperline.Loading{
		Bits:            []int{6, 2, 0, 0},
		Femtowatts:      []int64{63 * 1_000_000_001, 3 * 10_000_000_001, 0, 0},
		TotalBits:       8,
		TotalFemtowatts: 93_000_000_066,
		BitsPerSecond:   32_000,
	}
	if err != nil || !reflect.DeepEqual(got, want) {
		t.Fatalf("got %+v, %v, want %+v", got, err, want)
	}
}

func TestLoadKeepsTheRulesOnAWholeLine(t *testing.T) {
	tones, profile := cable(8192, 6), vdsl()
	profile.AllowedBits, profile.TotalLimitDBm = []int{2, 4, 5, 6, 7, 8, 9, 10, 11, 12}, 8
	loading, err := copperline.Load(tones, profile)
	if err != nil {
		t.Fatal(err)
	}

	var bits int64
	var milliwatts float64
	for i, tone := range tones {
		count, power := loading.Bits[i], float64(loading.Femtowatts[i])/1e12
		if count != 0 && (tone.Forbidden || !slices.Contains(profile.AllowedBits, count)) {
			t.Errorf("tone %d carries %d bits", i, count)
		}
		if 10*math.Log10(power/profile.ToneSpacingHz) > tone.LimitDBmPerHz {
			t.Errorf("tone %d has %g mW", i, power)
		}
		bits += int64(count)
		milliwatts += power
	}
	if loading.BitsPerSecond != bits*4000 {
		t.Errorf("%d bits gave %d bit/s", bits, loading.BitsPerSecond)
	}
	if dBm := 10 * math.Log10(milliwatts); dBm > 8 || dBm < 7.99 {
		t.Errorf("used %g dBm, of a limit of 8", dBm)
	}
}

func TestLoadNoTones(t *testing.T) {
	loading, err := copperline.Load(nil, vdsl())
	if err != nil || len(loading.Bits) != 0 || loading.BitsPerSecond != 0 {
		t.Fatalf("got %+v, %v", loading, err)
	}
}

func TestBadInput(t *testing.T) {
	tones := cable(100, 6)
	tones[40].NoiseDBmPerHz = math.NaN()
	for _, test := range []struct {
		profile copperline.Profile
		want    copperline.InputError
	}{
		{vdsl(), copperline.InputError{Tone: 40, Message: "tone 40 needs a loss, noise and limit from -500 to 500 dB"}},
		{copperline.Profile{}, copperline.InputError{Tone: -1, Message: "the tone spacing must be from 1 to 1000000 Hz"}},
	} {
		var got *copperline.InputError
		if _, err := copperline.Load(tones, test.profile); !errors.As(err, &got) || *got != test.want {
			t.Errorf("Load: got %v, want %+v", err, test.want)
		}
	}
}

func TestCallsAtOnce(t *testing.T) {
	var group sync.WaitGroup
	for loss := 4.0; loss < 20; loss++ {
		tones := cable(2048, loss)
		want, _ := copperline.Load(tones, vdsl())
		group.Add(1)
		go func() {
			defer group.Done()
			for range 10 {
				if got, err := copperline.Load(tones, vdsl()); err != nil || !reflect.DeepEqual(got, want) {
					t.Errorf("a loss of %g gave a different answer, or %v", loss, err)
				}
			}
		}()
	}
	group.Wait()
}

func BenchmarkLoad(b *testing.B) {
	tones := cable(8192, 3)
	for b.Loop() {
		copperline.Load(tones, vdsl())
	}
}
