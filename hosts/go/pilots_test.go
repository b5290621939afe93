package copperline_test

import (
	"errors"
	"reflect"
	"slices"
	"testing"

	"copperline"
)

func TestAPilotInAllThreeCalls(t *testing.T) {
	tones := threeTones()
	tones[2].Pilot = true
	want := copperline.Loading{
		Bits:            []int{0, 9, 0},
		Femtowatts:      []int64{0, 4_150_974_107, 6_834_851_892},
		TotalBits:       9,
		TotalFemtowatts: 10_985_825_999,
		BitsPerSecond:   36_000,
	}

	if got, err := copperline.Load(tones, vdsl()); err != nil || !reflect.DeepEqual(got, want) {
		t.Errorf("Load: got %+v, %v, want %+v", got, err, want)
	}
	if got, err := copperline.Diagnose(tones, vdsl()); err != nil || !reflect.DeepEqual(got.Loading, want) || got.RateWithoutBoth != 36_000 {
		t.Errorf("Diagnose: got %+v, %v, want %+v", got, err, want)
	}

	got, err := copperline.CheckPlans(tones, vdsl(), []int64{24_000})
	if err != nil || got.Answers[0].Loading == nil {
		t.Fatalf("CheckPlans: got %+v, %v", got, err)
	}
	if slow := got.Answers[0].Loading; !slices.Equal(slow.Bits, []int{0, 6, 0}) || slow.TotalFemtowatts != 7_346_615_823 {
		t.Errorf("CheckPlans: got %+v", slow)
	}
}

func TestAForbiddenPilotInAllThreeCalls(t *testing.T) {
	tones := threeTones()
	tones[2].Forbidden, tones[2].Pilot = true, true
	want := copperline.Loading{
		Bits:            []int{0, 9, 0},
		Femtowatts:      []int64{0, 4_150_974_107, 0},
		TotalBits:       9,
		TotalFemtowatts: 4_150_974_107,
		BitsPerSecond:   36_000,
	}

	if got, err := copperline.Load(tones, vdsl()); err != nil || !reflect.DeepEqual(got, want) {
		t.Errorf("Load: got %+v, %v, want %+v", got, err, want)
	}
	if got, err := copperline.Diagnose(tones, vdsl()); err != nil || !reflect.DeepEqual(got.Loading, want) {
		t.Errorf("Diagnose: got %+v, %v, want %+v", got, err, want)
	}

	got, err := copperline.CheckPlans(tones, vdsl(), []int64{24_000})
	if err != nil || !reflect.DeepEqual(got.Diagnosis.Loading, want) || got.Answers[0].Verdict != copperline.Now {
		t.Fatalf("CheckPlans: got %+v, %v", got, err)
	}
	if slow := got.Answers[0].Loading; !slices.Equal(slow.Bits, []int{0, 6, 0}) || slow.TotalFemtowatts != 511_763_931 {
		t.Errorf("CheckPlans: got %+v", slow)
	}
}

func TestPilotsOverTheTotalLimit(t *testing.T) {
	// Each pilot takes -21.7 dBm.
	tones, profile := threeTones(), vdsl()
	tones[1].Pilot, tones[2].Pilot, profile.TotalLimitDBm = true, true, -20
	want := copperline.InputError{Tone: -1, Message: "the pilots together must be within the total power limit"}

	_, loadErr := copperline.Load(tones, profile)
	_, diagnoseErr := copperline.Diagnose(tones, profile)
	_, plansErr := copperline.CheckPlans(tones, profile, []int64{0})
	for _, err := range []error{loadErr, diagnoseErr, plansErr} {
		var got *copperline.InputError
		if !errors.As(err, &got) || *got != want {
			t.Errorf("got %v, want %+v", err, want)
		}
	}
}
