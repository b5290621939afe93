package main

import (
	"fmt"
	"math"
	"os"
	"os/exec"
	"path/filepath"
	"slices"
	"strings"
	"testing"

	"copperline"
)

func check(cableMeters, branchMeters float64, hasRadio bool) {
	diagnosis, err := copperline.Diagnose(simulate(cableMeters, branchMeters, hasRadio), vdsl)
	if err != nil {
		fmt.Println(err)
		return
	}
	report(os.Stdout, diagnosis)
}

func Example_faultyLine() {
	check(600, 45, true)
	// Output:
	// The line can carry 84.50 Mbit/s.
	//   Notch at 1.04 MHz, 15 dB deep
	//   Notch at 3.21 MHz, 10 dB deep
	//   Notch at 7.59 MHz, 8 dB deep
	//   Notch at 14.18 MHz, 6 dB deep
	//   Notch at 16.38 MHz, 6 dB deep
	//   Interference at 0.91 MHz, 44 dB high
	// 5 notches suggest a spare branch of about 46 m.
	// Without the branch: 91.26 Mbit/s
	// Without the interference: 85.37 Mbit/s
	// Without both: 92.14 Mbit/s
}

func Example_soundLine() {
	check(600, 0, false)
	// Output:
	// The line can carry 98.44 Mbit/s.
}

func Example_oneNotchSuggestsNothing() {
	check(200, 8, true)
	// Output:
	// The line can carry 160.30 Mbit/s.
	//   Notch at 6.08 MHz, 22 dB deep
	//   Interference at 0.91 MHz, 44 dB high
	// Without the interference: 160.90 Mbit/s
}

func Example_plans() {
	plans, _ := parsePlans("55000000,85000000,90000000, 92000000,100500000,1000000000")
	checked, err := copperline.CheckPlans(simulate(600, 45, true), vdsl, plans)
	if err != nil {
		fmt.Println(err)
	}
	reportPlans(os.Stdout, plans, checked.Answers)
	// Output:
	// Plan of 55 Mbit/s: now, on 1.782 mW. Spare margin 8.2 dB, and 10.7 dB after repairs.
	// Plan of 85 Mbit/s: either. Spare margin -0.2 dB, and 1.9 dB after repairs.
	// Plan of 90 Mbit/s: without the branch. Spare margin -1.9 dB, and 0.7 dB after repairs.
	// Plan of 92 Mbit/s: without both. Spare margin -2.3 dB, and 0.0 dB after repairs.
	// Plan of 100.5 Mbit/s: out of reach. Spare margin -4.9 dB, and -2.4 dB after repairs.
	// Plan of 1000 Mbit/s: out of reach. Spare margin none, and none after repairs.
}

func Example_listsOfPlans() {
	for _, list := range []string{"", "5,-1,5", "18.5", "1,,2"} {
		fmt.Println(parsePlans(list))
	}
	// Output:
	// [] <nil>
	// [5 -1 5] <nil>
	// [] can't read "18.5" as a whole number of bit/s
	// [] can't read "" as a whole number of bit/s
}

func TestTheCommand(t *testing.T) {
	program := filepath.Join(t.TempDir(), "linecheck")
	if output, err := exec.Command("go", "build", "-o", program).CombinedOutput(); err != nil {
		t.Fatalf("%v: %s", err, output)
	}

	// This is the example in README.md.
	const example = `The line can carry 84.50 Mbit/s.
  Notch at 1.04 MHz, 15 dB deep
  Notch at 3.21 MHz, 10 dB deep
  Notch at 7.59 MHz, 8 dB deep
  Notch at 14.18 MHz, 6 dB deep
  Notch at 16.38 MHz, 6 dB deep
  Interference at 0.91 MHz, 44 dB high
5 notches suggest a spare branch of about 46 m.
Without the branch: 91.26 Mbit/s
Without the interference: 85.37 Mbit/s
Without both: 92.14 Mbit/s
Plan of 55 Mbit/s: now, on 1.782 mW. Spare margin 8.2 dB, and 10.7 dB after repairs.
Plan of 90 Mbit/s: without the branch. Spare margin -1.9 dB, and 0.7 dB after repairs.
Plan of 100 Mbit/s: out of reach. Spare margin -4.7 dB, and -2.2 dB after repairs.
`
	type outcome struct {
		stdout, stderr string
		status         int
	}
	for args, want := range map[string]outcome{
		"-cable 600 -branch 45 -plans 55000000,90000000,100000000": {stdout: example},

		"-cable -1":  {stderr: "a length can't be negative\n", status: 1},
		"-plans 5,0": {stderr: "copperline: plan 1 needs a rate from 1 to 1000000000000 bit/s\n", status: 1},
	} {
		var stdout, stderr strings.Builder
		command := exec.Command(program, strings.Fields(args)...)
		command.Stdout, command.Stderr = &stdout, &stderr
		err := command.Run()
		if got := (outcome{stdout.String(), stderr.String(), command.ProcessState.ExitCode()}); got != want {
			t.Errorf("%s: got %+v, %v, want %+v", args, got, err, want)
		}
	}
}

// This test of the library is here because it needs linecheck's model of a cable.
func TestPlansOnADSLWithABranchAndAStationOnAPilot(t *testing.T) {
	tones, adsl := simulate(1500, 154, false)[:512], vdsl
	adsl.TotalLimitDBm = 20.4
	for i := range tones {
		offset := float64(i - 211)
		tones[i].NoiseDBmPerHz += 10 * math.Log10(1+math.Pow(10, 3.6)/(1+4*offset*offset))
		tones[i].LimitDBmPerHz = -40
	}
	tones[211].Pilot = true

	checked, err := copperline.CheckPlans(tones, adsl, []int64{20e6, 25e6, 25.1e6, 25.5e6, 26e6})
	if err != nil {
		t.Fatal(err)
	}

	found := checked.Diagnosis
	rates := []int64{found.Loading.BitsPerSecond, found.RateWithoutBranch, found.RateWithoutInterference, found.RateWithoutBoth}
	if !slices.Equal(rates, []int64{24_224_000, 25_076_000, 25_136_000, 25_820_000}) {
		t.Errorf("got rates of %v", rates)
	}
	if len(found.Notches) != 3 || found.Branch == nil || math.Round(found.Branch.LengthMeters) != 163 {
		t.Errorf("got %+v, %+v", found.Notches, found.Branch)
	}
	// These are tones 180 and 242.
	if bands := found.Interference; len(bands) != 1 || bands[0].LowHz != 776_250 || bands[0].HighHz != 1_043_625 {
		t.Errorf("got %+v", bands)
	}

	type figures struct {
		verdict             copperline.Verdict
		spare, afterRepairs int
	}
	var got []figures
	for _, answer := range checked.Answers {
		got = append(got, figures{answer.Verdict, *answer.SpareTenths, *answer.SpareTenthsAfterRepairs})
	}
	want := []figures{
		{copperline.Now, 76, 111},
		{copperline.Either, -17, 20},
		{copperline.WithoutInterference, -19, 18},
		{copperline.WithoutBoth, -27, 8},
		{copperline.OutOfReach, -40, -6},
	}
	if !slices.Equal(got, want) {
		t.Fatalf("got %+v, want %+v", got, want)
	}
	if bits := checked.Answers[0].Loading.TotalBits; bits != 5000 {
		t.Errorf("the slowest plan has %d bits", bits)
	}
}
