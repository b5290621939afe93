// Linecheck makes up the measurements of a VDSL2 line, and prints what the library finds in them.
// A real backend would get them from the modem.
package main

import (
	"flag"
	"fmt"
	"io"
	"log"
	"math"
	"math/cmplx"
	"os"
	"strconv"
	"strings"

	"copperline"
)

var vdsl = copperline.Profile{
	ToneSpacingHz:    4312.5,
	SymbolsPerSecond: 4000,
	AllowedBits:      []int{1, 2, 3, 4, 5, 6, 7, 8, 9, 10, 11, 12, 13, 14, 15},
	GapDB:            6.75,
	MarginDB:         6,
	TotalLimitDBm:    14.5,
}

func main() {
	cable := flag.Float64("cable", 600, "the line's length in meters")
	branch := flag.Float64("branch", 45, "a spare branch's length in meters, or 0 for none")
	radio := flag.Bool("radio", true, "whether a radio station at 909 kHz is picked up")
	planList := flag.String("plans", "", "the rates of some plans in bit/s, with commas between them")
	flag.Parse()
	log.SetFlags(0)
	if *cable < 0 || *branch < 0 {
		log.Fatal("a length can't be negative")
	}
	plans, err := parsePlans(*planList)
	if err != nil {
		log.Fatal(err)
	}

	check, err := copperline.CheckPlans(simulate(*cable, *branch, *radio), vdsl, plans)
	if err != nil {
		log.Fatal(err)
	}
	report(os.Stdout, check.Diagnosis)
	reportPlans(os.Stdout, plans, check.Answers)
}

func parsePlans(list string) ([]int64, error) {
	if list == "" {
		return nil, nil
	}
	var plans []int64
	for word := range strings.SplitSeq(list, ",") {
		rate, err := strconv.ParseInt(strings.TrimSpace(word), 10, 64)
		if err != nil {
			return nil, fmt.Errorf("can't read %q as a whole number of bit/s", word)
		}
		plans = append(plans, rate)
	}
	return plans, nil
}

func report(out io.Writer, diagnosis copperline.Diagnosis) {
	fmt.Fprintf(out, "The line can carry %.2f Mbit/s.\n", millions(diagnosis.Loading.BitsPerSecond))
	for _, notch := range diagnosis.Notches {
		fmt.Fprintf(out, "  Notch at %.2f MHz, %.0f dB deep\n", millions(notch.FrequencyHz), notch.DepthDB)
	}
	for _, noise := range diagnosis.Interference {
		fmt.Fprintf(out, "  Interference at %.2f MHz, %.0f dB high\n", millions(noise.PeakHz), noise.RiseDB)
	}

	branch, hasInterference := diagnosis.Branch, len(diagnosis.Interference) > 0
	if branch != nil {
		fmt.Fprintf(out, "%d notches suggest a spare branch of about %.0f m.\n", len(branch.Notches), branch.LengthMeters)
		fmt.Fprintf(out, "Without the branch: %.2f Mbit/s\n", millions(diagnosis.RateWithoutBranch))
	}
	if hasInterference {
		fmt.Fprintf(out, "Without the interference: %.2f Mbit/s\n", millions(diagnosis.RateWithoutInterference))
	}
	if branch != nil && hasInterference {
		fmt.Fprintf(out, "Without both: %.2f Mbit/s\n", millions(diagnosis.RateWithoutBoth))
	}
}

func reportPlans(out io.Writer, plans []int64, answers []copperline.Answer) {
	for i, answer := range answers {
		fmt.Fprintf(out, "Plan of %s Mbit/s: %s", strconv.FormatFloat(millions(plans[i]), 'f', -1, 64), answer.Verdict)
		if answer.Loading != nil {
			fmt.Fprintf(out, ", on %.4g mW", float64(answer.Loading.TotalFemtowatts)/1e12)
		}
		fmt.Fprintf(out, ". Spare margin %s, and %s after repairs.\n", decibels(answer.SpareTenths), decibels(answer.SpareTenthsAfterRepairs))
	}
}

func decibels(tenths *int) string {
	if tenths == nil {
		return "none"
	}
	return fmt.Sprintf("%.1f dB", float64(*tenths)/10)
}

func millions(n int64) float64 { return float64(n) / 1e6 }

func simulate(cableMeters, branchMeters float64, hasRadio bool) []copperline.Tone {
	tones := make([]copperline.Tone, 4096)
	for i := range tones {
		hz := float64(i) * vdsl.ToneSpacingHz
		echo := cmplx.Exp(-2 * complex(branchMeters, 0) * propagation(hz))
		gain := cmplx.Exp(-complex(cableMeters, 0)*propagation(hz)) * 2 * (1 + echo) / (3 + echo)
		tones[i] = copperline.Tone{
			LossDB:        -20 * math.Log10(cmplx.Abs(gain)),
			NoiseDBmPerHz: -130,
			LimitDBmPerHz: -58,
			Forbidden:     !isDownstream(hz),
		}
		if hasRadio {
			tones[i].NoiseDBmPerHz += max(0, 45-math.Abs(hz-909e3)/1500)
		}
	}
	return tones
}

// propagation returns the loss and the turn of phase in a meter of 0.4 mm cable.
func propagation(hz float64) complex128 {
	nepers := 2.2e-6 * math.Sqrt(hz)
	return complex(nepers, nepers+2*math.Pi*hz/2e8)
}

func isDownstream(hz float64) bool {
	return 138e3 < hz && hz < 3.75e6 || 5.2e6 < hz && hz < 8.5e6 || 12e6 < hz
}
