package main

import (
	"fmt"
	"os"

	"copperline"
)

func check(cableMeters, branchMeters float64, hasRadio bool) {
	diagnosis, err := copperline.Diagnose(simulate(cableMeters, branchMeters, hasRadio), vdsl)
	if err != nil {
		fmt.Println(err)
		return
	}
	report(os.Stdout, diagnosis)
}

func Example_faultyLine() {
	check(600, 45, true)
	// Output:
	// The line can carry 84.50 Mbit/s.
	//   Notch at 1.04 MHz, 15 dB deep
	//   Notch at 3.21 MHz, 10 dB deep
	//   Notch at 7.59 MHz, 8 dB deep
	//   Notch at 14.18 MHz, 6 dB deep
	//   Notch at 16.38 MHz, 6 dB deep
	//   Interference at 0.91 MHz, 44 dB high
	// 5 notches suggest a spare branch of about 46 m.
	// Without the branch: 91.26 Mbit/s
	// Without the interference: 85.37 Mbit/s
	// Without both: 92.14 Mbit/s
}

func Example_soundLine() {
	check(600, 0, false)
	// Output:
	// The line can carry 98.44 Mbit/s.
}

func Example_oneNotchSuggestsNothing() {
	check(200, 8, true)
	// Output:
	// The line can carry 160.30 Mbit/s.
	//   Notch at 6.08 MHz, 22 dB deep
	//   Interference at 0.91 MHz, 44 dB high
	// Without the interference: 160.90 Mbit/s
}
