package main

import (
	"fmt"
	"os"

	"copperline"
)

func check(cableMeters, branchMeters float64, hasRadio bool) {
	diagnosis, err := copperline.Diagnose(simulate(cableMeters, branchMeters, hasRadio), vdsl)
	if err != nil {
		fmt.Println(err)
		return
	}
	report(os.Stdout, diagnosis)
}

func Example_faultyLine() {
	check(600, 45, true)
	// Output:
	// The line can carry 84.50 Mbit/s.
	//   Notch at 1.04 MHz, 15 dB deep
	//   Notch at 3.21 MHz, 10 dB deep
	//   Notch at 7.59 MHz, 8 dB deep
	//   Notch at 14.18 MHz, 6 dB deep
	//   Notch at 16.38 MHz, 6 dB deep
	//   Interference at 0.91 MHz, 44 dB high
	// 5 notches suggest a spare branch of about 46 m.
	// Without the branch: 91.26 Mbit/s
	// Without the interference: 85.37 Mbit/s
	// Without both: 92.14 Mbit/s
}

func Example_soundLine() {
	check(600, 0, false)
	// Output:
	// The line can carry 98.44 Mbit/s.
}

func Example_oneNotchSuggestsNothing() {
	check(200, 8, true)
	// Output:
	// The line can carry 160.30 Mbit/s.
	//   Notch at 6.08 MHz, 22 dB deep
	//   Interference at 0.91 MHz, 44 dB high
	// Without the interference: 160.90 Mbit/s
}

func Example_plans() {
	plans, _ := parsePlans("55000000,85000000,90000000, 92000000,100500000,1000000000")
	checked, err := copperline.CheckPlans(simulate(600, 45, true), vdsl, plans)
	if err != nil {
		fmt.Println(err)
	}
	reportPlans(os.Stdout, plans, checked.Answers)
	// Output:
	// Plan of 55 Mbit/s: now, on 1.782 mW. Spare margin 8.2 dB, and 10.7 dB after repairs.
	// Plan of 85 Mbit/s: either. Spare margin -0.2 dB, and 1.9 dB after repairs.
	// Plan of 90 Mbit/s: without the branch. Spare margin -1.9 dB, and 0.7 dB after repairs.
	// Plan of 92 Mbit/s: without both. Spare margin -2.3 dB, and 0.0 dB after repairs.
	// Plan of 100.5 Mbit/s: out of reach. Spare margin -4.9 dB, and -2.4 dB after repairs.
	// Plan of 1000 Mbit/s: out of reach. Spare margin none, and none after repairs.
}

func Example_listsOfPlans() {
	for _, list := range []string{"", "5,-1,5", "18.5", "1,,2"} {
		fmt.Println(parsePlans(list))
	}
	// Output:
	// [] <nil>
	// [5 -1 5] <nil>
	// [] can't read "18.5" as a whole number of bit/s
	// [] can't read "" as a whole number of bit/s
}
