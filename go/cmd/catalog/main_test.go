package main

import (
	"fmt"
	"os"
)

const (
	sets        = "../../../examples/hospital.sets"
	release2026 = "../../../examples/2026.vocab"
	release2027 = "../../../examples/2027.vocab"
)

func catalog(args ...string) {
	if err := run(os.Stdout, args); err != nil {
		fmt.Println("error:", err)
	}
}

func Example_why() {
	catalog("why", sets, release2026, "lab-blood", "GLU-METER")
	// Output:
	// GLU-METER (Glucose, by meter): not a member
	//   GLU-METER is kept out of lab-blood by "exclude set bedside" (line 3)
	//   GLU-METER would otherwise be in lab-blood by "include descendants BLOOD" (line 2): BLOOD > GLU-METER
	//   GLU-METER is in bedside by "include descendants BEDSIDE" (line 6): BEDSIDE > GLU-METER
}

func Example_list() {
	catalog("list", sets, release2027, "lab-blood")
	// Output:
	// CBC (Complete blood count): retired
	// FBC (Full blood count)
	// GLU-LAB (Glucose, by analyzer)
	// LAC-LAB (Lactate, by analyzer)
	// TROP (Troponin)
	// GLU (Glucose, by any method): needs review
	// LAC (Lactate): needs review
	// Line 6 of bedside, "include descendants BEDSIDE", names a retired code and now applies to POC
}

func Example_compare() {
	catalog("compare", sets, release2026, release2027)
	// Output:
	// From release 2026 to 2027
	// bedside
	//   entered GAS (Blood gases): not a member -> member
	//   entered LAC-METER (Lactate, by meter): absent -> member
	//   flagged LAC (Lactate): not a member -> needs review
	//   Line 6 of bedside, "include descendants BEDSIDE", names a retired code and now applies to POC
	// lab-blood
	//   entered FBC (Full blood count): absent -> member
	//   entered LAC-LAB (Lactate, by analyzer): absent -> member
	//   entered TROP (Troponin): absent -> member
	//   left    BLEED (Bleeding time): member -> not a member
	//   left    GAS (Blood gases): member -> not a member
	//   left    LAC (Lactate): member -> needs review
	//   flagged LAC (Lactate): member -> needs review
	//   retired CBC (Complete blood count): member -> member
	//   Line 6 of bedside, "include descendants BEDSIDE", names a retired code and now applies to POC
	// urine
	//   unchanged
}

func Example_causes() {
	catalog("causes", sets, release2026, sets, release2027)
	// Output:
	// From release 2026 to 2027
	// GAS gained the parent POC
	//   bedside GAS (Blood gases): not a member -> member
	//   lab-blood GAS (Blood gases): member -> not a member
	// LAC was retired
	//   bedside LAC (Lactate): not a member -> needs review
	//   lab-blood LAC (Lactate): member -> needs review
	// BLEED was retired
	//   lab-blood BLEED (Bleeding time): member -> not a member
	// FBC was added
	//   lab-blood FBC (Full blood count): absent -> member
	// LAC-LAB was added
	//   lab-blood LAC-LAB (Lactate, by analyzer): absent -> member
	// LAC-METER was added
	//   bedside LAC-METER (Lactate, by meter): absent -> member
	// TROP was added
	//   lab-blood TROP (Troponin): absent -> member
}

func Example_causesInOneSet() {
	catalog("causes", sets, release2027, sets, release2026, "bedside")
	catalog("causes", sets, release2026, sets, release2027, "urine")
	catalog("causes", sets, release2026, sets, release2027, "Urine")
	catalog("causes", sets, release2026, sets, release2027, "")
	// Output:
	// From release 2027 to 2026
	// GAS lost the parent POC
	//   bedside GAS (Blood gases): member -> not a member
	// LAC was reinstated
	//   bedside LAC (Lactate): needs review -> not a member
	// LAC-METER was dropped
	//   bedside LAC-METER (Lactate, by meter): member -> absent
	// From release 2026 to 2027
	// unchanged
	// error: unknown set "Urine"
	// error: unknown set ""
}

func Example_mistakes() {
	catalog("why", sets, release2026, "lab-blood", "TROP")
	catalog("list", sets, sets, "lab-blood")
	// Output:
	// error: unknown code "TROP"
	// error: compiling ../../../examples/hospital.sets against ../../../examples/hospital.sets: vocabulary, line 1: a vocabulary begins with "release NAME"
}
