package main

import "testing"

func TestWhy(t *testing.T) {
	catalog(t, "why", sets, release2026, "lab-blood", "GLU-METER").expectLines(
		"GLU-METER (Glucose, by meter): not a member",
		`  GLU-METER is kept out of lab-blood by "exclude set bedside" (line 3)`,
		`  GLU-METER would otherwise be in lab-blood by "include descendants BLOOD" (line 2): BLOOD > GLU-METER`,
		`  GLU-METER is in bedside by "include descendants BEDSIDE" (line 6): BEDSIDE > GLU-METER`)
}

func TestList(t *testing.T) {
	catalog(t, "list", sets, release2027, "lab-blood").expectLines(
		"CBC (Complete blood count): retired",
		"FBC (Full blood count)",
		"GLU-LAB (Glucose, by analyzer)",
		"LAC-LAB (Lactate, by analyzer)",
		"TROP (Troponin)",
		"GLU (Glucose, by any method): needs review",
		"LAC (Lactate): needs review",
		`Line 6 of bedside, "include descendants BEDSIDE", names a retired code and now applies to POC`)
}

func TestCompare(t *testing.T) {
	catalog(t, "compare", sets, release2026, release2027).expectLines(
		"From release 2026 to 2027",
		"bedside",
		"  entered GAS (Blood gases): not a member -> member",
		"  entered LAC-METER (Lactate, by meter): absent -> member",
		"  flagged LAC (Lactate): not a member -> needs review",
		`  Line 6 of bedside, "include descendants BEDSIDE", names a retired code and now applies to POC`,
		"lab-blood",
		"  entered FBC (Full blood count): absent -> member",
		"  entered LAC-LAB (Lactate, by analyzer): absent -> member",
		"  entered TROP (Troponin): absent -> member",
		"  left    BLEED (Bleeding time): member -> not a member",
		"  left    GAS (Blood gases): member -> not a member",
		"  left    LAC (Lactate): member -> needs review",
		"  flagged LAC (Lactate): member -> needs review",
		"  retired CBC (Complete blood count): member -> member",
		`  Line 6 of bedside, "include descendants BEDSIDE", names a retired code and now applies to POC`,
		"urine",
		"  unchanged")
}

func TestCompareBackward(t *testing.T) {
	catalog(t, "compare", sets, release2027, release2026).expectLines(
		"From release 2027 to 2026",
		"bedside",
		"  left    GAS (Blood gases): member -> not a member",
		"  left    LAC-METER (Lactate, by meter): member -> absent",
		"  cleared LAC (Lactate): needs review -> not a member",
		"lab-blood",
		"  entered BLEED (Bleeding time): not a member -> member",
		"  entered GAS (Blood gases): not a member -> member",
		"  entered LAC (Lactate): needs review -> member",
		"  left    FBC (Full blood count): member -> absent",
		"  left    LAC-LAB (Lactate, by analyzer): member -> absent",
		"  left    TROP (Troponin): member -> absent",
		"  cleared LAC (Lactate): needs review -> member",
		"urine",
		"  unchanged")
}

func TestCauses(t *testing.T) {
	catalog(t, "causes", sets, release2026, sets, release2027).expectLines(
		"From release 2026 to 2027",
		"GAS gained the parent POC",
		"  bedside GAS (Blood gases): not a member -> member",
		"  lab-blood GAS (Blood gases): member -> not a member",
		"LAC was retired",
		"  bedside LAC (Lactate): not a member -> needs review",
		"  lab-blood LAC (Lactate): member -> needs review",
		"BLEED was retired",
		"  lab-blood BLEED (Bleeding time): member -> not a member",
		"FBC was added",
		"  lab-blood FBC (Full blood count): absent -> member",
		"LAC-LAB was added",
		"  lab-blood LAC-LAB (Lactate, by analyzer): absent -> member",
		"LAC-METER was added",
		"  bedside LAC-METER (Lactate, by meter): absent -> member",
		"TROP was added",
		"  lab-blood TROP (Troponin): absent -> member")
}

func TestCausesInOneSet(t *testing.T) {
	catalog(t, "causes", sets, release2027, sets, release2026, "bedside").expectLines(
		"From release 2027 to 2026",
		"GAS lost the parent POC",
		"  bedside GAS (Blood gases): member -> not a member",
		"LAC was reinstated",
		"  bedside LAC (Lactate): needs review -> not a member",
		"LAC-METER was dropped",
		"  bedside LAC-METER (Lactate, by meter): member -> absent")
	catalog(t, "causes", sets, release2026, sets, release2027, "urine").expectLines(
		"From release 2026 to 2027",
		"unchanged")
}

func TestEmptyDefinitions(t *testing.T) {
	empty := write(t, "")
	catalog(t, "compare", empty, release2026, release2027).expectLines("From release 2026 to 2027")
	catalog(t, "causes", empty, release2026, empty, release2027).expectLines("From release 2026 to 2027", "unchanged")
	catalog(t, "list", empty, release2026, "urine").expectFailure(`unknown set "urine"`)
}

func TestARuleOnASetsLineIsPartOfItsTitle(t *testing.T) {
	definitions := write(t, "set lab Blood tests exclude branch BEDSIDE\ninclude code GLU-METER\n")
	catalog(t, "list", definitions, release2026, "lab").expectLines(
		"GLU-METER (Glucose, by meter)",
		"GLU (Glucose, by any method): needs review")
}
