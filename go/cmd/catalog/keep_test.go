package main

import (
	"strings"
	"testing"
)

func TestKeepingACodeBeforeItsWithdrawn(t *testing.T) {
	kept := write(t, strings.Replace(contents(t, sets), "set bedside\n", "set bedside\n  keep code BLEED\n", 1))

	const warning = `  Line 7 of bedside, "include descendants BEDSIDE", names a retired code and now applies to POC`
	catalog(t, "compare", kept, release2026, release2027).expectLines(
		"From release 2026 to 2027",
		"bedside",
		"  entered GAS (Blood gases): not a member -> member",
		"  entered LAC-METER (Lactate, by meter): absent -> member",
		"  flagged LAC (Lactate): not a member -> needs review",
		warning,
		"lab-blood",
		"  entered FBC (Full blood count): absent -> member",
		"  entered LAC-LAB (Lactate, by analyzer): absent -> member",
		"  entered TROP (Troponin): absent -> member",
		"  left    GAS (Blood gases): member -> not a member",
		"  left    LAC (Lactate): member -> needs review",
		"  flagged LAC (Lactate): member -> needs review",
		"  retired BLEED (Bleeding time): member -> member",
		"  retired CBC (Complete blood count): member -> member",
		warning,
		"urine",
		"  unchanged")

	catalog(t, "causes", kept, release2026, kept, release2027).expectLines(
		"From release 2026 to 2027",
		"GAS gained the parent POC",
		"  bedside GAS (Blood gases): not a member -> member",
		"  lab-blood GAS (Blood gases): member -> not a member",
		"LAC was retired",
		"  bedside LAC (Lactate): not a member -> needs review",
		"  lab-blood LAC (Lactate): member -> needs review",
		"FBC was added",
		"  lab-blood FBC (Full blood count): absent -> member",
		"LAC-LAB was added",
		"  lab-blood LAC-LAB (Lactate, by analyzer): absent -> member",
		"LAC-METER was added",
		"  bedside LAC-METER (Lactate, by meter): absent -> member",
		"TROP was added",
		"  lab-blood TROP (Troponin): absent -> member")
}

func TestListingAndExplainingAKeptCode(t *testing.T) {
	vocabulary, kept := write(t, withdrawingRelease), labWith(t, "keep code BLEED")
	for _, set := range []string{"lab", "all"} {
		catalog(t, "list", kept, vocabulary, set).expectLines(
			"BLEED: retired", "GAS", "IVY: retired", "COAG: needs review")
		catalog(t, "list", labWith(t, "keep code BLEED\nkeep code CLOT"), vocabulary, set).expectLines(
			"BLEED: retired", "CLOT: retired", "COAG: retired", "GAS", "IVY: retired")
	}
	catalog(t, "list", kept, vocabulary, "other").expectLines("BLOOD", "GAS")

	catalog(t, "why", kept, vocabulary, "all", "BLEED").expectLines(
		"BLEED: member",
		`  BLEED is in all by "include set lab" (line 5)`,
		`  BLEED is in lab by "keep code BLEED" (line 3)`)
	catalog(t, "why", kept, vocabulary, "other", "BLEED").expectLines(
		"BLEED: not a member",
		"  BLEED is retired, with no replacement")
}

func TestKeepingCodesThatArentWithdrawn(t *testing.T) {
	definitions := write(t, "set old\nkeep code GAS\nkeep code CBC\nkeep code IVY\n")
	catalog(t, "list", definitions, write(t, withdrawingRelease), "old").expectLines(
		"CBC: retired",
		"FBC",
		"GAS",
		`Line 3 of old, "keep code CBC", names a retired code and now applies to FBC`,
		`Line 4 of old, "keep code IVY", names a retired code and now applies to nothing`)
}

func TestAKeepRuleAsACause(t *testing.T) {
	vocabulary := write(t, withdrawingRelease)
	included, kept := labWith(t, "include code BLEED"), labWith(t, "keep code BLEED")
	catalog(t, "causes", included, vocabulary, kept, vocabulary).expectLines(
		"From release 2 to 2",
		`set lab gained the rule "keep code BLEED"`,
		"  all BLEED: not a member -> member",
		"  all COAG: not a member -> needs review",
		"  all IVY: not a member -> member",
		"  lab BLEED: not a member -> member",
		"  lab COAG: not a member -> needs review",
		"  lab IVY: not a member -> member")
	catalog(t, "causes", kept, vocabulary, included, vocabulary).expectLines(
		"From release 2 to 2",
		`set lab lost the rule "keep code BLEED"`,
		"  all BLEED: member -> not a member",
		"  all COAG: needs review -> not a member",
		"  all IVY: member -> not a member",
		"  lab BLEED: member -> not a member",
		"  lab COAG: needs review -> not a member",
		"  lab IVY: member -> not a member")
}

func TestChangingKeepToIncludeIsNoCauseIfItDecidesNothing(t *testing.T) {
	kept, included := write(t, "set s\nkeep code CBC\n"), write(t, "set s\ninclude code CBC\n")
	catalog(t, "causes", kept, release2026, included, release2027).expectLines(
		"From release 2026 to 2027",
		"FBC was added",
		"  s FBC (Full blood count): absent -> member")
}

func TestAKeptCodeLeavesAnExcludedBranchWhenItsWithdrawn(t *testing.T) {
	older := write(t, "release 1\ncode BLOOD\ncode BEDSIDE\ncode BLEED\nparent BLOOD\nparent BEDSIDE\n")
	newer := write(t, "release 2\ncode BLOOD\ncode BEDSIDE\nretired BLEED\n")
	definitions := write(t, "set blood\ninclude descendants BLOOD\nkeep code BLEED\n"+
		"set lab\ninclude set blood\nexclude branch BEDSIDE\n")
	catalog(t, "compare", definitions, older, newer).expectLines(
		"From release 1 to 2",
		"blood",
		"  retired BLEED: member -> member",
		"lab",
		"  entered BLEED: not a member -> member")
	catalog(t, "causes", definitions, older, definitions, newer).expectLines(
		"From release 1 to 2",
		"BLEED was retired",
		"  lab BLEED: not a member -> member")
}

func TestAnExclusionReachesAKeptCodeThroughTwoReplacements(t *testing.T) {
	vocabulary := write(t, "release 1\nretired OLDEST\nreplacement IVY\nretired IVY\nreplacement BLEED\nretired BLEED\n")
	definitions := write(t, "set s\nkeep code BLEED\nexclude branch OLDEST\nkeep code OLDEST\n")
	catalog(t, "why", definitions, vocabulary, "s", "IVY").expectLines(
		"IVY: not a member",
		"  IVY is retired, and replaced by BLEED (not a member)",
		`  BLEED is kept out of s by "exclude branch OLDEST" (line 3), where BLEED replaces OLDEST`,
		`  BLEED would otherwise be in s by "keep code BLEED" (line 2)`,
		`Line 3 of s, "exclude branch OLDEST", names a retired code and now applies to BLEED`,
		`Line 4 of s, "keep code OLDEST", names a retired code and now applies to nothing`)
}
