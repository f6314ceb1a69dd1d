package main

import (
	"errors"
	"io"
	"os"
	"strings"
	"testing"

	"hospital/codesets"
)

func TestKeepingACodeBeforeItsWithdrawn(t *testing.T) {
	example, err := os.ReadFile(sets)
	if err != nil {
		t.Fatal(err)
	}
	kept := write(t, strings.Replace(string(example), "set bedside\n", "set bedside\n  keep code BLEED\n", 1))

	const warning = `  Line 7 of bedside, "include descendants BEDSIDE", names a retired code and now applies to POC`
	expectLines(t, []string{"compare", kept, release2026, release2027},
		"From release 2026 to 2027",
		"bedside",
		"  entered GAS (Blood gases): not a member -> member",
		"  entered LAC-METER (Lactate, by meter): absent -> member",
		"  flagged LAC (Lactate): not a member -> needs review",
		warning,
		"lab-blood",
		"  entered FBC (Full blood count): absent -> member",
		"  entered LAC-LAB (Lactate, by analyzer): absent -> member",
		"  entered TROP (Troponin): absent -> member",
		"  left    GAS (Blood gases): member -> not a member",
		"  left    LAC (Lactate): member -> needs review",
		"  flagged LAC (Lactate): member -> needs review",
		"  retired BLEED (Bleeding time): member -> member",
		"  retired CBC (Complete blood count): member -> member",
		warning,
		"urine",
		"  unchanged")

	expectLines(t, []string{"causes", kept, release2026, kept, release2027},
		"From release 2026 to 2027",
		"GAS gained the parent POC",
		"  bedside GAS (Blood gases): not a member -> member",
		"  lab-blood GAS (Blood gases): member -> not a member",
		"LAC was retired",
		"  bedside LAC (Lactate): not a member -> needs review",
		"  lab-blood LAC (Lactate): member -> needs review",
		"FBC was added",
		"  lab-blood FBC (Full blood count): absent -> member",
		"LAC-LAB was added",
		"  lab-blood LAC-LAB (Lactate, by analyzer): absent -> member",
		"LAC-METER was added",
		"  bedside LAC-METER (Lactate, by meter): absent -> member",
		"TROP was added",
		"  lab-blood TROP (Troponin): absent -> member")
}

const withdrawingRelease = `release 2
code BLOOD
code FBC
code GAS
  parent BLOOD
retired BLEED
retired CLOT
retired CBC
  replacement FBC
retired IVY
  replacement BLEED
retired COAG
  replacement BLEED
  replacement CLOT
`

// labWith writes definitions in which these rules start on line 3.
func labWith(t *testing.T, rules string) string {
	return write(t, "set lab\n  include descendants BLOOD\n  "+rules+
		"\nset all\n  include set lab\nset other\n  include branch BLOOD\n")
}

func TestListingAndExplainingAKeptCode(t *testing.T) {
	vocabulary, kept := write(t, withdrawingRelease), labWith(t, "keep code BLEED")
	for _, set := range []string{"lab", "all"} {
		expectLines(t, []string{"list", kept, vocabulary, set},
			"BLEED: retired", "GAS", "IVY: retired", "COAG: needs review")
		expectLines(t, []string{"list", labWith(t, "keep code BLEED\nkeep code CLOT"), vocabulary, set},
			"BLEED: retired", "CLOT: retired", "COAG: retired", "GAS", "IVY: retired")
	}
	expectLines(t, []string{"list", kept, vocabulary, "other"}, "BLOOD", "GAS")

	expectLines(t, []string{"why", kept, vocabulary, "all", "BLEED"},
		"BLEED: member",
		`  BLEED is in all by "include set lab" (line 5)`,
		`  BLEED is in lab by "keep code BLEED" (line 3)`)
	expectLines(t, []string{"why", kept, vocabulary, "other", "BLEED"},
		"BLEED: not a member",
		"  BLEED is retired, with no replacement")
}

func TestKeepingCodesThatArentWithdrawn(t *testing.T) {
	definitions := write(t, "set old\nkeep code GAS\nkeep code CBC\nkeep code IVY\n")
	expectLines(t, []string{"list", definitions, write(t, withdrawingRelease), "old"},
		"CBC: retired",
		"FBC",
		"GAS",
		`Line 3 of old, "keep code CBC", names a retired code and now applies to FBC`,
		`Line 4 of old, "keep code IVY", names a retired code and now applies to nothing`)
}

func TestAKeepRuleAsACause(t *testing.T) {
	vocabulary := write(t, withdrawingRelease)
	included, kept := labWith(t, "include code BLEED"), labWith(t, "keep code BLEED")
	expectLines(t, []string{"causes", included, vocabulary, kept, vocabulary},
		"From release 2 to 2",
		`set lab gained the rule "keep code BLEED"`,
		"  all BLEED: not a member -> member",
		"  all COAG: not a member -> needs review",
		"  all IVY: not a member -> member",
		"  lab BLEED: not a member -> member",
		"  lab COAG: not a member -> needs review",
		"  lab IVY: not a member -> member")
	expectLines(t, []string{"causes", kept, vocabulary, included, vocabulary},
		"From release 2 to 2",
		`set lab lost the rule "keep code BLEED"`,
		"  all BLEED: member -> not a member",
		"  all COAG: needs review -> not a member",
		"  all IVY: member -> not a member",
		"  lab BLEED: member -> not a member",
		"  lab COAG: needs review -> not a member",
		"  lab IVY: member -> not a member")
}

func TestOtherFormsOfKeepAreRefused(t *testing.T) {
	for _, rule := range []string{
		"keep BLEED", "keep branch BLEED", "keep descendants BLOOD", "keep set other",
		"keep code BLEED CLOT", "keep code NOPE",
	} {
		err := run(io.Discard, []string{"list", labWith(t, rule), write(t, withdrawingRelease), "lab"})
		var mistake *codesets.CompileError
		if !errors.As(err, &mistake) || mistake.File != codesets.DefinitionsFile || mistake.Line != 3 {
			t.Errorf("%s gave %v", rule, err)
		}
	}
}

const mixedRelease = `release 2
code FBC
retired BLEED
retired CLOT
retired IVY
  replacement BLEED
retired COAG
  replacement BLEED
  replacement CLOT
retired MIX
  replacement FBC
  replacement BLEED
`

func TestAWarningNamesTheKeptCodeThatItsExclusionKeepsOut(t *testing.T) {
	definitions := write(t, "set lab\n  keep code BLEED\nset all\n  include set lab\n  exclude code BLEED\n")
	vocabulary := write(t, mixedRelease)
	const warning = `Line 5 of all, "exclude code BLEED", names a retired code and now applies to BLEED`
	expectLines(t, []string{"why", definitions, vocabulary, "all", "BLEED"},
		"BLEED: not a member",
		`  BLEED is kept out of all by "exclude code BLEED" (line 5)`,
		`  BLEED would otherwise be in all by "include set lab" (line 4)`,
		`  BLEED is in lab by "keep code BLEED" (line 2)`,
		warning)
	expectLines(t, []string{"list", definitions, vocabulary, "all"}, warning)
	expectLines(t, []string{"compare", definitions, vocabulary, vocabulary},
		"From release 2 to 2", "all", "  unchanged", "  "+warning, "lab", "  unchanged")
}
