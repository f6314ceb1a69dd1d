package main

import (
	"slices"
	"strings"
	"testing"
)

// lapsedFiles have an exclusion that lets METER in, since its code was withdrawn.
func lapsedFiles(t *testing.T) (definitions, vocabulary string) {
	return write(t, "set s\ninclude code METER\nexclude branch BEDSIDE"),
		write(t, "release 2\ncode METER\nretired BEDSIDE")
}

const lapseWarning = `Line 3 of s, "exclude branch BEDSIDE", names a retired code and now applies to nothing` + "\n"

func TestListWarnsOfALapsedExclusion(t *testing.T) {
	definitions, vocabulary := lapsedFiles(t)
	catalog(t, "list", definitions, vocabulary, "s").expectOutput("METER\n" + lapseWarning)
}

func TestEveryCommandWarnsOfALapsedExclusion(t *testing.T) {
	definitions, newer := lapsedFiles(t)
	older := write(t, "release 1\ncode BEDSIDE\ncode METER\nparent BEDSIDE")
	for _, args := range everyCommand(question{
		definitions: definitions, vocabulary: newer, oldVocabulary: older, newVocabulary: newer,
		set: "s", code: "METER",
	}) {
		answer := catalog(t, args...)
		if args[0] == "causes" { // It prints no warnings, and shows the lapse by its cause.
			answer.expectLines("From release 1 to 2", "BEDSIDE was retired", "  s METER: not a member -> member")
		} else if got := answer.output(); strings.Count(got, lapseWarning) != 1 {
			t.Errorf("%s gave\n%s", args[0], got)
		}
	}
}

const wardSets = `set lab-blood
  include descendants BLOOD
  exclude set bedside
set bedside
  include descendants BEDSIDE
set billable
  include set lab-blood
  include set bedside
set urine
  include descendants URINE
set counts
  include code CBC
`

const wardRelease1 = `release 1
code BLOOD
code URINE
code BEDSIDE
code CBC
  parent BLOOD
code METER
  parent BLOOD
  parent BEDSIDE
code DIP
  parent URINE
`

const wardRelease2 = `release 2
code BLOOD
code URINE
code FBC
  parent BLOOD
code METER
  parent BLOOD
code DIP
  parent URINE
retired BEDSIDE
  replacement METER
retired CBC
  replacement FBC
`

const (
	line5  = `Line 5 of bedside, "include descendants BEDSIDE", names a retired code and now applies to METER`
	line12 = `Line 12 of counts, "include code CBC", names a retired code and now applies to FBC`
)

func TestAnAnswerHasJustItsOwnWarnings(t *testing.T) {
	definitions, first, second := write(t, wardSets), write(t, wardRelease1), write(t, wardRelease2)

	catalog(t, "why", definitions, second, "lab-blood", "METER").expectLines(
		"METER: member",
		`  METER is in lab-blood by "include descendants BLOOD" (line 2): BLOOD > METER`,
		line5)

	catalog(t, "list", definitions, second, "urine").expectLines("DIP")

	catalog(t, "compare", definitions, first, second).expectLines(
		"From release 1 to 2",
		"bedside",
		"  left    METER: member -> not a member",
		"  "+line5,
		"billable",
		"  entered BEDSIDE: not a member -> member",
		"  entered FBC: absent -> member",
		"  retired CBC: member -> member",
		"  "+line5,
		"counts",
		"  entered FBC: absent -> member",
		"  retired CBC: member -> member",
		"  "+line12,
		"lab-blood",
		"  entered BEDSIDE: not a member -> member",
		"  entered FBC: absent -> member",
		"  entered METER: not a member -> member",
		"  retired CBC: member -> member",
		"  "+line5,
		"urine",
		"  unchanged")

	catalog(t, "compare", definitions, second, second).expectLines(
		"From release 2 to 2",
		"bedside", "  unchanged", "  "+line5,
		"billable", "  unchanged", "  "+line5,
		"counts", "  unchanged", "  "+line12,
		"lab-blood", "  unchanged", "  "+line5,
		"urine", "  unchanged")
}

const mixedRelease = `release 2
code FBC
retired BLEED
retired CLOT
retired IVY
  replacement BLEED
retired COAG
  replacement BLEED
  replacement CLOT
retired MIX
  replacement FBC
  replacement BLEED
`

func TestAnExclusionsWarningNamesTheKeptCodeThatItOverrules(t *testing.T) {
	definitions := write(t, "set lab\n  keep code BLEED\nset all\n  include set lab\n  exclude code BLEED\n")
	vocabulary := write(t, mixedRelease)
	const warning = `Line 5 of all, "exclude code BLEED", names a retired code and now applies to BLEED`
	catalog(t, "why", definitions, vocabulary, "all", "BLEED").expectLines(
		"BLEED: not a member",
		`  BLEED is kept out of all by "exclude code BLEED" (line 5)`,
		`  BLEED would otherwise be in all by "include set lab" (line 4)`,
		`  BLEED is in lab by "keep code BLEED" (line 2)`,
		warning)
	catalog(t, "list", definitions, vocabulary, "all").expectLines(warning)
	catalog(t, "compare", definitions, vocabulary, vocabulary).expectLines(
		"From release 2 to 2", "all", "  unchanged", "  "+warning, "lab", "  unchanged")
}

func TestAWarningQuotesItsRuleAsWritten(t *testing.T) {
	for _, code := range []string{`\LAB\OLD`, `A"B`} {
		definitions := write(t, "set lab\ninclude code "+code)
		vocabulary := write(t, "release 2\ncode \\LAB\\NEW\nretired "+code+"\nreplacement \\LAB\\NEW")
		members := []string{`\LAB\NEW`, code + ": retired"}
		slices.Sort(members)
		catalog(t, "list", definitions, vocabulary, "lab").expectLines(members[0], members[1],
			`Line 2 of lab, "include code `+code+`", names a retired code and now applies to \LAB\NEW`)
	}
}

// The ids have every visible ASCII character, and others that Go would escape or that it wouldn't.
func TestEveryCommandQuotesARuleAsWritten(t *testing.T) {
	chars := []rune("É血\U000F0000\u0378\u0600")
	for char := '!'; char <= '~'; char++ {
		chars = append(chars, char)
	}
	for _, char := range chars {
		code := "A" + string(char) + "d"
		rule := "include code " + code
		definitions, other := write(t, "set s\n"+rule), write(t, "set s\ninclude code OTHER")
		vocabulary := write(t, "release 2\ncode OTHER\ncode NEW\nretired "+code+"\nreplacement NEW")
		for _, command := range []struct {
			args   []string
			quotes int
		}{
			{[]string{"why", definitions, vocabulary, "s", "NEW"}, 2}, // A reason and a warning.
			{[]string{"list", definitions, vocabulary, "s"}, 1},
			{[]string{"compare", definitions, vocabulary, vocabulary}, 1},
			{[]string{"causes", other, vocabulary, definitions, vocabulary}, 1},
		} {
			if got := catalog(t, command.args...).output(); strings.Count(got, `"`+rule+`"`) != command.quotes {
				t.Errorf("%s gave\n%s", command.args[0], got)
			}
		}
	}
}
