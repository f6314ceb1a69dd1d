package main

import (
	"os"
	"path/filepath"
	"slices"
	"strings"
	"testing"
)

func write(t *testing.T, contents string) string {
	path := filepath.Join(t.TempDir(), "file")
	if err := os.WriteFile(path, []byte(contents), 0o600); err != nil {
		t.Fatal(err)
	}
	return path
}

func expectLines(t *testing.T, args []string, lines ...string) {
	t.Helper()
	var out strings.Builder
	err := run(&out, args)
	if want := strings.Join(lines, "\n") + "\n"; err != nil || out.String() != want {
		t.Errorf("%s gave %v and\n%s\nwant\n%s", args[0], err, out.String(), want)
	}
}

// lapsedFiles have an exclusion that lets METER in, since its code was withdrawn.
func lapsedFiles(t *testing.T) (definitions, vocabulary string) {
	return write(t, "set s\ninclude code METER\nexclude branch BEDSIDE"),
		write(t, "release 2\ncode METER\nretired BEDSIDE")
}

const lapseWarning = `Line 3 of s, "exclude branch BEDSIDE", names a retired code and now applies to nothing` + "\n"

func TestListWarnsOfALapsedExclusion(t *testing.T) {
	definitions, vocabulary := lapsedFiles(t)
	var out strings.Builder
	err := run(&out, []string{"list", definitions, vocabulary, "s"})
	if want := "METER\n" + lapseWarning; err != nil || out.String() != want {
		t.Errorf("got %q, %v\nwant %q", out.String(), err, want)
	}
}

// The commands are taken from the usage message, so a new one is tested too.
func TestEveryCommandWarnsOfALapsedExclusion(t *testing.T) {
	definitions, vocabulary := lapsedFiles(t)
	values := map[string]string{
		"DEFINITIONS":     definitions,
		"VOCABULARY":      vocabulary,
		"OLD-DEFINITIONS": definitions,
		"NEW-DEFINITIONS": definitions,
		"[SET]":           "s",
		"OLD-VOCABULARY":  write(t, "release 1\ncode BEDSIDE\ncode METER\nparent BEDSIDE"),
		"NEW-VOCABULARY":  vocabulary,
		"SET":             "s",
		"CODE":            "METER",
	}
	for _, usage := range strings.Split(errUsage.Error(), "\n")[1:] {
		args := strings.Fields(usage)[1:]
		for i, name := range args[1:] {
			args[i+1] = values[name]
		}
		var out strings.Builder
		err := run(&out, args)
		isRight := strings.Count(out.String(), lapseWarning) == 1
		if args[0] == "causes" { // It prints no warnings, and shows the lapse by its cause.
			isRight = out.String() == "From release 1 to 2\nBEDSIDE was retired\n  s METER: not a member -> member\n"
		}
		if err != nil || !isRight {
			t.Errorf("%s gave %q, %v", args[0], out.String(), err)
		}
	}
}

const wardSets = `set lab-blood
  include descendants BLOOD
  exclude set bedside
set bedside
  include descendants BEDSIDE
set billable
  include set lab-blood
  include set bedside
set urine
  include descendants URINE
set counts
  include code CBC
`

const wardRelease1 = `release 1
code BLOOD
code URINE
code BEDSIDE
code CBC
  parent BLOOD
code METER
  parent BLOOD
  parent BEDSIDE
code DIP
  parent URINE
`

const wardRelease2 = `release 2
code BLOOD
code URINE
code FBC
  parent BLOOD
code METER
  parent BLOOD
code DIP
  parent URINE
retired BEDSIDE
  replacement METER
retired CBC
  replacement FBC
`

const (
	line5  = `Line 5 of bedside, "include descendants BEDSIDE", names a retired code and now applies to METER`
	line12 = `Line 12 of counts, "include code CBC", names a retired code and now applies to FBC`
)

func TestAnAnswerHasJustItsOwnWarnings(t *testing.T) {
	definitions, first, second := write(t, wardSets), write(t, wardRelease1), write(t, wardRelease2)

	expectLines(t, []string{"why", definitions, second, "lab-blood", "METER"},
		"METER: member",
		`  METER is in lab-blood by "include descendants BLOOD" (line 2): BLOOD > METER`,
		line5)

	expectLines(t, []string{"list", definitions, second, "urine"}, "DIP")

	expectLines(t, []string{"compare", definitions, first, second},
		"From release 1 to 2",
		"bedside",
		"  left    METER: member -> not a member",
		"  "+line5,
		"billable",
		"  entered BEDSIDE: not a member -> member",
		"  entered FBC: absent -> member",
		"  retired CBC: member -> member",
		"  "+line5,
		"counts",
		"  entered FBC: absent -> member",
		"  retired CBC: member -> member",
		"  "+line12,
		"lab-blood",
		"  entered BEDSIDE: not a member -> member",
		"  entered FBC: absent -> member",
		"  entered METER: not a member -> member",
		"  retired CBC: member -> member",
		"  "+line5,
		"urine",
		"  unchanged")

	expectLines(t, []string{"compare", definitions, second, second},
		"From release 2 to 2",
		"bedside", "  unchanged", "  "+line5,
		"billable", "  unchanged", "  "+line5,
		"counts", "  unchanged", "  "+line12,
		"lab-blood", "  unchanged", "  "+line5,
		"urine", "  unchanged")
}

func TestAWarningQuotesItsRuleAsWritten(t *testing.T) {
	for _, code := range []string{`\LAB\OLD`, `A"B`} {
		definitions := write(t, "set lab\ninclude code "+code)
		vocabulary := write(t, "release 2\ncode \\LAB\\NEW\nretired "+code+"\nreplacement \\LAB\\NEW")
		members := []string{`\LAB\NEW`, code + ": retired"}
		slices.Sort(members)
		expectLines(t, []string{"list", definitions, vocabulary, "lab"}, members[0], members[1],
			`Line 2 of lab, "include code `+code+`", names a retired code and now applies to \LAB\NEW`)
	}
}

// The ids have every visible ASCII character, and others that Go would escape or that it wouldn't.
func TestEveryCommandQuotesARuleAsWritten(t *testing.T) {
	chars := []rune("É血\U000F0000\u0378\u0600")
	for char := '!'; char <= '~'; char++ {
		chars = append(chars, char)
	}
	for _, char := range chars {
		code := "A" + string(char) + "d"
		rule := "include code " + code
		definitions, other := write(t, "set s\n"+rule), write(t, "set s\ninclude code OTHER")
		vocabulary := write(t, "release 2\ncode OTHER\ncode NEW\nretired "+code+"\nreplacement NEW")
		for _, command := range []struct {
			args   []string
			quotes int
		}{
			{[]string{"why", definitions, vocabulary, "s", "NEW"}, 2}, // A reason and a warning.
			{[]string{"list", definitions, vocabulary, "s"}, 1},
			{[]string{"compare", definitions, vocabulary, vocabulary}, 1},
			{[]string{"causes", other, vocabulary, definitions, vocabulary}, 1},
		} {
			var out strings.Builder
			if err := run(&out, command.args); err != nil || strings.Count(out.String(), `"`+rule+`"`) != command.quotes {
				t.Errorf("%s gave %v and\n%s", command.args[0], err, out.String())
			}
		}
	}
}
