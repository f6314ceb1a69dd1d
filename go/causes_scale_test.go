package codesets

import (
	"bytes"
	"fmt"
	"testing"
)

// In this tree every fourth code has a second parent. The edits give some codes the parent BEDSIDE.
func tangledVocabulary(isEdited bool) []byte {
	file := bytes.NewBufferString("release large\ncode BEDSIDE\ncode C0\n")
	for n := 1; n < activeCodes; n++ {
		fmt.Fprintf(file, "code C%d Invented test number %[1]d\n parent C%d\n", n, (n-1)/8)
		if n%4 == 0 {
			fmt.Fprintf(file, " parent C%d\n", n/9)
		}
		if isEdited && (n == 100 || n >= 1_000 && n%81 == 0) {
			file.WriteString(" parent BEDSIDE\n")
		}
	}
	return file.Bytes()
}

func TestCausesOfALargeRelease(t *testing.T) {
	definitions := bytes.NewBufferString("set bedside\n include descendants BEDSIDE\nset by-hand\n exclude set bedside\n")
	for n := range 20_000 {
		fmt.Fprintf(definitions, " include branch C%d\n", n*20+19)
	}
	for n := range 1_500 {
		fmt.Fprintf(definitions, "set s%d\n include branch C%d\n exclude set bedside\n", n, n%750)
	}
	before := mustCompile(t, tangledVocabulary(false), definitions.Bytes())
	after := mustCompile(t, tangledVocabulary(true), definitions.Bytes())

	// No code is retired, so the changes are those that entered or left.
	untraced := map[SetChange]bool{}
	comparison, err := Compare(before, after)
	must(t, err)
	for _, changes := range comparison {
		for _, change := range append(changes.Entered, changes.Left...) {
			untraced[SetChange{changes.Set, change}] = true
		}
	}
	total := len(untraced)

	groups := timedCauses(t, func() ([]CauseGroup, error) { return Causes(before, after) })
	t.Log(total, "changes have", len(groups), "causes")
	expect(t, groups[0].Text, nil, "C100 gained the parent BEDSIDE")
	for _, group := range groups {
		for _, change := range group.Changes {
			untraced[change] = false
		}
	}
	expect(t, len(untraced), nil, total)
	for change, isUntraced := range untraced {
		if isUntraced {
			t.Fatal("no cause for", change)
		}
	}

	// Matching the codes of the two releases takes most of this. To trace all of bedside's changes,
	// let alone every set's, would take more.
	limitHeaps(t, 16<<20)
	groups = timedCauses(t, func() ([]CauseGroup, error) { return CausesIn(before, after, "s749") })
	expect(t, len(groups) > 0, nil, true)
	_, err = CausesIn(before, after, "bedside")
	expectStop(t, []CauseGroup(nil), err, outOfMemory)
}

// Each rung doubles the number of paths through the parents, the replacements and the sets. They're
// also too deep for a recursive search, or for a fresh search from each code.
func TestCausesAlongLadders(t *testing.T) {
	const depth = 25_000
	var codes, sets bytes.Buffer
	for n := 1; n <= depth; n++ {
		for _, side := range []string{"A", "B"} {
			fmt.Fprintf(&codes, "code %s%d\n parent A%d\n parent B%[3]d\n", side, n, n-1)
			fmt.Fprintf(&codes, "retired R%s%d\n replacement RA%d\n replacement RB%[3]d\n", side, n, n-1)
			fmt.Fprintf(&sets, "set s%s%d\n include set sA%d\n include set sB%[3]d\n", side, n, n-1)
		}
	}
	codes.WriteString("code TOP\ncode B0\nretired RA0\n replacement LEAF\nretired RB0\n replacement LEAF\n")
	codes.WriteString("code OTHER\ncode SPARE\n")
	sets.WriteString("set sA0\n include descendants SPARE\nset sB0\n include branch SPARE\n")
	fmt.Fprintf(&sets, "set below\n include branch TOP\nset renamed\n include descendants RA%d\n", depth)
	compile := func(rest string) *Catalog {
		return mustCompile(t, []byte("release 1\n"+codes.String()+rest), sets.Bytes())
	}
	before := compile("code A0\ncode LEAF\ncode X\ncode Y")
	after := compile("code A0\n parent TOP\ncode LEAF\n parent TOP\ncode X\n parent SPARE\ncode Y\n parent LEAF")

	groups := timedCauses(t, func() ([]CauseGroup, error) { return Causes(before, after) })
	expect(t, counts(groups), nil, map[string]int{
		"A0 gained the parent TOP":   2*depth + 1,
		"LEAF gained the parent TOP": 2*depth + 3,
		"X gained the parent SPARE":  2*depth + 2,
		"Y gained the parent LEAF":   2,
	})
	groups = timedCauses(t, func() ([]CauseGroup, error) { return CausesIn(after, before, fmt.Sprint("sA", depth)) })
	expect(t, counts(groups), nil, map[string]int{"X lost the parent SPARE": 1})
}

// Each code has thousands of new paths to BLOOD, and none of them decides anything.
func TestEditsThatDecideNothingArentTraced(t *testing.T) {
	const depth = 20_000
	older := bytes.NewBufferString("release 1\ncode BLOOD\ncode BEDSIDE\ncode C0\n parent BLOOD\n")
	newer := bytes.NewBufferString(older.String() + " parent BEDSIDE\n")
	for n := 1; n < depth; n++ {
		fmt.Fprintf(older, "code C%d\n parent C%d\n", n, n-1)
		fmt.Fprintf(newer, "code C%d\n parent C%d\n parent BLOOD\n", n, n-1)
	}
	definitions := []byte("set lab\n include branch BLOOD\n exclude branch BEDSIDE")
	before, after := mustCompile(t, older.Bytes(), definitions), mustCompile(t, newer.Bytes(), definitions)

	limitHeaps(t, 64<<20)
	groups, err := Causes(before, after)
	expect(t, counts(groups), err, map[string]int{"C0 gained the parent BEDSIDE": depth})
	groups, err = Causes(after, before)
	expect(t, counts(groups), err, map[string]int{"C0 lost the parent BEDSIDE": depth})
}
