package codesets

import (
	"bytes"
	"fmt"
	"testing"
	"time"
)

// largeVocabulary is a tree in which every tenth code is also under BEDSIDE, as is movedCode.
func largeVocabulary(movedCode int) []byte {
	file := bytes.NewBufferString("release large\ncode BEDSIDE\ncode C0\n")
	for n := 1; n < activeCodes; n++ {
		fmt.Fprintf(file, "code C%d Invented test number %d\n parent C%d\n", n, n, (n-1)/8)
		if isLeaf := n >= activeCodes/8; isLeaf && n%10 == 0 || n == movedCode {
			file.WriteString(" parent BEDSIDE\n")
		}
	}
	for n := range retiredCodes {
		first := activeCodes - 2*retiredCodes + 2*n
		fmt.Fprintf(file, "retired R%d\n replacement C%d\n replacement C%d\n", n, first, first+1)
	}
	return file.Bytes()
}

func TestLargeVocabulary(t *testing.T) {
	definitions := bytes.NewBufferString("set by-hand\n")
	for n := range 20_000 {
		fmt.Fprintf(definitions, " include code C%d\n", n*20)
	}
	for n := range setCount {
		fmt.Fprintf(definitions, "set s%d\n include branch C%d\n exclude branch BEDSIDE\n", n, n%200)
	}
	older, newer := largeVocabulary(0), largeVocabulary(200_003)

	start := time.Now()
	lap := func(step string) {
		t.Log(step, time.Since(start))
		start = time.Now()
	}
	before, after := mustCompile(t, older, definitions.Bytes()), mustCompile(t, newer, definitions.Bytes())
	lap("compile both")

	listing, err := before.List("s0")
	lap("list")
	const bedside, split = activeCodes * 7 / 8 / 10, retiredCodes / 5
	expect(t, len(listing.Members), err, activeCodes-bedside+retiredCodes-split)
	expect(t, len(listing.NeedsReview), err, split)

	explanation, err := before.Explain("s0", "R0")
	lap("explain")
	expect(t, explanation.Verdict, err, NeedsReview)
	explanation, err = before.Explain("by-hand", "C40")
	lap("explain among 20,000 rules")
	expect(t, len(explanation.Reasons), err, 1)

	changes, err := Compare(before, after)
	lap("compare")
	moved := Change{Code{"C200003", "Invented test number 200003", false}, Member, NotMember}
	disputed := Change{Code{"R1", "", true}, Member, NeedsReview}
	expect(t, changes[1], err, SetChanges{
		Set: "s0", Presence: Kept, Left: []Change{moved, disputed}, Flagged: []Change{disputed},
	})
}

// A recursive search would run out of stack on these.
func TestLongChains(t *testing.T) {
	const depth = 50_000
	vocabulary := bytes.NewBufferString("release deep\ncode C0\n")
	fmt.Fprintf(vocabulary, "retired R0\n replacement C%d\n", depth)
	nested := bytes.NewBufferString("set s0\n include code C0\n")
	for n := 1; n <= depth; n++ {
		fmt.Fprintf(vocabulary, "code C%d\n parent C%d\nretired R%[1]d\n replacement R%[2]d\n", n, n-1)
		fmt.Fprintf(nested, "set s%d\n include set s%d\n", n, n-1)
	}
	nested.WriteString("set all\n include branch C0\n")
	catalog := mustCompile(t, vocabulary.Bytes(), nested.Bytes())

	explanation, err := catalog.Explain("all", fmt.Sprint("R", depth))
	expect(t, explanation.Verdict, err, Member)
	expect(t, len(explanation.Reasons[depth+1].Match.Path), err, depth+1)
	explanation, err = catalog.Explain(fmt.Sprint("s", depth), "C0")
	expect(t, len(explanation.Reasons), err, depth+1)
}

// A walk from each of these sets would take minutes.
func TestAWarningPassesUpALongChain(t *testing.T) {
	const depth = 50_000
	nested := bytes.NewBufferString("set s0\n include code OLD\n")
	for n := 1; n <= depth; n++ {
		fmt.Fprintf(nested, "set s%d\n include set s%d\n", n, n-1)
	}
	catalog := mustCompile(t, []byte("release 2\ncode NEW\nretired OLD\n replacement NEW"), nested.Bytes())
	want := []OutdatedRule{{"s0", 2, "include code OLD", []string{"NEW"}}}

	listing, err := catalog.List(fmt.Sprint("s", depth))
	expect(t, listing.OutdatedRules, err, want)

	start := time.Now()
	changes, err := Compare(catalog, catalog)
	if elapsed := time.Since(start); elapsed > 10*time.Second {
		t.Errorf("the comparison took %v", elapsed)
	}
	expect(t, len(changes), err, depth+1)
	for _, set := range changes {
		expect(t, set.OutdatedRules, nil, want)
	}
}

// One set keeps 20,000 withdrawn codes, and a long chain of sets passes on another.
func TestManyKeptCodes(t *testing.T) {
	const count = 20_000
	vocabulary := bytes.NewBufferString("release 2\ncode TOP\nretired GONE\n")
	keeping := bytes.NewBufferString("set by-hand\n")
	nested := new(bytes.Buffer)
	for n := range count {
		fmt.Fprintf(vocabulary, "retired W%d\nretired R%[1]d\n replacement W%[1]d\n", n)
		fmt.Fprintf(keeping, " keep code W%d\n", n)
		fmt.Fprintf(nested, "set s%d\n include set s%d\n", n+1, n)
	}
	before := mustCompile(t, vocabulary.Bytes(), fmt.Append(nil, "set by-hand\n include code TOP\nset s0\n include code GONE\n", nested))
	after := mustCompile(t, vocabulary.Bytes(), fmt.Append(nil, keeping, " include code TOP\nset s0\n keep code GONE\n", nested))

	listing, err := after.List("by-hand")
	expect(t, len(listing.Members), err, 2*count+1)
	explanation, err := after.Explain(fmt.Sprint("s", count), "GONE")
	expect(t, len(explanation.Reasons), err, count+1)

	groups := timedCauses(t, func() ([]CauseGroup, error) { return Causes(before, after) })
	expect(t, len(groups), nil, count+1)
	expect(t, counts(groups[:2]), nil, map[string]int{
		`set s0 gained the rule "keep code GONE"`:    count + 1,
		`set by-hand gained the rule "keep code W0"`: 2,
	})
}

// To search the set's inclusions for each of these exclusions would take quadratic time.
func TestManyKeptCodesThatAreExcluded(t *testing.T) {
	const count = 50_000
	vocabulary, definitions := bytes.NewBufferString("release 2\n"), bytes.NewBufferString("set s\n")
	var want []OutdatedRule
	for n := range count {
		code := fmt.Sprint("W", n)
		fmt.Fprintf(vocabulary, "retired %s\n", code)
		fmt.Fprintf(definitions, " keep code %s\n exclude code %[1]s\n", code)
		want = append(want, OutdatedRule{"s", 2*n + 3, "exclude code " + code, []string{code}})
	}
	catalog := mustCompile(t, vocabulary.Bytes(), definitions.Bytes())

	start := time.Now()
	outdated, err := catalog.OutdatedRules()
	if elapsed := time.Since(start); elapsed > 5*time.Second {
		t.Errorf("the warnings took %v", elapsed)
	}
	expect(t, outdated, err, want)
}
