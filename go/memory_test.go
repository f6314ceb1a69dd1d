package codesets

import (
	"bytes"
	"fmt"
	"slices"
	"strconv"
	"strings"
	"testing"
)

// Each of these rules now applies to the same 4,000 codes.
func TestManyCodesMergedIntoOne(t *testing.T) {
	vocabulary := bytes.NewBufferString("release 2\ncode TOP\n")
	definitions := bytes.NewBufferString("set s\n")
	for n := range 4_000 {
		fmt.Fprintf(vocabulary, "code C%d\n parent TOP\nretired R%[1]d\n replacement TOP\n", n)
		fmt.Fprintf(definitions, " include descendants R%d\n", n)
	}

	limitHeaps(t, 16<<20)
	verdict, err := mustCompile(t, vocabulary.Bytes(), definitions.Bytes()).Check("s", "C7")
	expect(t, verdict, err, Member)
}

// crowdedVocabulary has a code with many children, one with many parents, one that many codes were
// merged into, and one that was split into many. The other codes come before those, under OTHER.
func crowdedVocabulary(count, others int) []byte {
	file := bytes.NewBufferString("release crowded\ncode OTHER\n")
	for n := range others {
		fmt.Fprintf(file, "code OTHER%d\n parent OTHER\n", n)
	}
	for n := range count {
		fmt.Fprintf(file, "code PARENT%d\ncode CHILD%[1]d\n parent HUB\nretired MERGED%[1]d\n replacement HUB\n", n)
	}
	file.WriteString("code HUB\n")
	for n := range count {
		fmt.Fprintf(file, " parent PARENT%d\n", n)
	}
	file.WriteString("retired SPLIT\n")
	for n := range count {
		fmt.Fprintf(file, " replacement CHILD%d\n", n)
	}
	return file.Bytes()
}

// everySelector has each way to select codes of a crowdedVocabulary, with # for a number.
func everySelector() []string {
	selectors := []string{"set base"}
	for _, scope := range []string{"code", "descendants", "branch"} {
		for _, code := range []string{"HUB", "PARENT#", "CHILD#", "MERGED#", "SPLIT"} {
			selectors = append(selectors, scope+" "+code)
		}
	}
	return selectors
}

// bytesPerByte is the memory that compiling may take for each byte of the files.
const bytesPerByte = 40

func TestASetNeedsMemoryInProportionToTheFiles(t *testing.T) {
	const count = 1_500
	vocabulary := crowdedVocabulary(count, 0)
	for _, selector := range everySelector() {
		t.Run(selector, func(t *testing.T) {
			definitions := bytes.NewBufferString("set base\n include branch HUB\nset s\n")
			for n := range count {
				selected := strings.ReplaceAll(selector, "#", strconv.Itoa(n))
				fmt.Fprintf(definitions, " include %s\n exclude %[1]s\n", selected)
			}

			allowed := bytesPerByte * (len(vocabulary) + definitions.Len())
			limitHeaps(t, allowed)
			catalog := mustCompile(t, vocabulary, definitions.Bytes())

			// A list may also take memory for each code that its warnings name.
			limitHeaps(t, 0)
			outdated, err := catalog.OutdatedRules()
			must(t, err)
			for _, rule := range outdated {
				allowed += 64 * len(rule.CurrentCodes)
			}
			limitHeaps(t, allowed)
			listing, err := catalog.List("s")
			expect(t, listing, err, Listing{OutdatedRules: outdated})
		})
	}
}

// Most of a hospital's sets are short lists of codes.
func TestManySmallSets(t *testing.T) {
	vocabulary := bytes.NewBufferString("release 1\n")
	for n := range 100_000 {
		fmt.Fprintf(vocabulary, "code C%d\n", n)
	}
	var definitions bytes.Buffer
	for n := range 10_000 {
		fmt.Fprintf(&definitions, "set s%d\n include code C%d\n", n, n*10)
	}

	limitHeaps(t, 100<<20)
	verdict, err := mustCompile(t, vocabulary.Bytes(), definitions.Bytes()).Check("s9999", "C99990")
	expect(t, verdict, err, Member)
}

// A set may keep some memory for each code that it lists, but no more than a few bits for each
// code of the vocabulary.
func TestASetKeepsMemoryInProportionToItsCodes(t *testing.T) {
	const count, others = 10, 50_000
	const copies = 20 // A heap grows 64 KB at a time, so a few sets can't be measured.
	vocabulary := crowdedVocabulary(count, others)
	const base = "set base\n include branch HUB\n"
	baseline := int(mustCompile(t, vocabulary, []byte(base)).native.memory.size)

	selectors := append(everySelector(), "branch OTHER")
	for _, included := range selectors {
		t.Run(included, func(t *testing.T) {
			definitions := bytes.NewBufferString(base)
			for n, excluded := range slices.Repeat(selectors, copies) {
				rules := fmt.Sprintf("set s%d\n include %s\n exclude %s\n", n, included, excluded)
				definitions.WriteString(strings.ReplaceAll(rules, "#", strconv.Itoa(n%count)))
			}
			catalog := mustCompile(t, vocabulary, definitions.Bytes())

			allowed := 0
			for n := range selectors {
				listing, err := catalog.List(fmt.Sprint("s", n))
				must(t, err)
				allowed += copies * (1024 + min(64*(len(listing.Members)+len(listing.NeedsReview)), others/2))
			}
			if kept := int(catalog.native.memory.size) - baseline; kept > allowed {
				t.Errorf("the sets keep %d bytes, and may keep %d", kept, allowed)
			}
		})
	}
}

// To gather the other sets' rules, a call would need far more memory than these are given.
func TestOtherSetsOutdatedRulesCostAnAnswerNothing(t *testing.T) {
	definitions := bytes.NewBufferString("set s\n include code MERGED0\n")
	for n := range 20_000 {
		fmt.Fprintf(definitions, "set other%d\n include set s\n exclude code SPLIT\n", n)
	}
	catalog := mustCompile(t, crowdedVocabulary(10, 0), definitions.Bytes())
	want := []OutdatedRule{{"s", 2, "include code MERGED0", []string{"HUB"}}}

	limitHeaps(t, 128<<10)
	listing, err := catalog.List("s")
	expect(t, listing.OutdatedRules, err, want)
	explanation, err := catalog.Explain("s", "HUB")
	expect(t, explanation.OutdatedRules, err, want)
}
