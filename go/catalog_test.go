package codesets

import "testing"

func TestCheck(t *testing.T) {
	catalog := example(t, "2026")
	for code, want := range map[string]Verdict{"CBC": Member, "GLU-METER": NotMember, "GLU": NeedsReview} {
		got, err := catalog.Check("lab-blood", code)
		expect(t, got, err, want)
	}
}

func TestExplainGivesEveryCause(t *testing.T) {
	catalog := mustCompile(t, []byte(`release 1
		code TOP
		code LEAF
			parent TOP
		code APART
		retired OLD-TOP
			replacement TOP
		retired GONE
		retired R Asked about
			replacement TOP
			replacement LEAF
			replacement APART
			replacement GONE`),
		[]byte("set s\ninclude branch OLD-TOP\nexclude code LEAF"))

	got, err := catalog.Explain("s", "R")
	expect(t, got.Reasons[1].Text, err, `TOP is in s by "include branch OLD-TOP" (line 2), where TOP replaces OLD-TOP`)
	for i := range got.Reasons {
		got.Reasons[i].Text = ""
	}
	const inclusion = "include branch OLD-TOP"
	expect(t, got, err, Explanation{Code{"R", "Asked about", true}, NeedsReview, []Reason{
		{Set: "s", Code: "R", Cause: Replaced, Replacements: []string{"TOP", "LEAF", "APART", "GONE"}},
		{Set: "s", Code: "TOP", Cause: Included, Match: &Match{2, inclusion, []string{"TOP"}, "OLD-TOP"}},
		{Set: "s", Code: "LEAF", Cause: Excluded, Match: &Match{3, "exclude code LEAF", []string{"LEAF"}, ""}},
		{Set: "s", Code: "LEAF", Cause: Overruled, Match: &Match{2, inclusion, []string{"TOP", "LEAF"}, "OLD-TOP"}},
		{Set: "s", Code: "APART", Cause: NotIncluded},
		{Set: "s", Code: "GONE", Cause: Withdrawn},
	}, []OutdatedRule{{"s", 2, inclusion, []string{"TOP"}}}})
}

func TestUnknownNames(t *testing.T) {
	catalog := example(t, "2026")
	for _, name := range []string{"", "cbc", "CBC\x00", "\xff"} {
		_, err := catalog.Check("lab-blood", name)
		expectError(t, err, ErrUnknownCode)
		_, err = catalog.Check(name, "CBC")
		expectError(t, err, ErrUnknownSet)
		_, err = catalog.Explain("lab-blood", name)
		expectError(t, err, ErrUnknownCode)
		_, err = catalog.List(name)
		expectError(t, err, ErrUnknownSet)
		_, err = CausesIn(catalog, catalog, name)
		expectError(t, err, ErrUnknownSet)
	}
}

func TestListsOutliveTheCatalog(t *testing.T) {
	catalog := mustCompile(t,
		[]byte("release 1\ncode A Sérum\ncode B\nretired R\nreplacement A\nreplacement B"),
		[]byte("set s Just A\ninclude code A"))
	sets, setsErr := catalog.Sets()
	listing, listErr := catalog.List("s")
	catalog.Close()
	expect(t, catalog.Release(), nil, "1")
	expect(t, sets, setsErr, []Set{{"s", "Just A"}})
	expect(t, listing, listErr, Listing{[]Code{{"A", "Sérum", false}}, []Code{{"R", "", true}}, nil})
}

func TestCompare(t *testing.T) {
	before, after := example(t, "2026"), example(t, "2027")
	changes, err := Compare(before, after)
	lactate := Change{Code{"LAC", "Lactate", true}, Member, NeedsReview}
	expect(t, changes[1], err, SetChanges{
		Set:      "lab-blood",
		Presence: Kept,
		Entered: []Change{
			{Code{"FBC", "Full blood count", false}, Absent, Member},
			{Code{"LAC-LAB", "Lactate, by analyzer", false}, Absent, Member},
			{Code{"TROP", "Troponin", false}, Absent, Member},
		},
		Left: []Change{
			{Code{"BLEED", "Bleeding time", true}, Member, NotMember},
			{Code{"GAS", "Blood gases", false}, Member, NotMember},
			lactate,
		},
		Flagged: []Change{lactate},
		Retired: []Change{{Code{"CBC", "Complete blood count", true}, Member, Member}},

		OutdatedRules: []OutdatedRule{{"bedside", 6, "include descendants BEDSIDE", []string{"POC"}}},
	})

	changes, err = Compare(after, before)
	expect(t, changes[1].Cleared, err, []Change{{Code{"LAC", "Lactate", false}, NeedsReview, Member}})
}

func TestCompareSetsThatComeAndGo(t *testing.T) {
	vocabulary := []byte("release 1\ncode A")
	changes, err := Compare(
		mustCompile(t, vocabulary, []byte("set s\ninclude code A")),
		mustCompile(t, vocabulary, []byte("set t\ninclude code A")))
	expect(t, changes, err, []SetChanges{
		{Set: "s", Presence: Removed, Left: []Change{{Code{ID: "A"}, Member, Absent}}},
		{Set: "t", Presence: Added, Entered: []Change{{Code{ID: "A"}, Absent, Member}}},
	})
}

func TestALapsedExclusionIsReported(t *testing.T) {
	catalog := mustCompile(t,
		[]byte("release 2\ncode METER\nretired BEDSIDE"),
		[]byte("set s\ninclude code METER\nexclude branch BEDSIDE"))
	want := []OutdatedRule{{"s", 3, "exclude branch BEDSIDE", nil}}
	got, err := catalog.OutdatedRules()
	expect(t, got, err, want)
	listing, err := catalog.List("s")
	expect(t, listing.OutdatedRules, err, want)
	explanation, err := catalog.Explain("s", "METER")
	expect(t, explanation.OutdatedRules, err, want)
}

func TestOutdatedRules(t *testing.T) {
	got, err := example(t, "2027").OutdatedRules()
	expect(t, got, err, []OutdatedRule{{"bedside", 6, "include descendants BEDSIDE", []string{"POC"}}})
}

func TestCompileErrors(t *testing.T) {
	_, err := Compile(nil, nil)
	expect[error](t, err, nil, &CompileError{VocabularyFile, 1, `a vocabulary begins with "release NAME"`})
	_, err = Compile([]byte("release 1"), []byte("set s\ninclude code A"))
	expect[error](t, err, nil, &CompileError{DefinitionsFile, 2, "unknown code A"})
}
