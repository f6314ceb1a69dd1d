package codesets

import "testing"

func TestCausesGiveEveryKindAsData(t *testing.T) {
	before := mustCompile(t, []byte(`release 1
		code TOP
		code MOVED
		code RULED
		code OLD
			parent TOP
		retired SPLIT`),
		[]byte("set s\ninclude descendants TOP"))
	after := mustCompile(t, []byte(`release 2
		code TOP
		code MOVED Moved here
			parent TOP
		code RULED
		retired OLD
		code NEW
			parent TOP
		retired SPLIT
			replacement NEW`),
		[]byte("set s\ninclude descendants TOP\ninclude code RULED\nset t\ninclude code TOP"))

	only := func(set string, code Code, before, after Verdict) []SetChange {
		return []SetChange{{set, Change{code, before, after}}}
	}
	moved, split := Code{"MOVED", "Moved here", false}, Code{"SPLIT", "", true}
	want := []CauseGroup{
		{Difference{Kind: ParentGained, Code: "MOVED", Target: "TOP"},
			"MOVED gained the parent TOP", only("s", moved, NotMember, Member)},
		{Difference{Kind: CodeAdded, Code: "NEW"},
			"NEW was added", only("s", Code{ID: "NEW"}, Absent, Member)},
		{Difference{Kind: CodeRetired, Code: "OLD"},
			"OLD was retired", only("s", Code{"OLD", "", true}, Member, NotMember)},
		{Difference{Kind: ReplacementGained, Code: "SPLIT", Target: "NEW"},
			"SPLIT gained the replacement NEW", only("s", split, NotMember, Member)},
		{Difference{Kind: RuleGained, Set: "s", Rule: "include code RULED"},
			`set s gained the rule "include code RULED"`, only("s", Code{ID: "RULED"}, NotMember, Member)},
		{Difference{Kind: SetAdded, Set: "t"},
			"set t was added", only("t", Code{ID: "TOP"}, Absent, Member)},
	}
	got, err := Causes(before, after)
	expect(t, got, err, want)
	got, err = CausesIn(before, after, "s")
	expect(t, got, err, want[:5])

	got, err = Causes(after, before)
	expect(t, got, err, []CauseGroup{
		{Difference{Kind: ParentLost, Code: "MOVED", Target: "TOP"},
			"MOVED lost the parent TOP", only("s", Code{ID: "MOVED"}, Member, NotMember)},
		{Difference{Kind: CodeDropped, Code: "NEW"},
			"NEW was dropped", only("s", Code{ID: "NEW"}, Member, Absent)},
		{Difference{Kind: CodeReinstated, Code: "OLD"},
			"OLD was reinstated", only("s", Code{ID: "OLD"}, NotMember, Member)},
		{Difference{Kind: ReplacementLost, Code: "SPLIT", Target: "NEW"},
			"SPLIT lost the replacement NEW", only("s", split, Member, NotMember)},
		{Difference{Kind: RuleLost, Set: "s", Rule: "include code RULED"},
			`set s lost the rule "include code RULED"`, only("s", Code{ID: "RULED"}, Member, NotMember)},
		{Difference{Kind: SetRemoved, Set: "t"},
			"set t was removed", only("t", Code{ID: "TOP"}, Member, Absent)},
	})
}
