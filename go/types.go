package codesets

import (
	"errors"
	"fmt"
)

// A Verdict says whether a code belongs to a set.
type Verdict string

const (
	Member    Verdict = "member"
	NotMember Verdict = "not a member"
	// NeedsReview is for a retired code whose replacements disagree.
	NeedsReview Verdict = "needs review"
	// Absent appears only in a Change, where one catalog lacks the code or the set.
	Absent Verdict = "absent"
)

// A Code is an entry in a vocabulary.
type Code struct {
	ID      string
	Name    string
	Retired bool
}

// A Set identifies one of a catalog's sets.
type Set struct {
	Name  string
	Title string
}

// A Listing has a set's codes, in order of ID.
type Listing struct {
	Members       []Code // These include retired codes whose replacements all belong, and withdrawn ones that a keep rule brings in.
	NeedsReview   []Code
	OutdatedRules []OutdatedRule // Those that bear on the set, in order of line.
}

// An Explanation is a verdict and the facts behind it. The first reason decides the verdict, and
// the others go on through the code's replacements and the sets that the set uses.
type Explanation struct {
	Code          Code
	Verdict       Verdict
	Reasons       []Reason
	OutdatedRules []OutdatedRule // Those that bear on the set, whatever the code, in order of line.
}

// A Cause is the kind of fact that a Reason states. It has nothing to do with Causes, which gives
// the cause of a change between two catalogs as a Difference.
type Cause string

const (
	Included    Cause = "included"
	Excluded    Cause = "excluded"
	Overruled   Cause = "overruled" // A rule includes the code, but an exclusion wins.
	NotIncluded Cause = "not included"
	Replaced    Cause = "replaced"
	Withdrawn   Cause = "withdrawn" // The code is retired, with no replacement, and no rule brings it in.
)

// A Reason is one fact about a code and a set.
type Reason struct {
	Set          string
	Code         string
	Cause        Cause
	Match        *Match   // For Included, Excluded and Overruled.
	Replacements []string // For Replaced.
	Text         string   // The same fact, as a sentence.
}

// A Match is a rule that selects a code.
type Match struct {
	Line int
	Rule string
	// Path goes from the rule's code down to the selected one. It's empty if the rule names a set.
	Path []string
	// RetiredCode is the rule's code, if that's been replaced. Path then starts at a replacement.
	RetiredCode string
}

// SetChanges says how one set differs between two catalogs. Each list of changes is in order of ID.
type SetChanges struct {
	Set      string
	Presence Presence
	Entered  []Change // Codes that are members, and weren't.
	Left     []Change // Codes that were members, and aren't.
	Flagged  []Change // Codes that now need review. One that was a member is in Left too.
	Cleared  []Change // Codes that no longer need review. One that's a member is in Entered too.
	Retired  []Change // Members that have been retired, and still belong through their replacements or by being kept.

	// OutdatedRules are those that bear on the set in the second catalog, in order of line.
	OutdatedRules []OutdatedRule
}

// A Presence says which of two catalogs define a set.
type Presence string

const (
	Kept    Presence = "kept" // Both catalogs define the set. This has nothing to do with a keep rule.
	Added   Presence = "added"
	Removed Presence = "removed"
)

// A Change has a code's verdicts in two catalogs.
type Change struct {
	Code   Code // From the newer release, unless that has dropped it.
	Before Verdict
	After  Verdict
}

// A CauseGroup is one difference between two catalogs, with the changes that it caused.
type CauseGroup struct {
	Cause   Difference
	Text    string      // The cause, as a sentence.
	Changes []SetChange // In order of set, and then of ID.
}

// A SetChange is a code that entered or left a set, or was flagged or cleared in it.
type SetChange struct {
	Set string
	Change
}

// A Difference is one edit to the definitions or the vocabulary. A field that its kind doesn't use
// is empty.
type Difference struct {
	Kind   DifferenceKind
	Set    string // The set that was added or removed, or that gained or lost the rule.
	Rule   string
	Code   string
	Target string // The parent or the replacement that Code gained or lost.
}

// A DifferenceKind says what was edited, and how.
type DifferenceKind string

const (
	SetAdded          DifferenceKind = "set added"
	SetRemoved        DifferenceKind = "set removed"
	CodeAdded         DifferenceKind = "code added"
	CodeDropped       DifferenceKind = "code dropped"
	CodeRetired       DifferenceKind = "code retired"
	CodeReinstated    DifferenceKind = "code reinstated"
	ParentGained      DifferenceKind = "parent gained"
	ParentLost        DifferenceKind = "parent lost"
	ReplacementGained DifferenceKind = "replacement gained"
	ReplacementLost   DifferenceKind = "replacement lost"
	RuleGained        DifferenceKind = "rule gained"
	RuleLost          DifferenceKind = "rule lost"
)

// An OutdatedRule names a retired code, so it may no longer mean what its author meant. It bears on
// its own set, and on each set that includes or excludes that one, directly or through others.
// A rule that keeps a withdrawn code isn't outdated.
type OutdatedRule struct {
	Set  string // The set that holds the rule.
	Line int
	Rule string
	// CurrentCodes are the codes that the rule now applies to, in order. They needn't all be active,
	// since an exclusion also names each withdrawn code that it selects, if an include or a keep of
	// the same set selects that code too.
	CurrentCodes []string
}

// A File is one of Compile's two inputs.
type File string

const (
	VocabularyFile  File = "vocabulary"
	DefinitionsFile File = "definitions"
)

// A CompileError says why a file was refused. Lines are counted from 1.
type CompileError struct {
	File    File
	Line    int
	Message string
}

func (e *CompileError) Error() string {
	return fmt.Sprintf("%s, line %d: %s", e.File, e.Line, e.Message)
}

// Test for these with errors.Is.
var (
	ErrUnknownSet  = errors.New("unknown set")
	ErrUnknownCode = errors.New("unknown code")
	ErrClosed      = errors.New("the catalog is closed")
)
