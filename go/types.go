package codesets

import (
	"errors"
	"fmt"
)

// A Verdict says whether a code belongs to a set.
type Verdict string

const (
	Member    Verdict = "member"
	NotMember Verdict = "not a member"
	// NeedsReview is for a retired code whose replacements disagree.
	NeedsReview Verdict = "needs review"
)

// A Code is an entry in a vocabulary.
type Code struct {
	ID      string
	Name    string
	Retired bool
}

// A Set identifies one of a catalog's sets.
type Set struct {
	Name  string
	Title string
}

// A Listing has a set's codes, in order of ID.
type Listing struct {
	Members     []Code // These include retired codes whose replacements all belong.
	NeedsReview []Code
}

// A File is one of Compile's two inputs.
type File string

const (
	VocabularyFile  File = "vocabulary"
	DefinitionsFile File = "definitions"
)

// A CompileError says why a file was refused. Lines are counted from 1.
type CompileError struct {
	File    File
	Line    int
	Message string
}

func (e *CompileError) Error() string {
	return fmt.Sprintf("%s, line %d: %s", e.File, e.Line, e.Message)
}

// Test for these with errors.Is.
var (
	ErrUnknownSet  = errors.New("unknown set")
	ErrUnknownCode = errors.New("unknown code")
	ErrClosed      = errors.New("the catalog is closed")
)
