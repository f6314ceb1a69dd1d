// Package codesets compiles named sets over a hierarchy of medical codes, and answers questions
// about them. The project's README.md describes the files that it reads.
package codesets

import (
	"sync/atomic"
	"unicode/utf8"
)

// A Catalog is a file of set definitions, compiled against one release of a vocabulary. It never
// changes, and any number of goroutines may use it at once, though calls other than Check may have
// to wait their turn. What its methods return is the caller's own, and outlives it.
type Catalog struct {
	native  nativeCatalog
	release string

	// There's no lock, since a check would wait for it behind a whole burst of other calls.
	closed atomic.Bool
	users  atomic.Int64 // Each call that's running or queued counts, and so does being open.
}

// Compile builds a catalog from the contents of two files, and keeps neither slice. A mistake in a
// file is a *CompileError. The catalog's memory isn't Go's, so close it when you're done.
func Compile(vocabulary, definitions []byte) (*Catalog, error) {
	native, err := compileNative(vocabulary, definitions)
	if err != nil {
		return nil, err
	}
	release, err := native.release()
	if err != nil {
		native.free()
		return nil, err
	}
	catalog := &Catalog{native: native, release: release}
	catalog.users.Store(1)
	return catalog, nil
}

// Release returns the name of the vocabulary's release.
func (c *Catalog) Release() string { return c.release }

// Sets returns the catalog's sets, in order of name.
func (c *Catalog) Sets() ([]Set, error) { return whileOpen(c, c.native.sets) }

// Check says whether a code belongs to a set. It never waits for other calls.
func (c *Catalog) Check(set, code string) (Verdict, error) {
	return askAboutCode(c, set, code, func() (Verdict, error) { return c.native.check(set, code) })
}

// Explain says whether a code belongs to a set, and why, with the outdated rules that bear on the set.
func (c *Catalog) Explain(set, code string) (Explanation, error) {
	return askAboutCode(c, set, code, func() (Explanation, error) { return c.native.explain(set, code) })
}

// List returns the codes that belong to a set, and those that need review, with the outdated rules
// that bear on the set.
func (c *Catalog) List(set string) (Listing, error) {
	return askAboutSet(c, set, func() (Listing, error) { return c.native.list(set) })
}

// OutdatedRules returns the rules that name a retired code, in the order that they're written,
// except for those that keep a withdrawn one.
func (c *Catalog) OutdatedRules() ([]OutdatedRule, error) {
	return whileOpen(c, c.native.outdatedRules)
}

// Compare returns the changes to every set of either catalog, even one that has none, in order of
// name. To see what a release changes, compile the same definitions against both vocabularies.
func Compare(before, after *Catalog) ([]SetChanges, error) {
	return whileBothOpen(before, after, func() ([]SetChanges, error) {
		return compareNative(before.native, after.native)
	})
}

// Causes groups the changes to every set by cause. A change with several causes is under each. The
// cause with the most changes comes first, and ties are in byte order of their sentences.
func Causes(before, after *Catalog) ([]CauseGroup, error) { return traceChanges(before, after, nil) }

// CausesIn is Causes for the changes to one set, whose causes may lie in the sets that it uses. A
// name that neither catalog has is ErrUnknownSet.
func CausesIn(before, after *Catalog, set string) ([]CauseGroup, error) {
	return askAboutSet(before, set, func() ([]CauseGroup, error) { return traceChanges(before, after, &set) })
}

// traceChanges traces every set if set is nil.
func traceChanges(before, after *Catalog, set *string) ([]CauseGroup, error) {
	return whileBothOpen(before, after, func() ([]CauseGroup, error) {
		return traceNative(before.native, after.native, set)
	})
}

// Close frees the catalog as soon as the calls that have begun have finished, even those that are
// still waiting their turn. Later calls return ErrClosed, and closing it again does nothing.
func (c *Catalog) Close() {
	if wasClosed := c.closed.Swap(true); !wasClosed {
		c.removeUser()
	}
}

// askAboutSet refuses a name that isn't UTF-8, which would stop the call. No catalog has such a name.
func askAboutSet[Result any](c *Catalog, set string, call func() (Result, error)) (Result, error) {
	return whileOpen(c, func() (Result, error) {
		if !utf8.ValidString(set) {
			var nothing Result
			return nothing, unknown(ErrUnknownSet, set)
		}
		return call()
	})
}

// askAboutCode does the same for a set and then a code. To go through askAboutSet would slow a check.
func askAboutCode[Result any](c *Catalog, set, code string, call func() (Result, error)) (Result, error) {
	return whileOpen(c, func() (Result, error) {
		var nothing Result
		if !utf8.ValidString(set) {
			return nothing, unknown(ErrUnknownSet, set)
		}
		if !utf8.ValidString(code) {
			return nothing, unknown(ErrUnknownCode, code)
		}
		return call()
	})
}

// whileOpen keeps the catalog's memory alive during a call. A count does that where a read lock
// couldn't, since a call that holds two catalogs could deadlock with a waiting Close.
func whileOpen[Result any](c *Catalog, call func() (Result, error)) (Result, error) {
	if !c.addUser() {
		var nothing Result
		return nothing, ErrClosed
	}
	defer c.removeUser()
	return call()
}

func whileBothOpen[Result any](before, after *Catalog, call func() (Result, error)) (Result, error) {
	return whileOpen(before, func() (Result, error) { return whileOpen(after, call) })
}

// addUser never raises the count from 0, since the catalog has then been freed.
func (c *Catalog) addUser() bool {
	for !c.closed.Load() {
		if users := c.users.Load(); users > 0 && c.users.CompareAndSwap(users, users+1) {
			return true
		}
	}
	return false
}

// removeUser frees the catalog when its last user has gone.
func (c *Catalog) removeUser() {
	if c.users.Add(-1) == 0 {
		c.native.free()
	}
}
