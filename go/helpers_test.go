// What more than one file of tests uses.

package codesets

import (
	"bytes"
	"errors"
	"fmt"
	"os"
	"reflect"
	"strings"
	"testing"
	"time"
)

func must(t *testing.T, err error) {
	t.Helper()
	if err != nil {
		t.Fatal(err)
	}
}

func expect[T any](t *testing.T, got T, err error, want T) {
	t.Helper()
	if err != nil || !reflect.DeepEqual(got, want) {
		t.Errorf("got %+v, %v\nwant %+v", got, err, want)
	}
}

func expectError(t *testing.T, got, want error) {
	t.Helper()
	if !errors.Is(got, want) {
		t.Errorf("got the error %v, want %v", got, want)
	}
}

func mustCompile(t *testing.T, vocabulary, definitions []byte) *Catalog {
	t.Helper()
	catalog, err := Compile(vocabulary, definitions)
	must(t, err)
	t.Cleanup(catalog.Close)
	return catalog
}

// example compiles the sets in examples/ against one of the releases there.
func example(t *testing.T, release string) *Catalog {
	t.Helper()
	vocabulary, err := os.ReadFile("../examples/" + release + ".vocab")
	must(t, err)
	definitions, err := os.ReadFile("../examples/hospital.sets")
	must(t, err)
	catalog := mustCompile(t, vocabulary, definitions)
	// The catalog must not depend on these.
	clear(vocabulary)
	clear(definitions)
	return catalog
}

// queuedCalls has every question whose cost can grow with a catalog.
func queuedCalls(before, after *Catalog, set, code string) map[string]func() (any, error) {
	return map[string]func() (any, error){
		"Sets":          func() (any, error) { return after.Sets() },
		"List":          func() (any, error) { return after.List(set) },
		"Explain":       func() (any, error) { return after.Explain(set, code) },
		"OutdatedRules": func() (any, error) { return after.OutdatedRules() },
		"Compare":       func() (any, error) { return Compare(before, after) },
		"Causes":        func() (any, error) { return Causes(before, after) },
		"CausesIn":      func() (any, error) { return CausesIn(before, after, set) },
	}
}

// limitHeaps makes the library stop any call that needs more than this many bytes, until the test ends.
func limitHeaps(t *testing.T, size int) {
	heapLimit = size
	t.Cleanup(func() { heapLimit = 0 })
}

const (
	outOfMemory = "the codesets library stopped: Memory"
	badArgument = "the codesets library stopped: Where at the boundary"
)

// expectStop fails unless a call gave this error, and no part of an answer.
func expectStop(t *testing.T, got any, err error, want string) {
	t.Helper()
	if err == nil || !strings.HasPrefix(err.Error(), want) || !reflect.ValueOf(got).IsZero() {
		t.Errorf("got %+v, %v\nwant nothing, and the error %q", got, err, want)
	}
}

// timedCauses fails if tracing takes anything like as long as following each path would.
func timedCauses(t *testing.T, trace func() ([]CauseGroup, error)) []CauseGroup {
	t.Helper()
	start := time.Now()
	groups, err := trace()
	must(t, err)
	t.Log("traced in", time.Since(start))
	if elapsed := time.Since(start); elapsed > 30*time.Second {
		t.Errorf("tracing took %v", elapsed)
	}
	return groups
}

// counts has the number of changes under each cause's sentence.
func counts(groups []CauseGroup) map[string]int {
	counted := map[string]int{}
	for _, group := range groups {
		counted[group.Text] = len(group.Changes)
	}
	return counted
}

// These are about the size of a national terminology. Run with -v to see the times.
const (
	activeCodes  = 400_000
	retiredCodes = 100_000
	setCount     = 2_000
)

// wideFiles make every call but Check need a lot of memory.
func wideFiles() (vocabulary, definitions []byte) {
	codes := bytes.NewBufferString("release " + strings.Repeat("x", 100_000) + "\nretired ALL\n")
	sets := bytes.NewBufferString("set all\n include code ALL\n")
	for n := range 500 {
		fmt.Fprintf(codes, " replacement C%d\n", n)
	}
	for n := range 500 {
		fmt.Fprintf(codes, "code C%d\nretired R%[1]d\n replacement C%[1]d\n", n)
		fmt.Fprintf(sets, "set s%d\n include code R%[1]d\n", n)
	}
	return codes.Bytes(), sets.Bytes()
}
