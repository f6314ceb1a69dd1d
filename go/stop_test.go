package codesets

import (
	"bytes"
	"fmt"
	"reflect"
	"strings"
	"sync"
	"testing"
)

const (
	outOfMemory = "the codesets library stopped: Memory"
	badArgument = "the codesets library stopped: Where at the boundary"
)

func limitHeaps(t *testing.T, size int) {
	heapLimit = size
	t.Cleanup(func() { heapLimit = 0 })
}

// expectStop fails unless a call gave this error, and no part of an answer.
func expectStop(t *testing.T, got any, err error, want string) {
	t.Helper()
	if err == nil || !strings.HasPrefix(err.Error(), want) || !reflect.ValueOf(got).IsZero() {
		t.Errorf("got %+v, %v\nwant nothing, and the error %q", got, err, want)
	}
}

// wideFiles make every call but Check need a lot of memory.
func wideFiles() (vocabulary, definitions []byte) {
	codes := bytes.NewBufferString("release " + strings.Repeat("x", 100_000) + "\nretired ALL\n")
	sets := bytes.NewBufferString("set all\n include code ALL\n")
	for n := range 500 {
		fmt.Fprintf(codes, " replacement C%d\n", n)
	}
	for n := range 500 {
		fmt.Fprintf(codes, "code C%d\nretired R%[1]d\n replacement C%[1]d\n", n)
		fmt.Fprintf(sets, "set s%d\n include code R%[1]d\n", n)
	}
	return codes.Bytes(), sets.Bytes()
}

// Each call is given more and more memory, so that it stops at many points before it can finish.
func TestRunningOutOfMemoryIsAnError(t *testing.T) {
	vocabulary, definitions := wideFiles()
	catalog, other := mustCompile(t, vocabulary, definitions), example(t, "2026")
	calls := map[string]func() (any, error){
		"Sets":          func() (any, error) { return catalog.Sets() },
		"List":          func() (any, error) { return catalog.List("all") },
		"Explain":       func() (any, error) { return catalog.Explain("all", "ALL") },
		"OutdatedRules": func() (any, error) { return catalog.OutdatedRules() },
		"Compare":       func() (any, error) { return Compare(other, catalog) },
		"Causes":        func() (any, error) { return Causes(other, catalog) },
		"CausesIn":      func() (any, error) { return CausesIn(other, catalog, "all") },
		"release":       func() (any, error) { return catalog.native.release() },
		"Compile": func() (any, error) {
			compiled, err := Compile(vocabulary, definitions)
			if err != nil {
				return compiled, err
			}
			defer compiled.Close()
			return compiled.List("all")
		},
	}
	for name, call := range calls {
		t.Run(name, func(t *testing.T) {
			want, err := call()
			if err != nil {
				t.Fatal(err)
			}
			for limit := 1; limit < 1<<26; limit += limit/16 + 1 {
				limitHeaps(t, limit)
				got, err := call()
				if err == nil && limit > 1 {
					expect(t, got, err, want)
					return
				}
				expectStop(t, got, err, outOfMemory)
			}
			t.Error("the call never finished")
		})
	}

	// A call that stopped mustn't keep a catalog from being freed.
	catalog.Close()
	other.Close()
	expect(t, []int64{catalog.users.Load(), other.users.Load()}, nil, []int64{0, 0})
}

// The library stops at a name that isn't UTF-8. These calls go round the test that prevents that.
func TestAStopEndsOnlyItsOwnCall(t *testing.T) {
	vocabulary, definitions := wideFiles()
	catalog := mustCompile(t, vocabulary, definitions)
	limitHeaps(t, 1)

	var finished sync.WaitGroup
	for range 8 {
		finished.Add(1)
		go func() {
			defer finished.Done()
			for range 500 {
				verdict, err := catalog.native.check("all", "\xff")
				expectStop(t, verdict, err, badArgument)
				listing, err := catalog.List("all")
				expectStop(t, listing, err, outOfMemory)
				verdict, err = catalog.Check("all", "ALL")
				expect(t, verdict, err, Member)
			}
		}()
	}
	finished.Wait()
}
