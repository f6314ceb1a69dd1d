package codesets

import (
	"sync"
	"testing"
)

// Each call is given more and more memory, so that it stops at many points before it can finish.
func TestRunningOutOfMemoryIsAnError(t *testing.T) {
	vocabulary, definitions := wideFiles()
	catalog, other := mustCompile(t, vocabulary, definitions), example(t, "2026")
	calls := queuedCalls(other, catalog, "all", "ALL")
	calls["release"] = func() (any, error) { return catalog.native.release() }
	calls["Compile"] = func() (any, error) {
		compiled, err := Compile(vocabulary, definitions)
		if err != nil {
			return compiled, err
		}
		defer compiled.Close()
		return compiled.List("all")
	}
	for name, call := range calls {
		t.Run(name, func(t *testing.T) {
			want, err := call()
			must(t, err)
			for limit := 1; limit < 1<<26; limit += limit/16 + 1 {
				limitHeaps(t, limit)
				got, err := call()
				if err == nil && limit > 1 {
					expect(t, got, err, want)
					return
				}
				expectStop(t, got, err, outOfMemory)
			}
			t.Error("the call never finished")
		})
	}

	// A call that stopped mustn't keep a catalog from being freed.
	catalog.Close()
	other.Close()
	expect(t, []int64{catalog.users.Load(), other.users.Load()}, nil, []int64{0, 0})
}

// The library stops at a name that isn't UTF-8. These calls go round the test that prevents that.
func TestAStopEndsOnlyItsOwnCall(t *testing.T) {
	vocabulary, definitions := wideFiles()
	catalog := mustCompile(t, vocabulary, definitions)
	limitHeaps(t, 1)

	var finished sync.WaitGroup
	for range 8 {
		finished.Add(1)
		go func() {
			defer finished.Done()
			for range 500 {
				verdict, err := catalog.native.check("all", "\xff")
				expectStop(t, verdict, err, badArgument)
				listing, err := catalog.List("all")
				expectStop(t, listing, err, outOfMemory)
				verdict, err = catalog.Check("all", "ALL")
				expect(t, verdict, err, Member)
			}
		}()
	}
	finished.Wait()
}
