//go:build linux && !race

package codesets

import (
	"bytes"
	"errors"
	"fmt"
	"os"
	"os/exec"
	"runtime/pprof"
	"slices"
	"sync"
	"sync/atomic"
	"syscall"
	"testing"
	"time"
)

const (
	crowd       = 50_000
	listedCodes = 1_300
)

// inLittleMemory runs a test in a process of its own, which ends as soon as it has taken 1 GB.
func inLittleMemory(t *testing.T, test func()) {
	if os.Getenv("IN_LITTLE_MEMORY") == "" {
		alone := exec.Command(os.Args[0], "-test.v", "-test.timeout=5m", "-test.run=^"+t.Name()+"$")
		alone.Env = append(os.Environ(), "IN_LITTLE_MEMORY=1", "GOMAXPROCS=4")
		out, err := alone.CombinedOutput()
		t.Logf("%s", out)
		must(t, err)
		return
	}
	peak := func() int64 {
		var usage syscall.Rusage
		syscall.Getrusage(syscall.RUSAGE_SELF, &usage)
		if usage.Maxrss<<10 >= 1e9 {
			fmt.Println("the process passed 1 GB")
			os.Exit(1)
		}
		return usage.Maxrss >> 10
	}
	go func() {
		for range time.Tick(10 * time.Millisecond) {
			peak()
		}
	}()
	test()
	t.Log("the peak was", peak(), "MB")
}

// startBurst starts goroutines that all make a call at once, and returns a way to wait for them.
func startBurst(goroutines int, call func()) (wait func()) {
	var finished sync.WaitGroup
	start := make(chan struct{})
	for range goroutines {
		finished.Add(1)
		go func() {
			defer finished.Done()
			<-start
			call()
		}()
	}
	close(start)
	return finished.Wait
}

// nationalCatalog has 400,000 named codes, of which the set s has 1,300.
func nationalCatalog(t *testing.T) *Catalog {
	vocabulary := bytes.NewBufferString("release large\ncode TOP Every test in s\ncode OTHER Every other test\n")
	for n := range activeCodes - 2 {
		parent := "OTHER"
		if n%300 == 0 && n/300 < listedCodes {
			parent = "TOP"
		}
		fmt.Fprintf(vocabulary, "code C%d Invented test number %[1]d\n parent %s\n", n, parent)
	}
	return mustCompile(t, vocabulary.Bytes(), []byte("set s\ninclude descendants TOP"))
}

func TestABurstOfLists(t *testing.T) {
	inLittleMemory(t, func() {
		catalog := nationalCatalog(t)
		var answered atomic.Int64
		wait := startBurst(crowd, func() {
			listing, err := catalog.List("s")
			expect(t, len(listing.Members), err, listedCodes)
			answered.Add(1)
		})

		// A check that waited its turn would come after nearly all of the lists.
		for answered.Load() < crowd/10 {
			time.Sleep(time.Millisecond)
		}
		before := answered.Load()
		verdict, err := catalog.Check("s", "C0")
		expect(t, verdict, err, Member)
		if lists := answered.Load() - before; lists > crowd/10 {
			t.Errorf("a check waited for %d lists", lists)
		}
		wait()
	})
}

func TestClosingDuringABurst(t *testing.T) {
	inLittleMemory(t, func() {
		catalog := nationalCatalog(t)
		want, err := catalog.List("s")
		expect(t, len(want.Members), err, listedCodes)
		var started atomic.Int64
		startBurst(crowd, func() {
			if started.Add(1) == crowd/5 {
				catalog.Close()
			}
			listing, err := catalog.List("s")
			if !errors.Is(err, ErrClosed) && (err != nil || !slices.Equal(listing.Members, want.Members)) {
				t.Errorf("got %d members, and %v", len(listing.Members), err)
			}
		})()
		_, err = catalog.List("s")
		expectError(t, err, ErrClosed)
	})
}

// A running call holds a thread, so the threads show how many ran at once, even if they were small.
func TestABurstOfEachCall(t *testing.T) {
	inLittleMemory(t, func() {
		vocabulary, definitions := wideFiles()
		catalog := mustCompile(t, vocabulary, definitions)
		empty := mustCompile(t, []byte("release 0"), nil)
		threads := pprof.Lookup("threadcreate")
		for name, call := range queuedCalls(empty, catalog, "all", "ALL") {
			want, err := call()
			must(t, err)
			before := threads.Count()
			startBurst(1_000, func() {
				got, err := call()
				expect(t, got, err, want)
			})()
			if added := threads.Count() - before; added > 24 {
				t.Errorf("a burst of %s took %d more threads", name, added)
			}
		}
	})
}

// Each comparison and each trace takes megabytes to match the codes of these two catalogs.
func TestABurstOfEveryCallTogether(t *testing.T) {
	inLittleMemory(t, func() {
		before, after := nationalCatalog(t), nationalCatalog(t)
		var waits []func()
		for name, call := range queuedCalls(before, after, "s", "C0") {
			goroutines := 100
			if name == "Explain" {
				goroutines = crowd
			}
			waits = append(waits, startBurst(goroutines, func() {
				if _, err := call(); err != nil {
					t.Error(name, err)
				}
			}))
		}
		for _, wait := range waits {
			wait()
		}
	})
}
