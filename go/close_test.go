package codesets

import (
	"errors"
	"sync"
	"testing"
)

func TestCausesNeedBothCatalogsOpen(t *testing.T) {
	open, closed := example(t, "2026"), example(t, "2027")
	closed.Close()
	for _, pair := range [][2]*Catalog{{open, closed}, {closed, open}} {
		_, err := Causes(pair[0], pair[1])
		expectError(t, err, ErrClosed)
		_, err = CausesIn(pair[0], pair[1], "urine")
		expectError(t, err, ErrClosed)
	}
}

func TestCloseWhileOthersAsk(t *testing.T) {
	before, after := example(t, "2026"), example(t, "2027")
	questions := []func() (any, error){
		func() (any, error) { return after.List("lab-blood") },
		func() (any, error) { return after.Explain("lab-blood", "LAC") },
		func() (any, error) { return Compare(before, after) },
		func() (any, error) { return Compare(after, before) },
		func() (any, error) { return Compare(after, after) },
		func() (any, error) { return Causes(before, after) },
		func() (any, error) { return CausesIn(after, before, "lab-blood") },
	}
	var busy, finished sync.WaitGroup
	for _, ask := range append(questions, questions...) {
		want, _ := ask()
		busy.Add(1)
		finished.Add(1)
		go func() {
			defer finished.Done()
			for calls := 0; ; calls++ {
				if calls == 200 {
					busy.Done()
				}
				got, err := ask()
				if errors.Is(err, ErrClosed) {
					return
				}
				expect(t, got, err, want)
			}
		}()
	}
	busy.Wait()
	before.Close()
	after.Close()
	finished.Wait()
	expect(t, []int64{before.users.Load(), after.users.Load()}, nil, []int64{0, 0})
}

func TestClosingAsCallsBeginAndEnd(t *testing.T) {
	for range 500 {
		catalog := mustCompile(t, []byte("release 1\ncode A"), []byte("set s\ninclude code A"))
		finished := make(chan struct{})
		for n := range 4 {
			go func() {
				defer func() { finished <- struct{}{} }()
				for calls := 0; ; calls++ {
					if n < 2 && calls == 20 {
						catalog.Close()
					}
					verdict, err := catalog.Check("s", "A")
					if errors.Is(err, ErrClosed) {
						return
					}
					expect(t, verdict, err, Member)
				}
			}()
		}
		for range 4 {
			<-finished
		}
		expect(t, catalog.users.Load(), nil, 0)
	}
}
