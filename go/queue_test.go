package codesets

import (
	"reflect"
	"slices"
	"testing"
	"time"
)

func TestNoMethodIsLeftOutOfQueuedCalls(t *testing.T) {
	methods := reflect.TypeFor[*Catalog]()
	for i := range methods.NumMethod() {
		name := methods.Method(i).Name
		if queuedCalls(nil, nil, "", "")[name] == nil && !slices.Contains([]string{"Check", "Close", "Release"}, name) {
			t.Error("no burst tests", name)
		}
	}
}

var queues = map[string]queue{
	"Sets": setsQueue, "List": listQueue, "Explain": explainQueue, "OutdatedRules": outdatedQueue,
	"Compare": compareQueue, "Causes": causesQueue, "CausesIn": causesInQueue,
}

// A call that waited for the wrong queue would hang here.
func TestAFullQueueHoldsUpOnlyItsOwnKindOfCall(t *testing.T) {
	for held, turns := range queues {
		t.Run(held, func(t *testing.T) {
			before, after := example(t, "2026"), example(t, "2027")
			calls := queuedCalls(before, after, "lab-blood", "LAC")
			want, err := calls[held]()
			must(t, err)

			for range cap(turns) {
				turns.waitForTurn()
			}
			answered := make(chan struct{})
			go func() {
				defer close(answered)
				got, err := calls[held]()
				expect(t, got, err, want)
			}()
			for after.users.Load() == 1 {
				time.Sleep(time.Millisecond)
			}

			verdict, err := after.Check("lab-blood", "LAC")
			expect(t, verdict, err, NeedsReview)
			for name, call := range calls {
				if name != held {
					_, err := call()
					expect(t, err, nil, nil)
				}
			}

			// The waiting call keeps its catalogs, and a later one is refused without waiting.
			before.Close()
			after.Close()
			_, err = calls[held]()
			expectError(t, err, ErrClosed)
			expect(t, after.users.Load(), nil, 1)

			for range cap(turns) {
				turns.endTurn()
			}
			<-answered
			expect(t, []int64{before.users.Load(), after.users.Load()}, nil, []int64{0, 0})
		})
	}
}
