package codesets

import "runtime"

// A queue limits how many calls run at once, whatever their catalogs. Go doesn't count a call into
// the library against GOMAXPROCS, so each goroutine of a burst could otherwise hold a thread and a
// heap. One that waits here holds neither.
type queue chan struct{}

// Each kind of call has its own, so that a quick one doesn't wait behind comparisons that take minutes.
var (
	setsQueue     = newQueue()
	explainQueue  = newQueue()
	listQueue     = newQueue()
	outdatedQueue = newQueue()
	compareQueue  = newQueue()
	causesQueue   = newQueue()
	causesInQueue = newQueue()
)

func newQueue() queue { return make(queue, runtime.GOMAXPROCS(0)) }

func (q queue) waitForTurn() { q <- struct{}{} }

func (q queue) endTurn() { <-q }
