package main

import (
	"os"
	"slices"
	"sync"
)

// A file is one of a command's inputs, and may be a pipe.
type file struct {
	path     string
	identity os.FileInfo // This is nil if the file can't be found, which reading it then reports.
	contents func() ([]byte, error)
}

// A reader reads each file once, however often and by whatever paths it's named, since a pipe has
// nothing left the second time.
type reader struct{ started []file }

// start reads a file in the background. A command starts all of its files before it waits for any,
// since a writer may fill its pipes in any order.
func (r *reader) start(path string) file {
	next := file{path: path}
	next.identity, _ = os.Stat(path)
	if earlier := slices.IndexFunc(r.started, next.isSameAs); earlier >= 0 {
		next.contents = r.started[earlier].contents
	} else {
		next.contents = sync.OnceValues(func() ([]byte, error) { return os.ReadFile(path) })
		go next.contents()
	}
	r.started = append(r.started, next)
	return next
}

func (f file) isSameAs(other file) bool {
	return f.path == other.path || os.SameFile(f.identity, other.identity)
}
