package main

import (
	"os"
	"slices"
	"sync"
)

// A file is one of a command's inputs, and may be a pipe.
type file struct {
	path     string
	identity os.FileInfo // This is nil if the file can't be found, which reading it then reports.
	contents func() ([]byte, error)
}

// startReading reads each file once, however often and by whatever paths it's named, since a pipe
// has nothing left the second time. It reads them all at once, since a writer may fill its pipes in
// any order.
func startReading(paths []string) []file {
	var files []file
	for _, path := range paths {
		next := file{path: path}
		next.identity, _ = os.Stat(path)
		if earlier := slices.IndexFunc(files, next.isSameAs); earlier >= 0 {
			next.contents = files[earlier].contents
		} else {
			next.contents = sync.OnceValues(func() ([]byte, error) { return os.ReadFile(path) })
			go next.contents()
		}
		files = append(files, next)
	}
	return files
}

func (f file) isSameAs(other file) bool {
	return f.path == other.path || os.SameFile(f.identity, other.identity)
}
