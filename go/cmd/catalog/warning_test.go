package main

import (
	"os"
	"path/filepath"
	"strings"
	"testing"
)

// lapsedFiles have an exclusion that lets METER in, since its code was withdrawn.
func lapsedFiles(t *testing.T) (definitions, vocabulary string) {
	write := func(name, contents string) string {
		path := filepath.Join(t.TempDir(), name)
		if err := os.WriteFile(path, []byte(contents), 0o600); err != nil {
			t.Fatal(err)
		}
		return path
	}
	return write("sets", "set s\ninclude code METER\nexclude branch BEDSIDE"),
		write("vocab", "release 2\ncode METER\nretired BEDSIDE")
}

const lapseWarning = `Line 3, "exclude branch BEDSIDE", names a retired code and now applies to nothing` + "\n"

func TestListWarnsOfALapsedExclusion(t *testing.T) {
	definitions, vocabulary := lapsedFiles(t)
	var out strings.Builder
	err := run(&out, []string{"list", definitions, vocabulary, "s"})
	if want := "METER\n" + lapseWarning; err != nil || out.String() != want {
		t.Errorf("got %q, %v\nwant %q", out.String(), err, want)
	}
}
