package main

import (
	"os"
	"path/filepath"
	"strings"
	"testing"
)

func write(t *testing.T, contents string) string {
	path := filepath.Join(t.TempDir(), "file")
	if err := os.WriteFile(path, []byte(contents), 0o600); err != nil {
		t.Fatal(err)
	}
	return path
}

// lapsedFiles have an exclusion that lets METER in, since its code was withdrawn.
func lapsedFiles(t *testing.T) (definitions, vocabulary string) {
	return write(t, "set s\ninclude code METER\nexclude branch BEDSIDE"),
		write(t, "release 2\ncode METER\nretired BEDSIDE")
}

const lapseWarning = `Line 3, "exclude branch BEDSIDE", names a retired code and now applies to nothing` + "\n"

func TestListWarnsOfALapsedExclusion(t *testing.T) {
	definitions, vocabulary := lapsedFiles(t)
	var out strings.Builder
	err := run(&out, []string{"list", definitions, vocabulary, "s"})
	if want := "METER\n" + lapseWarning; err != nil || out.String() != want {
		t.Errorf("got %q, %v\nwant %q", out.String(), err, want)
	}
}

// The commands are taken from the usage message, so a new one is tested too.
func TestEveryCommandWarnsOfALapsedExclusion(t *testing.T) {
	definitions, vocabulary := lapsedFiles(t)
	values := map[string]string{
		"DEFINITIONS":    definitions,
		"VOCABULARY":     vocabulary,
		"OLD-VOCABULARY": write(t, "release 1\ncode BEDSIDE\ncode METER\nparent BEDSIDE"),
		"NEW-VOCABULARY": vocabulary,
		"SET":            "s",
		"CODE":           "METER",
	}
	for _, usage := range strings.Split(errUsage.Error(), "\n")[1:] {
		args := strings.Fields(usage)[1:]
		for i, name := range args[1:] {
			args[i+1] = values[name]
		}
		var out strings.Builder
		err := run(&out, args)
		if err != nil || strings.Count(out.String(), lapseWarning) != 1 {
			t.Errorf("%s gave %q, %v", args[0], out.String(), err)
		}
	}
}
