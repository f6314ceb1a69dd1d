package main

import (
	"fmt"
	"os"
	"path/filepath"
	"slices"
	"syscall"
	"testing"
)

// namedPipes makes a pipe for each text. One writer fills them in turn, once each.
func namedPipes(t *testing.T, texts ...string) []string {
	var paths []string
	for range texts {
		path := filepath.Join(t.TempDir(), "pipe")
		if err := syscall.Mkfifo(path, 0o600); err != nil {
			t.Fatal(err)
		}
		paths = append(paths, path)
	}
	go func() {
		for i, text := range texts {
			os.WriteFile(paths[i], []byte(text), 0o600) // A failure shows in what's printed.
		}
	}()
	return paths
}

func TestComparingWithPipedDefinitions(t *testing.T) {
	want := catalog(t, "compare", sets, release2026, release2027).output()
	catalogWithInput(t, contents(t, sets), "compare", "/dev/stdin", release2026, release2027).expectOutput(want)
	catalog(t, "compare", namedPipes(t, contents(t, sets))[0], release2026, release2027).expectOutput(want)
}

func TestAPipeThatsNamedTwice(t *testing.T) {
	want := catalog(t, "causes", sets, release2026, sets, release2027).output()
	catalogWithInput(t, contents(t, sets), "causes", "/dev/stdin", release2026, "/dev/stdin", release2027).expectOutput(want)
	catalogWithInput(t, contents(t, release2026), "compare", sets, "/dev/stdin", "/dev/stdin").expectLines(
		"From release 2026 to 2026", "bedside", "  unchanged", "lab-blood", "  unchanged", "urine", "  unchanged")
}

// commandsOnFiles has each command with two releases, and then with one release twice.
func commandsOnFiles() [][]string {
	var commands [][]string
	for _, older := range []string{release2026, release2027} {
		commands = append(commands, everyCommand(question{
			definitions: sets, vocabulary: older, oldVocabulary: older, newVocabulary: release2027,
			set: "lab-blood", code: "GAS",
		})...)
	}
	return commands
}

func TestEveryCommandPrintsTheSameFromPipes(t *testing.T) {
	files := []string{sets, release2026, release2027}
	for n, args := range commandsOnFiles() {
		want := catalog(t, args...).output()
		var places []int // Those of the arguments that are files.
		for i, arg := range args {
			if slices.Contains(files, arg) {
				places = append(places, i)
			}
		}

		// Each file in turn is piped. If it's named twice, that's by one path or by two.
		for _, file := range files {
			for _, paths := range [][]string{{"/dev/stdin", "/dev/stdin"}, {"/dev/stdin", "/dev/fd/0"}} {
				piped := slices.Clone(args)
				for _, i := range places {
					if args[i] == file {
						piped[i], paths = paths[0], paths[1:]
					}
				}
				catalogWithInput(t, contents(t, file), piped...).expectOutput(want)
			}
		}

		// Every file has a pipe of its own, and they're filled from first to last, or last to first.
		for _, order := range []string{"forward", "backward"} {
			t.Run(fmt.Sprint(args[0], n, order), func(t *testing.T) {
				var texts []string
				for _, i := range places {
					texts = append(texts, contents(t, args[i]))
				}
				piped := slices.Clone(args)
				for at, path := range namedPipes(t, texts...) {
					piped[places[at]] = path
				}
				catalog(t, piped...).expectOutput(want)
			})
			slices.Reverse(places)
		}
	}
}
