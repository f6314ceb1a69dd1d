package main

import (
	"context"
	"fmt"
	"os"
	"os/exec"
	"path/filepath"
	"slices"
	"strings"
	"syscall"
	"testing"
	"time"
)

// TestMain lets a test run this binary as the command, with a standard input of its own.
func TestMain(m *testing.M) {
	if os.Getenv("RUN_AS_CATALOG") != "" {
		main()
		return
	}
	m.Run()
}

// printed runs the command with its input coming through a pipe, and fails unless it succeeds.
func printed(t *testing.T, input string, args ...string) string {
	t.Helper()
	limited, cancel := context.WithTimeout(t.Context(), 20*time.Second)
	defer cancel()
	command := exec.CommandContext(limited, os.Args[0], args...)
	// The race detector would otherwise sleep for a second as the command ends.
	command.Env = append(os.Environ(), "RUN_AS_CATALOG=1", "GORACE=atexit_sleep_ms=0")
	command.Stdin = strings.NewReader(input)
	out, err := command.CombinedOutput()
	if err != nil {
		t.Fatalf("%v gave %v and\n%s", args, err, out)
	}
	return string(out)
}

func expectPrinted(t *testing.T, want, input string, args ...string) {
	t.Helper()
	if got := printed(t, input, args...); got != want {
		t.Errorf("%v gave\n%s\nwant\n%s", args, got, want)
	}
}

func contents(t *testing.T, path string) string {
	file, err := os.ReadFile(path)
	if err != nil {
		t.Fatal(err)
	}
	return string(file)
}

// namedPipes makes a pipe for each text. One writer fills them in turn, once each.
func namedPipes(t *testing.T, texts ...string) []string {
	var paths []string
	for range texts {
		path := filepath.Join(t.TempDir(), "pipe")
		if err := syscall.Mkfifo(path, 0o600); err != nil {
			t.Fatal(err)
		}
		paths = append(paths, path)
	}
	go func() {
		for i, text := range texts {
			os.WriteFile(paths[i], []byte(text), 0o600) // A failure shows in what's printed.
		}
	}()
	return paths
}

func TestComparingWithPipedDefinitions(t *testing.T) {
	want := printed(t, "", "compare", sets, release2026, release2027)
	expectPrinted(t, want, contents(t, sets), "compare", "/dev/stdin", release2026, release2027)
	expectPrinted(t, want, "", "compare", namedPipes(t, contents(t, sets))[0], release2026, release2027)
}

func TestAPipeThatsNamedTwice(t *testing.T) {
	expectPrinted(t, printed(t, "", "causes", sets, release2026, sets, release2027),
		contents(t, sets), "causes", "/dev/stdin", release2026, "/dev/stdin", release2027)
	expectPrinted(t, "From release 2026 to 2026\nbedside\n  unchanged\nlab-blood\n  unchanged\nurine\n  unchanged\n",
		contents(t, release2026), "compare", sets, "/dev/stdin", "/dev/stdin")
}

// commandsOnFiles has each command of the usage message, so a new one is tested too. Each comes with
// two releases, and then with one release twice.
func commandsOnFiles() [][]string {
	var commands [][]string
	for _, older := range []string{release2026, release2027} {
		values := map[string]string{
			"DEFINITIONS": sets, "OLD-DEFINITIONS": sets, "NEW-DEFINITIONS": sets,
			"VOCABULARY": older, "OLD-VOCABULARY": older, "NEW-VOCABULARY": release2027,
			"SET": "lab-blood", "[SET]": "lab-blood", "CODE": "GAS",
		}
		for _, usage := range strings.Split(errUsage.Error(), "\n")[1:] {
			args := strings.Fields(usage)[1:]
			for i, name := range args[1:] {
				args[i+1] = values[name]
			}
			commands = append(commands, args)
		}
	}
	return commands
}

func TestEveryCommandPrintsTheSameFromPipes(t *testing.T) {
	files := []string{sets, release2026, release2027}
	for n, args := range commandsOnFiles() {
		want := printed(t, "", args...)
		var places []int // Those of the arguments that are files.
		for i, arg := range args {
			if slices.Contains(files, arg) {
				places = append(places, i)
			}
		}

		// Each file in turn is piped. If it's named twice, that's by one path or by two.
		for _, file := range files {
			for _, paths := range [][]string{{"/dev/stdin", "/dev/stdin"}, {"/dev/stdin", "/dev/fd/0"}} {
				piped := slices.Clone(args)
				for _, i := range places {
					if args[i] == file {
						piped[i], paths = paths[0], paths[1:]
					}
				}
				expectPrinted(t, want, contents(t, file), piped...)
			}
		}

		// Every file has a pipe of its own, and they're filled from first to last, or last to first.
		for _, order := range []string{"forward", "backward"} {
			t.Run(fmt.Sprint(args[0], n, order), func(t *testing.T) {
				var texts []string
				for _, i := range places {
					texts = append(texts, contents(t, args[i]))
				}
				piped := slices.Clone(args)
				for at, path := range namedPipes(t, texts...) {
					piped[places[at]] = path
				}
				expectPrinted(t, want, "", piped...)
			})
			slices.Reverse(places)
		}
	}
}
