package main

import (
	"context"
	"errors"
	"os"
	"os/exec"
	"path/filepath"
	"strings"
	"testing"
	"time"
)

const (
	sets        = "../../../examples/hospital.sets"
	release2026 = "../../../examples/2026.vocab"
	release2027 = "../../../examples/2027.vocab"
)

// TestMain lets a test run this binary as the command, with a standard input of its own.
func TestMain(m *testing.M) {
	if os.Getenv("RUN_AS_CATALOG") != "" {
		main()
		return
	}
	m.Run()
}

// An outcome is all that a user sees of one run of the command.
type outcome struct {
	t              *testing.T
	args           []string
	stdout, stderr string
	status         int
}

// catalog runs the command in a process of its own.
func catalog(t *testing.T, args ...string) outcome {
	t.Helper()
	return catalogWithInput(t, "", args...)
}

// catalogWithInput also gives it a standard input, through a pipe.
func catalogWithInput(t *testing.T, input string, args ...string) outcome {
	t.Helper()
	limited, cancel := context.WithTimeout(t.Context(), 20*time.Second)
	defer cancel()
	command := exec.CommandContext(limited, os.Args[0], args...)
	// The race detector would otherwise sleep for a second as the command ends.
	command.Env = append(os.Environ(), "RUN_AS_CATALOG=1", "GORACE=atexit_sleep_ms=0")
	var stdout, stderr strings.Builder
	command.Stdin, command.Stdout, command.Stderr = strings.NewReader(input), &stdout, &stderr
	if err := command.Run(); err != nil && !errors.As(err, new(*exec.ExitError)) {
		t.Fatalf("%v gave %v", args, err)
	}
	return outcome{t, args, stdout.String(), stderr.String(), command.ProcessState.ExitCode()}
}

// output returns what the command printed, and ends the test unless it succeeded.
func (o outcome) output() string {
	o.t.Helper()
	if o.status != 0 || o.stderr != "" {
		o.t.Fatalf("%v exited with %d and\n%s", o.args, o.status, o.stderr)
	}
	return o.stdout
}

func (o outcome) expectOutput(want string) {
	o.t.Helper()
	if got := o.output(); got != want {
		o.t.Errorf("%v gave\n%s\nwant\n%s", o.args, got, want)
	}
}

func (o outcome) expectLines(lines ...string) {
	o.t.Helper()
	o.expectOutput(strings.Join(lines, "\n") + "\n")
}

// expectFailure wants just this message on standard error, no other output, and the status 1.
func (o outcome) expectFailure(message string) {
	o.t.Helper()
	if o.status != 1 || o.stdout != "" || o.stderr != message+"\n" {
		o.t.Errorf("%v printed %q, and exited with %d and\n%s\nwant\n%s", o.args, o.stdout, o.status, o.stderr, message)
	}
}

// A question has a value for each argument of any command. One that takes a single vocabulary gets
// the field of that name.
type question struct {
	definitions, vocabulary, oldVocabulary, newVocabulary, set, code string
}

// everyCommand fills in each line of the usage message, so that a new command is tested too.
func everyCommand(asked question) [][]string {
	values := map[string]string{
		"DEFINITIONS": asked.definitions, "OLD-DEFINITIONS": asked.definitions, "NEW-DEFINITIONS": asked.definitions,
		"VOCABULARY": asked.vocabulary, "OLD-VOCABULARY": asked.oldVocabulary, "NEW-VOCABULARY": asked.newVocabulary,
		"SET": asked.set, "[SET]": asked.set, "CODE": asked.code,
	}
	var commands [][]string
	for _, usage := range strings.Split(errUsage.Error(), "\n")[1:] {
		args := strings.Fields(usage)[1:]
		for i, name := range args[1:] {
			args[i+1] = values[name]
		}
		commands = append(commands, args)
	}
	return commands
}

// write returns the path of a new file with these contents.
func write(t *testing.T, contents string) string {
	path := filepath.Join(t.TempDir(), "file")
	if err := os.WriteFile(path, []byte(contents), 0o600); err != nil {
		t.Fatal(err)
	}
	return path
}

func contents(t *testing.T, path string) string {
	file, err := os.ReadFile(path)
	if err != nil {
		t.Fatal(err)
	}
	return string(file)
}

const withdrawingRelease = `release 2
code BLOOD
code FBC
code GAS
  parent BLOOD
retired BLEED
retired CLOT
retired CBC
  replacement FBC
retired IVY
  replacement BLEED
retired COAG
  replacement BLEED
  replacement CLOT
`

// labWith writes definitions in which these rules start on line 3.
func labWith(t *testing.T, rules string) string {
	return write(t, "set lab\n  include descendants BLOOD\n  "+rules+
		"\nset all\n  include set lab\nset other\n  include branch BLOOD\n")
}
