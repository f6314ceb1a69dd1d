package codesets

import (
	"bytes"
	"io/fs"
	"os"
	"os/exec"
	"path/filepath"
	"strings"
	"testing"
)

const serviceSource = `package main

import (
	"fmt"

	"hospital/codesets"
)

const vocabulary = "release 1\ncode BLOOD\ncode URINE\ncode BEDSIDE\ncode CBC\n parent BLOOD\n" +
	"code METER\n parent BLOOD\n parent BEDSIDE\ncode DIP\n parent URINE\n"

const definitions = "set lab-blood\n include descendants BLOOD\n exclude set bedside\n" +
	"set bedside\n include descendants BEDSIDE\n"

func main() {
	catalog, err := codesets.Compile([]byte(vocabulary), []byte(definitions))
	if err != nil {
		panic(err)
	}
	defer catalog.Close()
	fmt.Println(catalog.Check("lab-blood", "METER"))
	fmt.Println(catalog.Check("lab-blood", "CBC"))
}
`

func runGo(t *testing.T, folder string, args ...string) string {
	t.Helper()
	command := exec.Command("go", args...)
	command.Dir = folder
	command.Env = append(os.Environ(), "GOFLAGS=", "GOPROXY=off", "GOWORK=off")
	output, err := command.CombinedOutput()
	if err != nil {
		t.Fatalf("go %v: %v\n%s", args, err, output)
	}
	return string(output)
}

// vendoredService sets a module up as README.md says, against a copy of this folder. It vendors the
// library, moves the module and deletes the copy, and returns the module's folder.
func vendoredService(t *testing.T) string {
	workshop := t.TempDir()
	project, service := filepath.Join(workshop, "project"), filepath.Join(workshop, "service")
	must(t, os.CopyFS(project, os.DirFS(".")))
	must(t, os.Mkdir(service, 0o700))
	must(t, os.WriteFile(filepath.Join(service, "main.go"), []byte(serviceSource), 0o600))
	runGo(t, service, "mod", "init", "service")
	runGo(t, service, "mod", "edit", "-require", "hospital/codesets@v0.0.0", "-replace", "hospital/codesets="+project)
	runGo(t, service, "mod", "vendor")

	moved := filepath.Join(t.TempDir(), "service")
	must(t, os.Rename(service, moved))
	must(t, os.RemoveAll(workshop))
	return moved
}

func TestAServiceBuildsFromItsVendorFolder(t *testing.T) {
	expect(t, runGo(t, vendoredService(t), "run", "."), nil, "not a member <nil>\nmember <nil>\n")
}

// A file that's left out may break only another platform's build, or a later call, so this asks for
// all that's written or generated here, apart from the tests and the caller.
func TestVendoringCopiesEveryFileOfThePackage(t *testing.T) {
	vendored := filepath.Join(vendoredService(t), "vendor", "hospital", "codesets")
	must(t, filepath.WalkDir(".", func(path string, entry fs.DirEntry, err error) error {
		if path == "cmd" {
			return fs.SkipDir
		}
		if err != nil || entry.IsDir() || path == "go.mod" || strings.HasSuffix(path, "_test.go") {
			return err
		}
		want, err := os.ReadFile(path)
		if got, _ := os.ReadFile(filepath.Join(vendored, path)); !bytes.Equal(got, want) {
			t.Errorf("the vendor folder has no true copy of %s", path)
		}
		return err
	}))
}
