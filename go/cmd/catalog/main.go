// Catalog is a small caller of the codesets package. It reads the files, as a catalog service
// would, and prints the library's answers.
package main

import (
	"bufio"
	"errors"
	"fmt"
	"io"
	"os"
	"strings"

	"hospital/codesets"
)

var errUsage = errors.New(`usage:
  catalog why     DEFINITIONS VOCABULARY SET CODE
  catalog list    DEFINITIONS VOCABULARY SET
  catalog compare DEFINITIONS OLD-VOCABULARY NEW-VOCABULARY
  catalog causes  OLD-DEFINITIONS OLD-VOCABULARY NEW-DEFINITIONS NEW-VOCABULARY [SET]`)

func main() {
	out := bufio.NewWriter(os.Stdout)
	if err := errors.Join(run(out, os.Args[1:]), out.Flush()); err != nil {
		fmt.Fprintln(os.Stderr, err)
		os.Exit(1)
	}
}

// run stops at the first catalog that has a mistake, so the order in which a command compiles two
// decides which mistake is reported.
func run(out io.Writer, args []string) error {
	var files reader
	switch {
	case len(args) == 5 && args[0] == "why":
		definitions, vocabulary, set, code := files.start(args[1]), files.start(args[2]), args[3], args[4]
		return withCatalog(definitions, vocabulary, func(catalog *codesets.Catalog) error {
			return why(out, catalog, set, code)
		})
	case len(args) == 4 && args[0] == "list":
		definitions, vocabulary, set := files.start(args[1]), files.start(args[2]), args[3]
		return withCatalog(definitions, vocabulary, func(catalog *codesets.Catalog) error {
			return list(out, catalog, set)
		})
	case len(args) == 4 && args[0] == "compare":
		definitions := files.start(args[1])
		oldVocabulary, newVocabulary := files.start(args[2]), files.start(args[3])
		// This reports the newer catalog's mistake first.
		return withCatalog(definitions, newVocabulary, func(after *codesets.Catalog) error {
			return withCatalog(definitions, oldVocabulary, func(before *codesets.Catalog) error {
				return compare(out, before, after)
			})
		})
	case (len(args) == 5 || len(args) == 6) && args[0] == "causes":
		oldDefinitions, oldVocabulary := files.start(args[1]), files.start(args[2])
		newDefinitions, newVocabulary := files.start(args[3]), files.start(args[4])
		// This reports the older catalog's mistake first.
		return withCatalog(oldDefinitions, oldVocabulary, func(before *codesets.Catalog) error {
			return withCatalog(newDefinitions, newVocabulary, func(after *codesets.Catalog) error {
				return causes(out, before, after, args[5:])
			})
		})
	default:
		return errUsage
	}
}

func withCatalog(definitionsFile, vocabularyFile file, use func(*codesets.Catalog) error) error {
	definitions, err := definitionsFile.contents()
	if err != nil {
		return err
	}
	vocabulary, err := vocabularyFile.contents()
	if err != nil {
		return err
	}
	catalog, err := codesets.Compile(vocabulary, definitions)
	if err != nil {
		return fmt.Errorf("compiling %s against %s: %w", definitionsFile.path, vocabularyFile.path, err)
	}
	defer catalog.Close()
	return use(catalog)
}

func why(out io.Writer, catalog *codesets.Catalog, set, code string) error {
	explanation, err := catalog.Explain(set, code)
	if err != nil {
		return err
	}
	fmt.Fprintf(out, "%s: %s\n", label(explanation.Code), explanation.Verdict)
	for _, reason := range explanation.Reasons {
		fmt.Fprintf(out, "  %s\n", reason.Text)
	}
	printWarnings(out, "", explanation.OutdatedRules)
	return nil
}

func list(out io.Writer, catalog *codesets.Catalog, set string) error {
	listing, err := catalog.List(set)
	if err != nil {
		return err
	}
	for _, code := range listing.Members {
		if code.Retired {
			fmt.Fprintf(out, "%s: retired\n", label(code))
		} else {
			fmt.Fprintln(out, label(code))
		}
	}
	for _, code := range listing.NeedsReview {
		fmt.Fprintf(out, "%s: needs review\n", label(code))
	}
	printWarnings(out, "", listing.OutdatedRules)
	return nil
}

func compare(out io.Writer, before, after *codesets.Catalog) error {
	sets, err := codesets.Compare(before, after)
	if err != nil {
		return err
	}
	fmt.Fprintf(out, "From release %s to %s\n", before.Release(), after.Release())
	for _, changes := range sets {
		printChanges(out, changes)
	}
	return nil
}

// causes traces the set that's named, or every set if none is.
func causes(out io.Writer, before, after *codesets.Catalog, named []string) (err error) {
	var groups []codesets.CauseGroup
	if len(named) == 0 {
		groups, err = codesets.Causes(before, after)
	} else {
		groups, err = codesets.CausesIn(before, after, named[0])
	}
	if err != nil {
		return err
	}
	fmt.Fprintf(out, "From release %s to %s\n", before.Release(), after.Release())
	for _, group := range groups {
		fmt.Fprintln(out, group.Text)
		for _, change := range group.Changes {
			fmt.Fprintf(out, "  %s %s: %s -> %s\n", change.Set, label(change.Code), change.Before, change.After)
		}
	}
	if len(groups) == 0 {
		fmt.Fprintln(out, "unchanged")
	}
	return nil
}

func printWarnings(out io.Writer, indent string, outdated []codesets.OutdatedRule) {
	for _, rule := range outdated {
		targets := "nothing"
		if len(rule.CurrentCodes) > 0 {
			targets = strings.Join(rule.CurrentCodes, ", ")
		}
		fmt.Fprintf(out, "%sLine %d of %s, \"%s\", names a retired code and now applies to %s\n",
			indent, rule.Line, rule.Set, rule.Rule, targets)
	}
}

func printChanges(out io.Writer, changes codesets.SetChanges) {
	fmt.Fprintln(out, changes.Set)
	unchanged := true
	show := func(kind string, list []codesets.Change) {
		for _, change := range list {
			unchanged = false
			fmt.Fprintf(out, "  %-7s %s: %s -> %s\n", kind, label(change.Code), change.Before, change.After)
		}
	}
	show("entered", changes.Entered)
	show("left", changes.Left)
	show("flagged", changes.Flagged)
	show("cleared", changes.Cleared)
	show("retired", changes.Retired)
	if unchanged {
		fmt.Fprintln(out, "  unchanged")
	}
	printWarnings(out, "  ", changes.OutdatedRules)
}

func label(code codesets.Code) string {
	if code.Name == "" {
		return code.ID
	}
	return fmt.Sprintf("%s (%s)", code.ID, code.Name)
}
