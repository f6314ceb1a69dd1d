package main

import "testing"

// refusal is what the command says of a mistake in one of these two files.
func refusal(definitions, vocabulary, mistake string) string {
	return "compiling " + definitions + " against " + vocabulary + ": " + mistake
}

const noRelease = `vocabulary, line 1: a vocabulary begins with "release NAME"`

func TestUnknownNames(t *testing.T) {
	catalog(t, "why", sets, release2026, "lab-blood", "TROP").expectFailure(`unknown code "TROP"`)
	catalog(t, "causes", sets, release2026, sets, release2027, "Urine").expectFailure(`unknown set "Urine"`)
	catalog(t, "causes", sets, release2026, sets, release2027, "").expectFailure(`unknown set ""`)
}

func TestAMistakeInAFile(t *testing.T) {
	catalog(t, "list", sets, sets, "lab-blood").expectFailure(refusal(sets, sets, noRelease))
}

func TestWhichOfTwoCatalogsMistakesIsReported(t *testing.T) {
	older, newer := write(t, "code A\n"), write(t, "release 2\ncod A\n")
	catalog(t, "compare", sets, older, newer).expectFailure(
		refusal(sets, newer, `vocabulary, line 2: expected code, retired, parent or replacement, not "cod"`))
	catalog(t, "causes", sets, older, sets, newer).expectFailure(refusal(sets, older, noRelease))
}

func TestMissingArgumentsGetTheUsageMessage(t *testing.T) {
	catalog(t).expectFailure(errUsage.Error())
	catalog(t, "list", sets, release2026).expectFailure(errUsage.Error())
}

func TestOtherFormsOfKeepAreRefused(t *testing.T) {
	vocabulary := write(t, withdrawingRelease)
	for rule, message := range map[string]string{
		"keep BLEED":             `expected code, not "BLEED"`,
		"keep branch BLEED":      `expected code, not "branch"`,
		"keep descendants BLOOD": `expected code, not "descendants"`,
		"keep set other":         `expected code, not "set"`,
		"keep code BLEED CLOT":   `expected the end of the line, not "CLOT"`,
		"keep code NOPE":         "unknown code NOPE",
	} {
		definitions := labWith(t, rule)
		catalog(t, "list", definitions, vocabulary, "lab").expectFailure(
			refusal(definitions, vocabulary, "definitions, line 3: "+message))
	}
}
