package codesets

import (
	"bytes"
	"fmt"
	"testing"
)

// Each of these rules now applies to the same 4,000 codes.
func TestManyCodesMergedIntoOne(t *testing.T) {
	vocabulary := bytes.NewBufferString("release 2\ncode TOP\n")
	definitions := bytes.NewBufferString("set s\n")
	for n := range 4_000 {
		fmt.Fprintf(vocabulary, "code C%d\n parent TOP\nretired R%[1]d\n replacement TOP\n", n)
		fmt.Fprintf(definitions, " include descendants R%d\n", n)
	}

	limitHeaps(t, 16<<20)
	verdict, err := mustCompile(t, vocabulary.Bytes(), definitions.Bytes()).Check("s", "C7")
	expect(t, verdict, err, Member)
}
