# codesets
A library for Go programs that compiles named sets over a hierarchy of medical codes, such as "all blood tests except bedside ones". It says whether a code belongs and why, follows the replacements of retired codes, and shows how a new release of the vocabulary changes each set. The caller keeps the files, and passes in their contents.

## Try it
The library is written in Stet and called through cgo, so it needs Stet, Go 1.24 and a C compiler. go/cmd/catalog is a small caller.

```sh
stet release codesets.stet --lib c -o go/lib
cd go
go run ./cmd/catalog why ../examples/hospital.sets ../examples/2026.vocab lab-blood GLU-METER
go run ./cmd/catalog list ../examples/hospital.sets ../examples/2027.vocab lab-blood
go run ./cmd/catalog compare ../examples/hospital.sets ../examples/2026.vocab ../examples/2027.vocab
```
The first of those questions prints:
```text
GLU-METER (Glucose, by meter): not a member
  GLU-METER is kept out of lab-blood by "exclude set bedside" (line 3)
  GLU-METER would otherwise be in lab-blood by "include descendants BLOOD" (line 2): BLOOD > GLU-METER
  GLU-METER is in bedside by "include descendants BEDSIDE" (line 6): BEDSIDE > GLU-METER
```

## Call it from Go
Build the library as above, and point your module at this project's go/ folder:
```sh
go mod edit -require hospital/codesets@v0.0.0 -replace hospital/codesets=PROJECT/go
```
```go
catalog, err := codesets.Compile(vocabulary, definitions) // The two files, as []byte.
if err != nil {
	return err // A *codesets.CompileError has the file and the line.
}
defer catalog.Close()

verdict, err := catalog.Check("lab-blood", "GLU") // Member, NotMember or NeedsReview.
```

| Call | What it returns |
|-|-|
| `catalog.Check(set, code)` | The verdict. An unknown name is `ErrUnknownSet` or `ErrUnknownCode`. |
| `catalog.Explain(set, code)` | The verdict and its reasons, both as data and as sentences |
| `catalog.List(set)` | The members, and the codes that need review |
| `catalog.Sets()`, `catalog.Release()` | The sets' names and titles, and the release's name |
| `catalog.OutdatedRules()` | The rules that name a retired code. Read these after each release. |
| `codesets.Compare(before, after)` | For each set, the codes that entered or left, those that gained or lost a flag for review, and the members that were retired but still belong |

Any number of goroutines may share a catalog, and it's safe to close one that they're still using. With 500,000 codes and 2,000 large sets, compiling takes about 3 seconds and 330 MB, and a comparison half a second. A check takes about a microsecond.

## The files
A vocabulary names its release, and then lists its codes:
```text
release 2026

code BLOOD Blood test
code BEDSIDE Bedside test
code GLU-LAB Glucose, by analyzer
  parent BLOOD
code GLU-METER Glucose, by meter
  parent BLOOD
  parent BEDSIDE
retired GLU Glucose, by any method
  replacement GLU-LAB
  replacement GLU-METER
```
A retired code is outside the hierarchy, so it neither has a parent nor is one. Its replacements may be retired too.

The definitions give each set a name, a title and rules, of which at least one is an `include`:
```text
set lab-blood All blood tests except bedside ones
  include descendants BLOOD
  exclude branch BEDSIDE  # These are reported by the wards.
```

| After `include` or `exclude` | It selects |
|-|-|
| `code X` | X alone |
| `descendants X` | Everything below X, through any parent |
| `branch X` | X and its descendants |
| `set S` | The members of another set |

Codes and sets' names are single words, and their case matters. Order and indentation don't, as long as each line is under its own code or set. A word that begins with `#` starts a comment, except in a code's name or a set's title, which are optional and run to the end of the line. Repeated names, unknown names and cycles are refused.

## What belongs
- **An active code** belongs if a rule of the set includes it and none excludes it. So an exclusion wins, even if another parent leads to the same code.
- **A retired code** gets the verdict that its replacements agree on, and needs review if they disagree or one of them needs review. With no replacement, it belongs to no set. A code that needs review isn't a member, so a member that gets flagged has left the set.
- **A rule that names a retired code** applies to that code's replacements.

NOTES.md has the decisions that the specification left open.

## What's proved
These hold for every catalog, in terms of the codes and rules that were read from its files:
- Every verdict follows the three rules above, and `Check`, `Explain` and `List` all give that verdict. They refuse a set or a code exactly when the catalog lacks it.
- No member is in an excluded branch or an excluded set, and no retired member has a replacement in an excluded branch.
- A retired code that isn't flagged has the same verdict as every code that its replacements lead to, however long the chain.
- A comparison covers every set of both catalogs, and names exactly the codes that entered, left, were flagged or were cleared.

The rest is only tested:
- Reading the files and refusing mistakes, by examples, generated files and damaged ones.
- The reasons, the other details of a comparison, and that lists are sorted and have no repeats. Most of that is compared with a plain model (tests/), on generated vocabularies.
- The lists of sets and outdated rules, and all of the Go code, including calls at the same time and the sizes above. test/hosts.sh runs the Go tests.

That the codes and sets which were read have no cycle is also checked in every compilation. Calls aren't proved to finish or never to panic. A panic in the library comes back to Go as an error.
