# codesets
A library for Go programs that compiles named sets over a hierarchy of medical codes, such as "all blood tests except bedside ones". It says whether a code belongs and why, follows the replacements of retired codes, and shows how a new release of the vocabulary changes each set, and why. The caller keeps the files, and passes in their contents.

## Try it
The library is written in Stet and called through cgo, so it needs Stet, Go 1.24 and a C compiler. go/cmd/catalog is a small caller.

```sh
stet release codesets.stet --lib c -o go/lib
cd go
go run ./cmd/catalog why ../examples/hospital.sets ../examples/2026.vocab lab-blood GLU-METER
go run ./cmd/catalog list ../examples/hospital.sets ../examples/2027.vocab lab-blood
go run ./cmd/catalog compare ../examples/hospital.sets ../examples/2026.vocab ../examples/2027.vocab
go run ./cmd/catalog causes ../examples/hospital.sets ../examples/2026.vocab ../examples/hospital.sets ../examples/2027.vocab
```
Any of the files may be a pipe, such as /dev/stdin. The first of those questions prints:
```text
GLU-METER (Glucose, by meter): not a member
  GLU-METER is kept out of lab-blood by "exclude set bedside" (line 3)
  GLU-METER would otherwise be in lab-blood by "include descendants BLOOD" (line 2): BLOOD > GLU-METER
  GLU-METER is in bedside by "include descendants BEDSIDE" (line 6): BEDSIDE > GLU-METER
```

## Call it from Go
Build the library as above, and point your module at this project's go/ folder:
```sh
go mod edit -require hospital/codesets@v0.0.0 -replace hospital/codesets=PROJECT/go
```
`go mod vendor` copies the built library too, so the module then builds without this project. Run it again whenever you rebuild the library, and if you commit the vendor folder, don't let git ignore its libcodesets.a.
```go
catalog, err := codesets.Compile(vocabulary, definitions) // The two files, as []byte.
if err != nil {
	return err // A *codesets.CompileError has the file and the line.
}
defer catalog.Close()

verdict, err := catalog.Check("lab-blood", "GLU") // Member, NotMember or NeedsReview.
```

| Call | What it returns |
|-|-|
| `catalog.Check(set, code)` | The verdict. An unknown name is `ErrUnknownSet` or `ErrUnknownCode`. |
| `catalog.Explain(set, code)` | The verdict and its reasons, both as data and as sentences, and the set's warnings |
| `catalog.List(set)` | The members, the codes that need review, and the set's warnings |
| `catalog.Sets()`, `catalog.Release()` | The sets' names and titles, and the release's name |
| `catalog.OutdatedRules()` | The outdated rules of all the sets, which are those that name a retired code and don't keep a withdrawn one |
| `codesets.Compare(before, after)` | For each set, the codes that entered or left, those that gained or lost a flag for review, and the members that were retired but still belong, and its warnings in `after` |
| `codesets.Causes(before, after)` | Every set's changes, grouped by cause. Each cause is given both as data and as a sentence. |
| `codesets.CausesIn(before, after, set)` | The same for one set's changes. A name that neither catalog has is `ErrUnknownSet`. |

A set's warnings are in the result's field `OutdatedRules`. They're the outdated rules that bear on the set: its own, and those of every set that it includes or excludes, directly or through others. They come in order of line, once each, whichever code is asked about and whether or not they changed a verdict. A set that `after` lacks has none. `Check`, `Causes` and `CausesIn` give no warning, even if an exclusion has lapsed.

Any number of goroutines may share a catalog, and it's safe to close one that they're still using. With 500,000 codes and 2,000 large sets, compiling takes about 3 seconds and 330 MB, and a comparison half a second. A check takes about a microsecond. A small set takes memory only for its own codes. `Explain` and `List` read the rules of the set and of those that it uses, and no others.

Only `GOMAXPROCS` calls of each kind run at once, across all catalogs, and the rest wait their turn. So a list waits only for other lists, and a comparison for other comparisons. `Check` and `Compile` never wait, and no call is refused. A waiting goroutine costs only its stack, and still gets its answer if the catalog is closed meanwhile. On four cores, with 400,000 codes, 50,000 goroutines that each list 1,300 codes take about 5 seconds, and the process peaks at 640 MB. Each call that's running still needs the memory for its own answer.

Each rule that names a retired code follows its replacements afresh, which is slow if they run to thousands. Explaining a code that has 8,000 replacements takes 3 seconds if a rule names it, against 3 ms for one that has 200. Each warning also has its own copy of the codes that its rule now applies to.

With 400,000 codes and 1,500 sets, `Causes` traces 320,000 changes to 5,000 causes in about 2 seconds, and `CausesIn` takes 50 ms for a small set. Paths aren't followed one by one, so it doesn't matter how they multiply. But each ancestor of a changed code keeps its own list of causes, which takes a lot of memory if a hierarchy is thousands of levels deep and has a cause at each level.

## The files
A vocabulary names its release, and then lists its codes:
```text
release 2026

code BLOOD Blood test
code BEDSIDE Bedside test
code GLU-LAB Glucose, by analyzer
  parent BLOOD
code GLU-METER Glucose, by meter
  parent BLOOD
  parent BEDSIDE
retired GLU Glucose, by any method
  replacement GLU-LAB
  replacement GLU-METER
```
A retired code is outside the hierarchy, so it neither has a parent nor is one. Its replacements may be retired too. One with no replacement is **withdrawn**.

The definitions give each set a name, a title and rules, of which at least one is an `include` or a `keep`:
```text
set lab-blood All blood tests except bedside ones
  include descendants BLOOD
  exclude branch BEDSIDE  # These are reported by the wards.
  keep code BLEED  # Years of results carry this code.
```

| After `include` or `exclude` | It selects |
|-|-|
| `code X` | X alone |
| `descendants X` | Everything below X, through any parent |
| `branch X` | X and its descendants |
| `set S` | The members of another set |

`keep code X` works just as `include code X` does, except that it still brings in X once X is withdrawn. So it can be written before that release arrives. `keep` has no other form.

Codes and sets' names are single words, and their case matters. Order and indentation don't, as long as each line is under its own code or set. A word that begins with `#` starts a comment, except in a code's name or a set's title, which are optional and run to the end of the line. Repeated names, unknown names and cycles are refused, and so is a zero byte anywhere.

## What belongs
- **An active code** belongs if a rule of the set includes it and none excludes it. So an exclusion wins, even if another parent leads to the same code.
- **A withdrawn code** belongs if the set keeps it or includes a set that has it, and no rule excludes it. `exclude code` and `exclude branch` exclude it if they name it or an older code that it replaces, and `exclude set` does if that set has it. It has no parents, so excluding a branch that it used to be in doesn't keep it out.
- **Any other retired code** gets the verdict that its replacements agree on, and needs review if they disagree or one of them needs review. A code that needs review isn't a member, so a member that gets flagged has left the set.
- **A rule that names a retired code** applies to that code's replacements, and is reported as outdated, unless it keeps a withdrawn code. The warning names the active codes that it applies to. An exclusion's also names each withdrawn code that it selects, if an `include` or a `keep` of the same set selects that code too. So an exclusion that "applies to nothing" can be deleted without changing any verdict. Only the code that a `keep` names is kept, and not a withdrawn replacement of it.

**A rule on a retired code can change its meaning after a merge or a split.** If GLU is merged into BLOOD, `include branch GLU` brings in every blood test. If BEDSIDE is replaced by its own children, `exclude descendants BEDSIDE` lets them in. With no replacement the rule selects no active code, which can let codes in too. Such a rule isn't refused, so read the warnings and mend it.

## Why a set changed
A **change** is a set and a code that a comparison lists as entered, left, flagged or cleared. The first step that fits gives its causes.
1. Only one catalog has the set: `set S was added` or `was removed`.
2. Only one release has the code: `X was added` or `was dropped`.
3. It's retired in only one: `X was retired` or `was reinstated`.
4. It's retired in both, and has replacements in either: `X gained the replacement R`, or `lost`, for each that differs, and the causes of each replacement that it kept whose verdict in this set changed.
5. It's active in both, or withdrawn in both: the causes from every deciding rule.

The **deciding rules** are the set's exclusions that select the code in the catalog where it isn't a member. If no inclusion selects it there, the inclusions that select it in the other catalog are deciding too. A `keep` counts as an inclusion. Each gives its causes by the first of these that fits:
- Only one catalog's set has a rule with those three words: `set S gained the rule "exclude code X"`, or `lost`.
- It names a set: the causes of the code's change in that set.
- It names a code. In the catalog where it selects our code, take every path by which it does so, up through parents and then back through replacements. On each, the cause is the first link that the other release lacks: `X gained the parent P` or `X gained the replacement R`, or `lost`. But if that link leads to a code that's retired in one release and active in the other, the cause is that this code `was retired` or `was reinstated`.

A change with several causes is under each, in order of set and then of code. The cause with the most changes comes first, and ties are in byte order of the sentence. An edit that decides nothing isn't listed. `catalog causes` takes a set's name as an optional last argument, and prints like this:
```text
From release 2026 to 2027
GAS gained the parent POC
  bedside GAS (Blood gases): not a member -> member
  lab-blood GAS (Blood gases): member -> not a member
```

NOTES.md has the rules on which the specification is silent.

## Limits
- A file that's cut short can load, so the service must see that it's whole.
- A rule on a set's own line is part of its title.
- Thousands of outdated rules, merged codes or causes of one change can take minutes and gigabytes, and a call can't be canceled.
- The project's path can't hold `&`, `'` or parentheses.

## What's proved
The proofs cover the Stet library, from the bytes of the two files to its answers. Every call is proved to end, though not how soon. No call is proved never to panic, so the rules below are about calls that return. They cover an answer's data, and the wording of every sentence and message is only tested.

- **Reading.** A pair of files is refused exactly when one of them breaks the format in "The files", or the rules on characters in NOTES.md. Otherwise the catalog has every code, name, parent, replacement, set, title and rule that was written, with each rule's line, and nothing else. Only tests check which characters count as invisible or as a line break, and that a refusal names the right file and line.
- **Verdicts.** Every verdict follows the four rules in "What belongs", and `Check`, `Explain` and `List` all give that verdict. They refuse a set or a code exactly when the catalog lacks it.
- **Exclusions.** No code that a set's exclusion selects in this release is a member of that set, and nor is a retired code whose replacements lead to one. `exclude code X` and `exclude branch X` also keep out X and every code that replaces it, even a kept one. A set shares no member with a set that it excludes. This doesn't mean that a code stays out in the next release: it can get in if the rule's code is retired, or if it's withdrawn and kept, since it's then in no branch.
- **Keeping.** A withdrawn code is in a set only if that set keeps it, or a set that it includes does, directly or through others. Only tests check that definitions with no `keep` give the same answers as they did before it existed.
- **Reviews.** A retired code that isn't flagged has the same verdict as every code that its replacements lead to, however long the chain.
- **Reasons.** Each reason is true, and agrees with the verdict of the set that it's about. A rule that it quotes does select the code, and a path that it shows is real and as short as any. The first reason decides the verdict. Every rule of the set itself that selects the code, or a code that replaces it, is quoted. The exception is a withdrawn code that neither the set nor any that it uses keeps, which is only said to be withdrawn. Only tests check that the reasons go on through the sets that the set uses and through every retired replacement, and that none is repeated or unrelated.
- **Comparisons.** A comparison covers every set of both catalogs, and says which were added or removed. It names exactly the codes that entered, left, were flagged, were cleared or were retired but still belong, each with the right name and the right verdicts before and after.
- **Causes.** Every change is under at least one cause, with the right name and verdicts, and nothing else is listed. For one named set, those are just that set's changes, and the name is refused exactly when neither catalog has it. Each cause is a real difference between the catalogs. It comes once, with at least one change, and the causes are in the order given in "Why a set changed". It isn't proved that a cause is what made the changes under it. Only tests check that, and that its changes are in order and not repeated.
- **Outdated rules.** `OutdatedRules` has exactly the rules that name a retired code, except those that keep a withdrawn one. An explanation, a list and a set's part of a comparison each have exactly those of them that bear on that set, and a removed set has none. They're in order of line, each with its set and just the codes that "What belongs" says it names. A catalog that differs only by lacking exclusions that apply to nothing has the same verdicts. Only tests check that deleting those lines from a file gives such a catalog, and that no rule is listed twice.
- **Lists.** `Sets` has just the catalog's sets. The sets, and the codes in `List` and in a comparison, are in order, with no repeats.

These proofs rely on some checks that are made on every call, and that cause a panic if a bug fails them. The main ones are that a cycle is real before a file is refused for it, that each code and set is numbered once and after those that it refers to, and that a cause was found for each change.

All of the Go code is only tested, by the scripts in test/, and that goes for the `catalog` command too. The tests include building from a vendor folder, files that come through pipes, calls at the same time, the memory that a burst takes, catalogs of the sizes above and the memory that sets take. Speed was only measured. If the library stops, Go gets an error and the catalog still works. The tests cause that by a lack of memory and by a bad argument, since no input is known to cause a panic.

The library's calls are also compared with a plain model (tests/), on drawn files of up to 140 codes in varied layouts. The model of causes lists every path, and is tried on edited catalogs and on unrelated ones. Mistakes are planted in drawn files to test each refusal's line.
