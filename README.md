# codesets
Hospital staff maintain lists of medical codes, such as "all blood tests except bedside ones". This library lets a Go program define each list by a few rules over a vocabulary, in which a code can have several parents. It says whether a code belongs to a set and why, and it follows retired codes to their replacements. When a new release of the vocabulary arrives, it shows how each set changes and what caused that.

## Try it
The library is written in Stet and called through cgo, so you need Stet, Go 1.24 and a C compiler. From the project's top folder, build the library and its small caller, `catalog`:
```sh
stet build codesets.stet --lib c -o go/lib
go build -C go -o ../tmp/catalog ./cmd/catalog
```
The file examples/hospital.sets defines three sets, and this is the first:
```text
set lab-blood All blood tests except bedside ones
  include descendants BLOOD
  exclude set bedside
```
Ask whether a glucose test that's done by meter belongs to it:
```sh
tmp/catalog why examples/hospital.sets examples/2026.vocab lab-blood GLU-METER
```
```text
GLU-METER (Glucose, by meter): not a member
  GLU-METER is kept out of lab-blood by "exclude set bedside" (line 3)
  GLU-METER would otherwise be in lab-blood by "include descendants BLOOD" (line 2): BLOOD > GLU-METER
  GLU-METER is in bedside by "include descendants BEDSIDE" (line 6): BEDSIDE > GLU-METER
```
The other commands list a set, compare two releases, and group the changes by cause. Any of the files may be a pipe, such as /dev/stdin.
```sh
tmp/catalog list examples/hospital.sets examples/2027.vocab lab-blood
tmp/catalog compare examples/hospital.sets examples/2026.vocab examples/2027.vocab
tmp/catalog causes examples/hospital.sets examples/2026.vocab examples/hospital.sets examples/2027.vocab
```

## What's proved
The proofs cover the Stet library, from the bytes of the two files to the data in its answers. The two files are compiled into a **catalog**. Every call is proved to end, though not how soon. No call is proved never to panic, so these rules are about the calls that return.

- **Reading.** The files are refused exactly when one of them breaks its format, or the rules on characters in NOTES.md. Otherwise the catalog has all that was written, with each rule's line, and nothing else.
- **Verdicts.** A check, an explanation and a list all give the verdict that "What belongs" describes. They refuse a set or a code exactly when the catalog lacks it.
- **Exclusions.** A code that an exclusion selects in this release is never a member, and nor is a retired code whose replacements lead to it. Excluding a code or its branch also excludes every code that replaces it, even a kept one. A set shares no member with a set that it excludes.
- **Retired codes.** A retired code that isn't flagged for review has the same verdict as every code that its replacements lead to. One with no replacement is in a set only if that set keeps it, or a set that it includes does, directly or through others.
- **Reasons.** Each reason is true and agrees with its set's verdict, and the first one decides the answer. A path that it shows is real and as short as any. Each of the set's own rules that selects the code or a replacement is quoted. The exception is a code with no replacement that neither the set nor any set that it uses keeps, which is only said to be retired.
- **Comparisons.** A comparison covers every set of both catalogs, and says which were added or removed. It names exactly the codes that entered, left, were flagged, were cleared, or were retired but still belong, with the right names and verdicts.
- **Causes.** Every change is under at least one cause, with the right name and verdicts, and nothing else is listed. Each cause is a real difference between the catalogs, and comes once, in order, with at least one change. Asking about one set gives just its changes, and is refused exactly when neither catalog has it.
- **Warnings.** Exactly the outdated rules are reported, and an answer about one set has exactly those that bear on it. They're in order of line, and each names the right set and codes. A catalog that only lacks exclusions that "apply to nothing" has the same verdicts.
- **Lists.** The list of sets has just the catalog's sets. It's in order with no repeats, and so are the codes in a set's list and in a comparison.

The proofs rely on some checks that are made on every call, and that panic if a bug fails them. The main ones are that a reported cycle is real, that each code and set is numbered once and after those that it refers to, and that a cause was found for each change.

## What's only tested
Only tests check these things:
- Every sentence and message is worded correctly.
- A refusal names the right file and line, and the right characters count as invisible or as line breaks.
- The reasons go on through every set that's used and every retired replacement, and none is repeated or unrelated.
- A cause is what made the changes under it, and those are in order and not repeated.
- No outdated rule is listed twice, and deleting from the file an exclusion that applies to nothing changes no verdict.
- All of the Go code works, including the `catalog` command. Its tests cover vendoring, pipes, calls at the same time, large catalogs and the memory that they take.
- If the library stops, Go gets an error and the catalog still works. The tests stop it by a lack of memory and by a bad argument, since no input is known to cause a panic.

The tests also compare every call with a plain model, on random files of up to 140 codes, and plant mistakes in such files. Speed was only measured.

To run the proofs and the tests, use `stet prove --thorough` and `stet test --thorough --scripts`.

## The files
A vocabulary names its release, and then lists its codes:
```text
release 2026

code BLOOD Blood test
code BEDSIDE Bedside test
code GLU-LAB Glucose, by analyzer
  parent BLOOD
code GLU-METER Glucose, by meter
  parent BLOOD
  parent BEDSIDE
retired GLU Glucose, by any method
  replacement GLU-LAB
  replacement GLU-METER
retired BLEED Bleeding time
```
A retired code is outside the hierarchy, so it neither has a parent nor is one. Its replacements may be retired too. One with no replacement is **withdrawn**.

The definitions give each set a name, a title and rules, of which at least one is an `include` or a `keep`:
```text
set lab-blood All blood tests except bedside ones
  include descendants BLOOD
  exclude branch BEDSIDE  # These are reported by the wards.
  keep code BLEED  # Years of results carry this code.
```

| After `include` or `exclude` | It selects |
|-|-|
| `code X` | X alone |
| `descendants X` | Everything below X, through any parent |
| `branch X` | X and its descendants |
| `set S` | The members of another set |

`keep code X` works just as `include code X` does, except that it still brings in X once X is withdrawn. So it can be written before that release arrives. It keeps only X, and not a withdrawn replacement of X. `keep` has no other form.

Codes and sets' names are single words, and their case matters. Order and indentation don't, as long as each line is under its own code or set. A word that begins with `#` starts a comment, except in a code's name or a set's title, which are optional and run to the end of the line. Repeated names, unknown names and cycles are refused, and so is a zero byte anywhere.

## What belongs
- **An active code** belongs if a rule of the set includes it and none excludes it. So an exclusion wins, even if another parent leads to the same code.
- **A withdrawn code** belongs if the set keeps it or includes a set that has it, and no rule excludes it. `exclude code` and `exclude branch` exclude it if they name it or an older code that it replaces, and `exclude set` does if that set has it. It has no parents, so a kept code in an excluded branch enters the set when it's withdrawn.
- **Any other retired code** gets the verdict that its replacements agree on. It needs review if they disagree, or if one of them needs review. A code that needs review isn't a member, so a member that gets flagged has left the set.
- **A rule that names a retired code** applies to that code's replacements.

## Outdated rules
A rule that names a retired code is **outdated**, unless it keeps a withdrawn code. It isn't refused, since that would stop every set from loading, but **it may have changed its meaning, so read the warnings and mend it.** If GLU is merged into BLOOD, `include branch GLU` brings in every blood test. If BEDSIDE is replaced by its own children, `exclude descendants BEDSIDE` lets them in. With no replacement the rule selects no active code, which can let codes in too.

A warning names the active codes that its rule now applies to. An exclusion's warning also names each withdrawn code that it selects, if an `include` or a `keep` of the same set selects that code too. So an exclusion that "applies to nothing" can be deleted without changing any verdict.

A rule **bears on** its own set, and on every set that includes or excludes that one, directly or through others. An explanation, a list and each set of a comparison have the outdated rules that bear on the set, in their field `OutdatedRules`. These come in order of line, once each, whichever code is asked about and whether or not they changed a verdict. A comparison gives the newer catalog's, so a removed set has none. `Check`, `Causes` and `CausesIn` give no warning, even if an exclusion has lapsed.

## Call it from Go
Your program keeps the files, and passes in their contents. To ship it, build the library with `stet release codesets.stet --lib c -o go/lib`, which proves and tests it first. Then point your module at this project's go/ folder:
```sh
go mod edit -require hospital/codesets@v0.0.0 -replace hospital/codesets=PROJECT/go
```
```go
catalog, err := codesets.Compile(vocabulary, definitions) // The two files, as []byte.
if err != nil {
	return err // A *codesets.CompileError has the file and the line.
}
defer catalog.Close()

verdict, err := catalog.Check("lab-blood", "GLU") // Member, NotMember or NeedsReview.
```

| Call | What it returns |
|-|-|
| `catalog.Check(set, code)` | The verdict. An unknown name is `ErrUnknownSet` or `ErrUnknownCode`. |
| `catalog.Explain(set, code)` | The verdict and its reasons, both as data and as sentences |
| `catalog.List(set)` | The members, and the codes that need review |
| `catalog.Sets()`, `catalog.Release()` | The sets' names and titles, and the release's name |
| `catalog.OutdatedRules()` | The outdated rules of all the sets |
| `codesets.Compare(before, after)` | For each set, the codes that entered or left, those that gained or lost a flag for review, and the members that were retired but still belong |
| `codesets.Causes(before, after)` | Every set's changes, grouped by cause. Each cause is given both as data and as a sentence. |
| `codesets.CausesIn(before, after, set)` | The same for one set. A name that neither catalog has is `ErrUnknownSet`. |

Any number of goroutines may share a catalog, and it's safe to close one that they're still using. Only `GOMAXPROCS` calls of each kind run at once, across all catalogs, and the rest wait their turn. So a list waits only for other lists. `Check` and `Compile` never wait, and no call is refused. A waiting goroutine costs only its stack, and still gets its answer if the catalog is closed meanwhile.

`go mod vendor` copies the built library too, so your module then builds without this project. Run it again whenever you rebuild the library. If you commit the vendor folder, don't let git ignore its libcodesets.a.

## Why a set changed
A **change** is a set and a code that a comparison lists as entered, left, flagged or cleared. `catalog causes` prints each cause with its changes, and takes a set's name as an optional last argument:
```text
From release 2026 to 2027
GAS gained the parent POC
  bedside GAS (Blood gases): not a member -> member
  lab-blood GAS (Blood gases): member -> not a member
```
The cause with the most changes comes first, and ties are in byte order of the sentence. A change with several causes is under each, in order of set and then of code. An edit that decides nothing isn't listed.

The first of these steps that fits gives a change's causes.
1. If only one catalog has the set, the cause is `set S was added` or `was removed`.
2. If only one release has the code, it's `X was added` or `was dropped`.
3. If the code is retired in only one, it's `X was retired` or `was reinstated`.
4. If the code is retired in both, and has replacements in either, each replacement that differs gives `X gained the replacement R`, or `lost`. One that it has in both gives its own causes, if its verdict in this set changed.
5. If the code is active in both, or withdrawn in both, the causes come from every deciding rule.

The **deciding rules** are the set's exclusions that select the code in the catalog where it isn't a member. If no inclusion selects it there, the inclusions that select it in the other catalog are deciding too. A `keep` counts as an inclusion. Each rule gives its causes by the first of these that fits.
- If only one catalog's set has a rule with those three words, the cause is `set S gained the rule "exclude code X"`, or `lost`.
- If the rule names a set, it gives the causes of the code's change in that set.
- If it names a code, take every path by which it selects our code in the catalog where it does, up through parents and then back through replacements. On each path, the cause is the first link that the other release lacks: `X gained the parent P` or `X gained the replacement R`, or `lost`. But if that link leads to a code that's retired in one release and active in the other, the cause is that this code `was retired` or `was reinstated`.

NOTES.md has the remaining rules.

## Limits and speed
- A file that's cut short can load, so your program must see that it's whole.
- A rule on a set's own line is part of its title.
- The project's path can't hold `&`, `'` or parentheses.
- A call can't be canceled, and each one that's running needs the memory for its own answer.
- Thousands of outdated rules, merged codes or causes of one change can take minutes and gigabytes. Each warning has its own copy of the codes that it names.
- Each rule that names a retired code follows its replacements afresh. Explaining a code that a rule names takes 3 seconds if it has 8,000 replacements, and 3 ms if it has 200.
- Tracing doesn't slow down as paths multiply, but each ancestor of a changed code holds its own list of causes. That takes a lot of memory if a hierarchy is thousands of levels deep and has a cause at each level.

A small set takes memory only for its own codes. `Explain` and `List` read only the rules of the set and of those that it uses, so other sets' outdated rules don't slow them.

| Size | Job | It takes about |
|-|-|-|
| 500,000 codes and 2,000 large sets | `Compile` | 3 seconds and 330 MB |
| | `Check` | a microsecond |
| | `Compare` | half a second |
| 400,000 codes and 1,500 sets | `Causes`, for 320,000 changes with 5,000 causes | 2 seconds |
| | `CausesIn`, for a small set | 50 ms |
| 400,000 codes, on four cores | 50,000 goroutines that each list 1,300 codes | 5 seconds and 640 MB |
