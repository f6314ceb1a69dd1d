# Reviews

## 2027-01-08, at af8a253
I found no new bug. I looked where the review below didn't. Its bug, in `catalog compare` with piped definitions, is still there.

### For the owner to decide
I saw each of these. None breaks a written rule, but each could hurt a user. The sizes are from a release of 520,000 codes with 1,500 sets, on four cores, unless an item gives others.
1. **A file that's partly overwritten with zero bytes can load with no warning.** A crash can leave a file like that, at its full length. If the zeros begin in a name, a title or a comment, they become part of it, and the lines that they covered are lost. With 2026.vocab zeroed from "any method" to its end, GLU is "not a member" of lab-blood and "retired, with no replacement", where it should need review. Zeros that ran from a comment on line 2 of hospital.sets to the end of line 3 lost the exclusion, and made GLU-METER a member. Should a zero byte be refused anywhere in a file, as a stray line break is?
2. **A burst of calls takes gigabytes, and the service keeps much of that afterward.** README.md says that any number of goroutines may share a catalog, and nothing limits how many calls run at once. With 50,000 goroutines that each list a set of 1,300 codes, the process grew from 0.35 GB to 3.8 GB, on 3,000 threads. It still held 2.5 GB after they had finished and Go had freed its own memory, and fell to 0.5 GB only when some catalog was closed. The same calls, 100 at a time, took about as long and peaked at 0.55 GB. Listing a set of nearly every code, 32 calls at a time, peaked at 5.8 GB and left 2.1 GB. With 200 at once I stopped it at 12 GB. No call failed. Should the package limit its calls, or README.md tell the service to?
3. **Small files can make `Compare` take gigabytes.** Each set gets its own copy of every warning that bears on it. If 1,500 sets exclude one hand-written set whose 5,000 codes have been renamed, the two files come to under 0.5 MB. Comparing that release with itself takes 13 s and 3.6 GB, for 7.5 million warnings and no change. With 500 renamed codes it takes 350 MB. Could a set that's so widely used have thousands of outdated rules?
4. **One edit to many sets can do the same to `CausesIn`.** I changed `exclude set common` to `include set common` in all 1,500 sets, where common names 5,000 codes. For the set that includes them all, each change then has thousands of causes. That's what the rules ask for, but it comes to 23 million lines, 2 minutes and 15 GB. The Go package gives a service no way to cancel a call or cap its memory. Does it need one?

Two small things, which I don't count as bugs:
- The caller's warning escapes a backslash in a rule, and a reason doesn't. `catalog why` shows the one rule as both `"include code \LAB\OLD"` and `"include code \\LAB\\OLD"`.
- The Go package doesn't build in a folder whose path has `&`, `'` or parentheses, such as `R&D`. Go says "malformed #cgo argument". Spaces and `ü` are fine.

### What I tried
- Rule 13 of NOTES.md, against a release build of 9712515, from before `keep`. Every list, explanation, comparison and cause was the same on 20,000 drawn catalogs with no `keep`. So were those that I asked for in the large release, and they took about as long.
- The part of the reasons that's only tested. On 40,000 drawn catalogs, half of them drawn with `keep`, each explanation had just the reasons that a model of my own expects, through every used set and replacement, with none repeated. Each sentence of a reason or a cause agreed with its Go fields.
- 800,000 damaged copies of those files, with bytes changed or cut and lines swapped or doubled. Each was refused with a `CompileError`, or loaded and was traced against its original in both directions. None made the library stop. A cycle of 500,000 codes is refused too, in a message of 5 MB.
- A release that renumbers all 400,000 active codes (compared in 16 s, and traced in 16 s), sets renamed across the file, and 20,000 sets (10 s to compile, 6 s to compare and 36 s to trace).
- From Go: 24 reloads on new threads, each with a refused file too, during which memory settled at 450 MB; up to 400,000 goroutines; arguments that lie inside Go structs with pointers; and builds with `-asan`, `cgocheck2`, `-buildmode=pie`, `-trimpath` and static linking. Nothing crashed, and `-asan` found no leak.

## 2027-01-08, at 08e3d4c
One bug, in the caller go/cmd/catalog. I found no wrong answer from the library.

### Bug: `catalog compare` gives a false comparison if the definitions come through a pipe
Input, in examples/:
```sh
cat hospital.sets | catalog compare /dev/stdin 2026.vocab 2027.vocab
catalog compare <(git show HEAD:examples/hospital.sets) 2026.vocab 2026.vocab
```
**The right answer** is the one that it gives for the file itself, or else a refusal, since "a release comparison lists exactly the codes that entered or left each set" (SPEC.md). In the first, BLEED, GAS and LAC leave lab-blood, and urine is unchanged. In the second, which compares a release with itself, every set is unchanged.

**What it did:** both exit with 0, with no sign of trouble. No code is listed as having left, and every member is listed as having entered. This is lab-blood in the first:
```text
lab-blood
  entered CBC (Complete blood count): absent -> member
  entered FBC (Full blood count): absent -> member
  entered GLU-LAB (Glucose, by analyzer): absent -> member
  entered LAC-LAB (Lactate, by analyzer): absent -> member
  entered TROP (Troponin): absent -> member
  flagged GLU (Glucose, by any method): absent -> needs review
  flagged LAC (Lactate): absent -> needs review
  Line 6 of bedside, "include descendants BEDSIDE", names a retired code and now applies to POC
```
With the definitions in a named pipe (`mkfifo`), it hangs instead. Piped vocabularies work, and so do piped definitions for `catalog list`.

### For the owner to decide
I saw each of these. None breaks a written rule, but each could hurt a user.
1. **A kept code gets past a branch's exclusion once it's withdrawn, with no warning.** BLEED is under BLOOD and BEDSIDE. The set blood has `include descendants BLOOD` and `keep code BLEED`, and lab has `include set blood` and `exclude branch BEDSIDE`. When BLEED is withdrawn, this bedside test enters lab, whose author kept nothing. A comparison shows it, but `why` and `list` give no hint. It also gets past `exclude set bedside`, if that set is `include descendants BEDSIDE`. NOTES.md has this as a rule. Should it get a warning?
2. **An exclusion that "applies to nothing" can drop a kept code.** COAG is replaced by the withdrawn BLEED and CLOT. With `keep code BLEED` and `exclude code COAG`, the list has no member, and its one warning says that the exclusion "now applies to nothing". Someone who then deletes that rule changes the set. These are the two open questions in NOTES.md.
3. **A file that's cut short at the end of a line loads with no warning.** With only the first two lines of hospital.sets, the bedside test GLU-METER is a member of lab-blood. Empty definitions load too. Should the files have a last line that marks their end, or is that the service's job?
4. **A rule that ends up on its set's line becomes part of the title.** `set lab Blood tests exclude branch BEDSIDE`, followed by `include branch BLOOD`, loads and excludes nothing.
5. **Tracing causes after a very large merge takes quadratic time.** Codes R1 to Rk are retired and replaced by H, a set has `include branch` for each of them, and ten times as many other codes gain the parent H. With k = 1,000, `Causes` takes 1 s. With 4,000 it takes 16 s, and with 10,000 it takes 95 s for 110,000 changes, which `Compare` lists in 0.1 s. I don't count it as a bug, since I doubt that a real release merges so many. Could one?

### What I tried
- A model of my own, written from README.md, NOTES.md and the tickets, against the built caller on 15,000 drawn pairs of catalogs. They had kept, withdrawn, reinstated and dropped codes, ties, repeated links, and ids that are keywords or aren't ASCII. Lists, comparisons, warnings and causes agreed line for line, with causes taken in both directions and for single sets. So did the verdicts of explanations, and the rules that they cite.
- Files that were empty, cut short, doubled, swapped or piped, or had a byte order mark, lone CRs, control characters or no-break spaces.
- From Go: nil and empty arguments, a name that isn't UTF-8, 1,200 goroutines asking at once during garbage collection, and 20,000 rounds of closing catalogs that were in use. Nothing crashed or leaked.
- 400,000 codes, with 100,000 `keep` rules (causes in 5 s), with one set that includes 1,500 others (its causes in 14 s), and with 1,500 sets that each hold nearly every code (18 s to compile, 9 s to compare).
