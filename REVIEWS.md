# Reviews

## 2027-01-08, at 08e3d4c
One bug, in the caller go/cmd/catalog. I found no wrong answer from the library.

### Bug: `catalog compare` gives a false comparison if the definitions come through a pipe
Input, in examples/:
```sh
cat hospital.sets | catalog compare /dev/stdin 2026.vocab 2027.vocab
catalog compare <(git show HEAD:examples/hospital.sets) 2026.vocab 2026.vocab
```
**The right answer** is the one that it gives for the file itself, or else a refusal, since "a release comparison lists exactly the codes that entered or left each set" (SPEC.md). In the first, BLEED, GAS and LAC leave lab-blood, and urine is unchanged. In the second, which compares a release with itself, every set is unchanged.

**What it did:** both exit with 0, with no sign of trouble. No code is listed as having left, and every member is listed as having entered. This is lab-blood in the first:
```text
lab-blood
  entered CBC (Complete blood count): absent -> member
  entered FBC (Full blood count): absent -> member
  entered GLU-LAB (Glucose, by analyzer): absent -> member
  entered LAC-LAB (Lactate, by analyzer): absent -> member
  entered TROP (Troponin): absent -> member
  flagged GLU (Glucose, by any method): absent -> needs review
  flagged LAC (Lactate): absent -> needs review
  Line 6 of bedside, "include descendants BEDSIDE", names a retired code and now applies to POC
```
With the definitions in a named pipe (`mkfifo`), it hangs instead. Piped vocabularies work, and so do piped definitions for `catalog list`.

### For the owner to decide
I saw each of these. None breaks a written rule, but each could hurt a user.
1. **A kept code gets past a branch's exclusion once it's withdrawn, with no warning.** BLEED is under BLOOD and BEDSIDE. The set blood has `include descendants BLOOD` and `keep code BLEED`, and lab has `include set blood` and `exclude branch BEDSIDE`. When BLEED is withdrawn, this bedside test enters lab, whose author kept nothing. A comparison shows it, but `why` and `list` give no hint. It also gets past `exclude set bedside`, if that set is `include descendants BEDSIDE`. NOTES.md has this as a rule. Should it get a warning?
2. **An exclusion that "applies to nothing" can drop a kept code.** COAG is replaced by the withdrawn BLEED and CLOT. With `keep code BLEED` and `exclude code COAG`, the list has no member, and its one warning says that the exclusion "now applies to nothing". Someone who then deletes that rule changes the set. These are the two open questions in NOTES.md.
3. **A file that's cut short at the end of a line loads with no warning.** With only the first two lines of hospital.sets, the bedside test GLU-METER is a member of lab-blood. Empty definitions load too. Should the files have a last line that marks their end, or is that the service's job?
4. **A rule that ends up on its set's line becomes part of the title.** `set lab Blood tests exclude branch BEDSIDE`, followed by `include branch BLOOD`, loads and excludes nothing.
5. **Tracing causes after a very large merge takes quadratic time.** Codes R1 to Rk are retired and replaced by H, a set has `include branch` for each of them, and ten times as many other codes gain the parent H. With k = 1,000, `Causes` takes 1 s. With 4,000 it takes 16 s, and with 10,000 it takes 95 s for 110,000 changes, which `Compare` lists in 0.1 s. I don't count it as a bug, since I doubt that a real release merges so many. Could one?

### What I tried
- A model of my own, written from README.md, NOTES.md and the tickets, against the built caller on 15,000 drawn pairs of catalogs. They had kept, withdrawn, reinstated and dropped codes, ties, repeated links, and ids that are keywords or aren't ASCII. Lists, comparisons, warnings and causes agreed line for line, with causes taken in both directions and for single sets. So did the verdicts of explanations, and the rules that they cite.
- Files that were empty, cut short, doubled, swapped or piped, or had a byte order mark, lone CRs, control characters or no-break spaces.
- From Go: nil and empty arguments, a name that isn't UTF-8, 1,200 goroutines asking at once during garbage collection, and 20,000 rounds of closing catalogs that were in use. Nothing crashed or leaked.
- 400,000 codes, with 100,000 `keep` rules (causes in 5 s), with one set that includes 1,500 others (its causes in 14 s), and with 1,500 sets that each hold nearly every code (18 s to compile, 9 s to compare).
