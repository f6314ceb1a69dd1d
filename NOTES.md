# Notes

## Open questions
SPEC.md is silent on these. Each has the answer that the library gives today.
- **Does an exclusion reach into a set that includes its set?** No. `include set B` brings in B's members, so a code that B excludes can still get into the outer set by another rule of that set.
- **Does a code leave a set just by being retired?** No. While all of its replacements belong, so does it, and a comparison lists it as retired and not as having left.
- **What if a rule names a retired code?** The rule applies to the replacements, so that an exclusion outlives a renaming. That can change its meaning: if GLU is merged into BLOOD, `include branch GLU` brings in every blood test, and if BEDSIDE is replaced by its own children, `exclude descendants BEDSIDE` lets them in. With no replacement it selects nothing, which can let codes in too. The rule is reported as outdated and isn't refused, since a refusal would also stop the comparison that shows the damage.
- **Does a retired code with no replacement belong anywhere?** No. If it's one replacement of an older code, and another replacement belongs, that older code needs review.
- **What if a rule names a code that a release drops without retiring it?** The definitions are refused, as for a misspelling, so no set can be compared until that rule is changed.
- **Can two codes look alike?** Yes, if they differ in a character that shows, such as a Latin and a Cyrillic A, or É written as one character and as two. Only invisible characters are refused. Allowing only ASCII would rule these out.

## Rules that must always hold
1. A code that my set excludes is never in it, whichever parent or other set also leads to it.
2. An active code is in my set exactly when one of its rules includes the code and none excludes it.
3. A retired code gets the answer that its replacements agree on. If they disagree, it's flagged for review, and never passed off as in or out.
4. A comparison lists exactly the codes that entered or left each set.
5. The reasons that I'm given are true: they cite my rules, and real paths through the vocabulary.
6. A mistake in a file is refused with its line, and a misspelled code or set is never answered with "not a member".
7. A valid file is accepted, and all that I wrote in it reaches the catalog.
8. Every rule that names a retired code is reported as outdated, so no exclusion lapses without a warning.

## Other rules
- One mistake is reported at a time, and the vocabulary's come before the definitions'.
- Files are UTF-8, with LF or CR LF line endings, and may begin with a byte order mark. Any other line break within a line, such as a vertical tab or U+2028, is refused, even in a comment or a name. A CR or a form feed at either end of a line counts as a space.
- A code or a set's name can't begin with `#`, or hold an invisible character such as a no-break space or a variation selector.
- A parent or a replacement that's given twice counts once.
- A reason shows one of the shortest paths to the rule's code, and not every path. If that code is retired, the path starts at the nearest replacement that makes the rule apply.
- In a comparison, a set that only one catalog defines gains or loses all of its members, and a member that a release drops altogether has left.
- Each command of go/cmd/catalog ends with the outdated rules of all the sets, in the newer release if there are two.
