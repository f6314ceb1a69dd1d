# Notes

## Open questions
None.

## Rules that must always hold
1. An active code is in my set exactly when one of its rules includes the code and none excludes it. No code that my set excludes is ever in it, whichever parent or other set also leads to it.
2. A retired code that has replacements gets the answer that they agree on. If they disagree, it's flagged for review, and never passed off as in or out.
3. A withdrawn code, which is a retired code with no replacement, is in a set only if that set keeps it, or a set that it includes does, directly or through others.
4. The reasons that I'm given are true: they cite my rules, and real paths through the vocabulary.
5. A comparison lists exactly the codes that entered or left each set.
6. When changes are grouped by cause, every change is under at least one cause, and nothing else is listed. Every cause is a real difference between the two catalogs.
7. Every rule that names a retired code is reported as outdated, unless it keeps a withdrawn one, so no exclusion lapses without a warning. An explanation, a list and a set's part of a comparison each have every outdated rule that bears on that set, and no other.
8. An exclusion that's said to apply to nothing can be deleted without changing any verdict.
9. A valid file is accepted, and all that I wrote in it reaches the catalog. A mistake in a file is refused with its line, and a misspelled code or set is never answered with "not a member".
10. A command prints the same for the same contents, whether they come from files or pipes.
11. A check never waits for other calls. No call is refused because others are running, one that's waiting costs little memory, and it's safe to close a catalog that's in use.

## Other rules
- An exclusion's warning names a withdrawn code even if another exclusion keeps it out too. So deleting a rule that applies to something may still change no verdict.
- An exclusion doesn't reach into a set that includes its set. `include set B` brings in B's members, so a code that B excludes can still get into the outer set by another rule of that set.
- A withdrawn code is a replacement like any other. If it doesn't belong and another replacement does, or the other way round, the older code needs review.
- If a set keeps a withdrawn code, or any set that it uses does, the code's reasons are an active code's, with "is retired, with no replacement" in place of "isn't included by any rule". Otherwise that's its only reason.
- A rule that names a code that a release has dropped without retiring it is refused, since it can't be told from a misspelling. No set can be compared until that rule is changed.
- Ids aren't limited to ASCII, so two codes can look alike, such as a Latin and a Cyrillic A, or É written as one character and as two.
- One mistake is reported at a time, and the vocabulary's come before the definitions'. If both catalogs have one, `catalog compare` reports the newer catalog's, and `catalog causes` the older's.
- Files are UTF-8, with LF or CR LF line endings, and may begin with a byte order mark. Any other line break within a line, such as a vertical tab or U+2028, is refused, even in a comment or a name. A CR or a form feed at either end of a line counts as a space.
- A name, a title or a comment may hold any control character but a zero byte or a line break.
- A code or a set's name can't begin with `#`, or hold an invisible character such as a no-break space or a variation selector.
- A parent or a replacement that's given twice counts once.
- A reason shows one path to the rule's code, and not every path. If that code is retired, the path starts at the nearest replacement that makes the rule apply.
- In a comparison, a set that only one catalog defines gains or loses all of its members, and a member that a release drops altogether has left.
- A file that's named twice in one command has the same contents both times, even under two paths. A command's pipes may be filled in any order.
- `catalog why` and `catalog list` end with the outdated rules that bear on the set. `catalog compare` ends each set's lines with that set's own, indented by two spaces. A warning names the set that holds the rule, and quotes the rule as a reason does, with nothing escaped.
- A code that the other release lacks altogether isn't "retired in only one release". If a path's first missing link leads to such a code, the cause is the link, as in `X lost the replacement R`.
- A cause can name a code that only one release has. A code that moves under a new code has `gained the parent`, and the new code's `was added` covers only that code's own changes.
- In `catalog causes`, an exclusion that lapses shows only as its code's retirement, and only if that changed a verdict.
- Asking for one set's causes traces only that set's changed codes, there and in the sets that it uses.
- A command that fails prints why on standard error, or the usage message if its arguments don't fit, and exits with 1.
- A file of definitions may be empty. Its catalog has no sets.
