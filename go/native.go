// The calls into the library. They're all in one file, since cgo gives the header's structs
// conflicting definitions if two files use them.

package codesets

// #cgo LDFLAGS: ${SRCDIR}/lib/libcodesets.a
// #include <stdlib.h>
// #include "lib/codesets.h"
//
// #ifdef __GLIBC__
// #include <malloc.h>
// static void return_free_pages(void) { malloc_trim(0); }
// #else
// static void return_free_pages(void) {}
// #endif
import "C"

import (
	"embed"
	"fmt"
	"runtime"
	"unsafe"
)

// Go's tools ignore what cgo reads from a subfolder. This is what makes "go mod vendor" copy the
// library, and the build cache see a new one. The linker leaves the unused copy out of a program.
//
//go:embed all:lib
var _ embed.FS

type (
	heap   = C.codesets_Heap
	status = C.codesets_TryStatus
)

// heapLimit is the most bytes that one call may allocate, or 0 for no limit. Only tests set it, to
// make the library stop.
var heapLimit int

// The library keeps pointers to a heap, so it can't be in Go's memory.
func newHeap() *heap {
	memory := C.malloc(C.sizeof_codesets_Heap) // cgo's malloc never returns nil.
	clear(unsafe.Slice((*byte)(memory), C.sizeof_codesets_Heap))
	(*heap)(memory).limit = C.size_t(heapLimit)
	return (*heap)(memory)
}

func freeHeap(memory *heap) {
	C.codesets_free_heap(memory)
	C.free(unsafe.Pointer(memory))
}

// attempt turns a panic in the library, or a lack of memory, into an error.
func attempt(call func() status) error {
	// The reason for a stop is kept by the thread.
	runtime.LockOSThread()
	defer runtime.UnlockOSThread()
	if call() != C.codesets_RETURNED {
		return fmt.Errorf("the codesets library stopped: %s", C.GoString(C.codesets_stopped()))
	}
	return nil
}

type nativeCatalog struct {
	handle *C.codesets_Catalog
	memory *heap
}

func compileNative(vocabulary, definitions []byte) (nativeCatalog, error) {
	memory := newHeap()
	var raw C.codesets_CatalogOrMistake
	err := attempt(func() status {
		return C.codesets_try_compile(memory, cBytes(vocabulary), cBytes(definitions), &raw)
	})
	if err == nil && raw.kind != C.codesets_CatalogOrMistake_ok {
		err = goMistake(*(*C.codesets_Mistake)(unsafe.Pointer(&raw.anon0)))
	}
	if err != nil {
		nativeCatalog{memory: memory}.free()
		return nativeCatalog{}, err
	}
	return nativeCatalog{(*C.codesets_Catalog)(unsafe.Pointer(&raw.anon0)), memory}, nil
}

func (n nativeCatalog) free() {
	freeHeap(n.memory)
	// glibc keeps freed memory for the thread that allocated it, and goroutines move among threads.
	// A service that reloads its files would otherwise hold a catalog's worth for each thread.
	C.return_free_pages()
}

// query is queryAtOnce for a call that has to wait its turn, since its cost can grow with a catalog.
func query[Raw, Result any](turns queue, call func(*heap, *Raw) status, convert func(*Raw) (Result, error)) (Result, error) {
	turns.waitForTurn()
	defer turns.endTurn()
	return queryAtOnce(call, convert)
}

// queryAtOnce makes a call that only reads catalogs, and converts its result before that's freed. Each
// call has a heap of its own, so calls can overlap, and one that stops leaves its catalogs whole.
func queryAtOnce[Raw, Result any](call func(*heap, *Raw) status, convert func(*Raw) (Result, error)) (Result, error) {
	memory := newHeap()
	defer freeHeap(memory)
	var raw Raw
	if err := attempt(func() status { return call(memory, &raw) }); err != nil {
		var nothing Result
		return nothing, err
	}
	return convert(&raw)
}

func (n nativeCatalog) release() (string, error) {
	return queryAtOnce(
		func(memory *heap, raw *C.codesets_Text) status {
			return C.codesets_try_release(memory, n.handle, raw)
		},
		func(raw *C.codesets_Text) (string, error) { return goString(*raw), nil })
}

func (n nativeCatalog) sets() ([]Set, error) {
	return query(setsQueue,
		func(memory *heap, raw *C.codesets_SetInfoList) status {
			return C.codesets_try_list_sets(memory, n.handle, raw)
		},
		func(raw *C.codesets_SetInfoList) ([]Set, error) { return goSlice(raw.data, raw.size, goSet), nil })
}

func (n nativeCatalog) check(set, code string) (Verdict, error) {
	return queryAtOnce(
		func(memory *heap, raw *C.codesets_VerdictOrUnknown) status {
			return C.codesets_try_check(memory, n.handle, cStr(set), cStr(code), raw)
		},
		func(raw *C.codesets_VerdictOrUnknown) (Verdict, error) {
			if raw.kind != C.codesets_VerdictOrUnknown_ok {
				return "", goUnknown(unsafe.Pointer(&raw.anon0), set, code)
			}
			return verdicts[*(*C.codesets_Verdict)(unsafe.Pointer(&raw.anon0))], nil
		})
}

func (n nativeCatalog) explain(set, code string) (Explanation, error) {
	return query(explainQueue,
		func(memory *heap, raw *C.codesets_ExplanationOrUnknown) status {
			return C.codesets_try_explain(memory, n.handle, cStr(set), cStr(code), raw)
		},
		func(raw *C.codesets_ExplanationOrUnknown) (Explanation, error) {
			if raw.kind != C.codesets_ExplanationOrUnknown_ok {
				return Explanation{}, goUnknown(unsafe.Pointer(&raw.anon0), set, code)
			}
			return goExplanation(*(*C.codesets_Explanation)(unsafe.Pointer(&raw.anon0))), nil
		})
}

func (n nativeCatalog) list(set string) (Listing, error) {
	return query(listQueue,
		func(memory *heap, raw *C.codesets_ListingOrUnknown) status {
			return C.codesets_try_list_codes(memory, n.handle, cStr(set), raw)
		},
		func(raw *C.codesets_ListingOrUnknown) (Listing, error) {
			if raw.kind != C.codesets_ListingOrUnknown_ok {
				return Listing{}, unknown(ErrUnknownSet, set)
			}
			return goListing(*(*C.codesets_Listing)(unsafe.Pointer(&raw.anon0))), nil
		})
}

func (n nativeCatalog) outdatedRules() ([]OutdatedRule, error) {
	return query(outdatedQueue,
		func(memory *heap, raw *C.codesets_OutdatedRuleList) status {
			return C.codesets_try_outdated_rules(memory, n.handle, raw)
		},
		func(raw *C.codesets_OutdatedRuleList) ([]OutdatedRule, error) { return goOutdatedRules(*raw), nil })
}

func compareNative(before, after nativeCatalog) ([]SetChanges, error) {
	return query(compareQueue,
		func(memory *heap, raw *C.codesets_SetChangesList) status {
			return C.codesets_try_compare(memory, before.handle, after.handle, raw)
		},
		func(raw *C.codesets_SetChangesList) ([]SetChanges, error) {
			return goSlice(raw.data, raw.size, goSetChanges), nil
		})
}

// traceNative traces every set if set is nil.
func traceNative(before, after nativeCatalog, set *string) ([]CauseGroup, error) {
	var name C.codesets_StrOrNone
	turns := causesQueue
	if set != nil {
		name = C.codesets_StrOrNone{is_some: true, value: cStr(*set)}
		turns = causesInQueue
	}
	return query(turns,
		func(memory *heap, raw *C.codesets_CauseGroupListOrUnknown) status {
			return C.codesets_try_trace_changes(memory, before.handle, after.handle, name, raw)
		},
		func(raw *C.codesets_CauseGroupListOrUnknown) ([]CauseGroup, error) {
			if raw.kind != C.codesets_CauseGroupListOrUnknown_ok {
				return nil, unknown(ErrUnknownSet, *set)
			}
			groups := (*C.codesets_CauseGroupList)(unsafe.Pointer(&raw.anon0))
			return goSlice(groups.data, groups.size, goCauseGroup), nil
		})
}

func unknown(kind error, name string) error { return fmt.Errorf("%w %q", kind, name) }

func cBytes(data []byte) C.codesets_Bytes {
	return C.codesets_Bytes{data: (*C.uint8_t)(unsafe.SliceData(data)), size: C.size_t(len(data))}
}

func cStr(text string) C.codesets_Str {
	return C.codesets_Str{data: (*C.char)(unsafe.Pointer(unsafe.StringData(text))), size: C.size_t(len(text))}
}

// The rest of this file copies the library's values into Go's memory.

var verdicts = [...]Verdict{
	C.codesets_Verdict_member:       Member,
	C.codesets_Verdict_not_member:   NotMember,
	C.codesets_Verdict_needs_review: NeedsReview,
}

var facts = [...]Cause{
	C.codesets_Fact_included:     Included,
	C.codesets_Fact_excluded:     Excluded,
	C.codesets_Fact_overruled:    Overruled,
	C.codesets_Fact_not_included: NotIncluded,
	C.codesets_Fact_replaced:     Replaced,
	C.codesets_Fact_withdrawn:    Withdrawn,
}

var presences = [...]Presence{
	C.codesets_Presence_in_both: Kept,
	C.codesets_Presence_added:   Added,
	C.codesets_Presence_removed: Removed,
}

var differenceKinds = [...]DifferenceKind{
	C.codesets_Difference_set_added:          SetAdded,
	C.codesets_Difference_set_removed:        SetRemoved,
	C.codesets_Difference_code_added:         CodeAdded,
	C.codesets_Difference_code_dropped:       CodeDropped,
	C.codesets_Difference_code_retired:       CodeRetired,
	C.codesets_Difference_code_reinstated:    CodeReinstated,
	C.codesets_Difference_parent_gained:      ParentGained,
	C.codesets_Difference_parent_lost:        ParentLost,
	C.codesets_Difference_replacement_gained: ReplacementGained,
	C.codesets_Difference_replacement_lost:   ReplacementLost,
	C.codesets_Difference_rule_gained:        RuleGained,
	C.codesets_Difference_rule_lost:          RuleLost,
}

var files = [...]File{
	C.codesets_File_vocabulary:  VocabularyFile,
	C.codesets_File_definitions: DefinitionsFile,
}

func goString(text C.codesets_Text) string {
	return string(unsafe.Slice((*byte)(unsafe.Pointer(text.data)), text.size))
}

// goSlice returns nil for an empty list.
func goSlice[From, To any](data *From, size C.size_t, convert func(From) To) []To {
	if size == 0 {
		return nil
	}
	items := make([]To, size)
	for i, item := range unsafe.Slice(data, size) {
		items[i] = convert(item)
	}
	return items
}

func goMistake(mistake C.codesets_Mistake) error {
	return &CompileError{File: files[mistake.file], Line: int(mistake.line), Message: goString(mistake.message)}
}

func goUnknown(failure unsafe.Pointer, set, code string) error {
	if *(*C.codesets_Unknown)(failure) == C.codesets_Unknown_set {
		return unknown(ErrUnknownSet, set)
	}
	return unknown(ErrUnknownCode, code)
}

func goSet(set C.codesets_SetInfo) Set {
	return Set{Name: goString(set.name), Title: goString(set.title)}
}

func goCode(code C.codesets_Code) Code {
	return Code{ID: goString(code.id), Name: goString(code.name), Retired: bool(code.is_retired)}
}

func goCodes(codes C.codesets_CodeList) []Code { return goSlice(codes.data, codes.size, goCode) }

func goStrings(texts C.codesets_TextList) []string { return goSlice(texts.data, texts.size, goString) }

func goListing(listing C.codesets_Listing) Listing {
	return Listing{
		Members:       goCodes(listing.members),
		NeedsReview:   goCodes(listing.needs_review),
		OutdatedRules: goOutdatedRules(listing.outdated_rules),
	}
}

func goExplanation(explanation C.codesets_Explanation) Explanation {
	return Explanation{
		Code:          goCode(explanation.code),
		Verdict:       verdicts[explanation.verdict],
		Reasons:       goSlice(explanation.reasons.data, explanation.reasons.size, goReason),
		OutdatedRules: goOutdatedRules(explanation.outdated_rules),
	}
}

func goReason(raw C.codesets_Reason) Reason {
	reason := Reason{
		Set:   goString(raw.set),
		Code:  goString(raw.code),
		Cause: facts[raw.fact.kind],
		Text:  goString(raw.text),
	}
	switch details := unsafe.Pointer(&raw.fact.anon0); reason.Cause {
	case Included, Excluded, Overruled:
		reason.Match = goMatch(*(*C.codesets_Match)(details))
	case Replaced:
		reason.Replacements = goStrings(*(*C.codesets_TextList)(details))
	}
	return reason
}

func goMatch(raw C.codesets_Match) *Match {
	match := &Match{Line: int(raw.line), Rule: goString(raw.rule), Path: goStrings(raw.path)}
	if raw.retired_code.is_some {
		match.RetiredCode = goString(raw.retired_code.value)
	}
	return match
}

func goSetChanges(changes C.codesets_SetChanges) SetChanges {
	return SetChanges{
		Set:           goString(changes.set),
		Presence:      presences[changes.presence],
		Entered:       goChanges(changes.entered),
		Left:          goChanges(changes.left),
		Flagged:       goChanges(changes.flagged),
		Cleared:       goChanges(changes.cleared),
		Retired:       goChanges(changes.retired),
		OutdatedRules: goOutdatedRules(changes.outdated_rules),
	}
}

func goChanges(changes C.codesets_ChangeList) []Change {
	return goSlice(changes.data, changes.size, goChange)
}

func goChange(change C.codesets_Change) Change {
	return Change{Code: goCode(change.code), Before: goVerdict(change.before), After: goVerdict(change.after)}
}

func goCauseGroup(group C.codesets_CauseGroup) CauseGroup {
	return CauseGroup{
		Cause: goDifference(group.cause),
		Text:  goString(group.text),
		Changes: goSlice(group.changes.data, group.changes.size, func(changed C.codesets_SetChange) SetChange {
			return SetChange{Set: goString(changed.set), Change: goChange(changed.change)}
		}),
	}
}

func goDifference(raw C.codesets_Difference) Difference {
	difference := Difference{Kind: differenceKinds[raw.kind]}
	switch details := unsafe.Pointer(&raw.anon0); difference.Kind {
	case SetAdded, SetRemoved:
		difference.Set = goString(*(*C.codesets_Text)(details))
	case CodeAdded, CodeDropped, CodeRetired, CodeReinstated:
		difference.Code = goString(*(*C.codesets_Text)(details))
	case ParentGained, ParentLost, ReplacementGained, ReplacementLost:
		link := (*C.codesets_Link)(details)
		difference.Code, difference.Target = goString(link.code), goString(link.target)
	case RuleGained, RuleLost:
		held := (*C.codesets_SetRule)(details)
		difference.Set, difference.Rule = goString(held.set), goString(held.rule)
	}
	return difference
}

func goVerdict(verdict C.codesets_VerdictOrNone) Verdict {
	if !verdict.is_some {
		return Absent
	}
	return verdicts[verdict.value]
}

func goOutdatedRules(rules C.codesets_OutdatedRuleList) []OutdatedRule {
	return goSlice(rules.data, rules.size, goOutdatedRule)
}

func goOutdatedRule(rule C.codesets_OutdatedRule) OutdatedRule {
	return OutdatedRule{
		Set:          goString(rule.set),
		Line:         int(rule.line),
		Rule:         goString(rule.rule),
		CurrentCodes: goStrings(rule.affected_codes),
	}
}
