// Compiles named sets over a hierarchy of medical codes, and answers questions about them. These
// are the calls that the package in go/ wraps. The caller keeps the files, and passes in their
// contents.

must terminate

import ./src/catalog { Catalog, Unknown }
import ./src/cause_truth { are_in_order, are_true, is_change, lists }
import ./src/causes { CauseGroup, trace_all, trace_one }
import ./src/comparison { SetChanges, compare_sets }
import ./src/definitions { read_definitions }
import ./src/definitions_format { are_definitions_in, is_valid_definitions }
import ./src/expansion { Verdict }
import ./src/list_helpers { is_ascending }
import ./src/outdated { OutdatedRule, all_outdated, are_all_outdated, bear_on, outdated_for }
import ./src/reasons { Reason, find_reasons }
import ./src/source { Mistake }
import ./src/truth { are_complete, is_true }
import ./src/vocabulary { Code, read_vocabulary }
import ./src/vocabulary_format { ids_in, is_valid_vocabulary, is_vocabulary_in }

// Compiles a file of set definitions against one release of a vocabulary.
export fn compile(vocabulary_file: [u8], definitions_file: [u8]) -> Catalog fails Mistake {
  claim succeeds
    == (is_valid_vocabulary(vocabulary_file)
      and is_valid_definitions(definitions_file, ids_in(vocabulary_file)))
  claim if succeeds {
    is_vocabulary_in(result.vocabulary, vocabulary_file)
      and are_definitions_in(result.definitions, result.vocabulary, definitions_file)
  }

  codes = read_vocabulary(vocabulary_file)
  prove every id in codes.id_list() { ids_in(vocabulary_file).has(id) }
  prove every id in ids_in(vocabulary_file) { codes.id_list().has(id) }
  sets = read_definitions(definitions_file, codes)
  Catalog(codes, sets)
}

// The name of the catalog's release.
export fn release(catalog: Catalog) -> Text { catalog.vocabulary.release }

pub data SetInfo { name: Text, title: Text }

// The catalog's sets, in order of name.
export fn list_sets(catalog: Catalog) -> List<SetInfo> {
  claim every info: SetInfo {
    result.has(info)
      == any set in catalog.definitions { set.name == info.name and set.title == info.title }
  }

  claim is_ascending(result.map(set => set.name))

  catalog.definitions
    .map(set => SetInfo { name: set.name, title: set.title })
    .sorted_by(set => set.name[..])
}

// Whether a code belongs to a set.
export fn check(catalog: Catalog, set: Str, code: Str) -> Verdict fails Unknown {
  claim succeeds
    == (catalog.definitions.any(known => known.name == set)
      and catalog.vocabulary.codes.any(known => known.id == code))
  claim if succeeds { catalog.verdict_on(set, code) == result }

  catalog.expansions[catalog.find_set(set)].verdict(catalog.find_code(code))
}

pub data Explanation {
  code: Code,
  verdict: Verdict,
  reasons: List<Reason>,
  outdated_rules: List<OutdatedRule>,
}

// Whether a code belongs to a set, and why, with the outdated rules that bear on the set.
export fn explain(catalog: Catalog, set: Str, code: Str) -> Explanation fails Unknown {
  claim succeeds == (catalog.verdict_on(set, code) is not none)
  claim if succeeds { catalog.verdict_on(set, code) == result.verdict }
  claim if succeeds { catalog.vocabulary.code_with(code) == result.code }
  claim if succeeds {
    every reason in result.reasons { is_true(catalog, reason) }
  }

  claim if succeeds {
    are_complete(
      catalog,
      result.reasons,
      catalog.set_numbers[set],
      catalog.vocabulary.numbers[code],
    )
  }

  claim if succeeds {
    bear_on(result.outdated_rules, catalog, catalog.set_numbers[set])
  }

  set_number = catalog.find_set(set)
  code_number = catalog.find_code(code)
  Explanation {
    code: catalog.vocabulary.codes[code_number],
    verdict: catalog.expansions[set_number].verdict(code_number),
    reasons: find_reasons(catalog, set_number, code_number),
    outdated_rules: outdated_for(catalog, set_number),
  }
}

pub data Listing {
  members: List<Code>,
  needs_review: List<Code>,
  outdated_rules: List<OutdatedRule>,
}

// A set's members, retired ones included, and the codes that need review, each in order of id.
// The outdated rules that bear on the set come with them.
export fn list_codes(catalog: Catalog, set: Str) -> Listing fails Unknown {
  claim succeeds == catalog.set_numbers.has(set)
  claim if succeeds {
    every id: Text {
      (any code in result.members { code.id == id }) == (catalog.verdict_on(set, id) == :member)
        and (any code in result.needs_review { code.id == id })
          == (catalog.verdict_on(set, id) == :needs_review)
    }
  }

  claim if succeeds {
    every codes in [result.members, result.needs_review] {
      is_ascending(codes.map(code => code.id))
        and every code in codes { catalog.vocabulary.code_with(code.id) == code }
    }
  }

  claim if succeeds {
    bear_on(result.outdated_rules, catalog, catalog.set_numbers[set])
  }

  number = catalog.find_set(set)
  Listing {
    members: catalog.vocabulary.sorted_codes(catalog.codes_with(number, :member)),
    needs_review: catalog.vocabulary.sorted_codes(catalog.codes_with(number, :needs_review)),
    outdated_rules: outdated_for(catalog, number),
  }
}

// How each set of either catalog differs between them, in order of name.
export fn compare(before: Catalog, after: Catalog) -> List<SetChanges> {
  claim every changes in result { changes.is_exact(before, after) }
  claim every changes in result { changes.has_its_warnings(after) }
  claim every name: Text {
    (any changes in result { changes.set == name })
      == (before.set_numbers.has(name) or after.set_numbers.has(name))
  }

  claim is_ascending(result.map(changes => changes.set))

  compare_sets(before, after)
}

// The changes to one set, or to every set if none is named, grouped by cause. The cause with the
// most changes comes first.
export fn trace_changes(before: Catalog, after: Catalog, set: Str?) -> List<CauseGroup>
    fails Unknown {
  claim fails
    == (set is some(asked)
      and not before.set_numbers.has(asked)
      and not after.set_numbers.has(asked))
  claim if succeeds { are_true(result, before, after) and are_in_order(result) }
  claim if succeeds {
    every changed_set: Text {
      every id: Text {
        lists(result, changed_set, id)
          == (is_change(changed_set, id, before, after) and (set else changed_set) == changed_set)
      }
    }
  }

  name = set else return trace_all(before, after)
  if not before.set_numbers.has(name) and not after.set_numbers.has(name) { fail Unknown.set }
  trace_one(before, after, name)
}

// The rules that name a retired code, in the order that they're written, except for those that keep
// a withdrawn one.
export fn outdated_rules(catalog: Catalog) -> List<OutdatedRule> {
  claim are_all_outdated(result, catalog)

  all_outdated(catalog)
}
