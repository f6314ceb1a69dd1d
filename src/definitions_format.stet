// What a file of definitions says, and when it's valid. This is README.md's format, for claims.

import ./definitions { Definition, Rule }
import ./layout {
  Section, Statement, has_word, is_over, is_readable, rows, sections_of, statements_in,
}
import ./outline { Node, fit_together }
import ./vocabulary { Vocabulary }

// A rule's three words, as in "exclude branch BEDSIDE".
pub spec data RuleWords { line: Int, verb: List<u8>, kind: List<u8>, target: List<u8> }
pub spec data WrittenSet { name: List<u8>, title: List<u8>, rules: List<RuleWords> }

pub spec fn rule_in(statement: Statement) -> RuleWords {
  RuleWords {
    line: statement.line,
    verb: statement.word(0),
    kind: statement.word(1),
    target: statement.word(2),
  }
}

pub spec fn set_in(section: Section) -> WrittenSet {
  WrittenSet {
    name: section.heading.word(1),
    title: section.heading.after(2),
    rules: section.body.map(statement => rule_in(statement)),
  }
}

pub spec fn sets_in(statements: [Statement]) -> [WrittenSet] {
  sections_of(statements, :definitions).map(section => set_in(section))
}

pub spec fn WrittenSet.node(self) -> Node {
  Node { name: @name, targets: @rules.filter(rule => rule.kind == "set").map(rule => rule.target) }
}

// `ids` are the vocabulary's codes.
pub spec fn is_valid_definitions(contents: [u8], ids: [List<u8>]) -> Bool {
  statements = statements_in(rows(contents))
  (every row in rows(contents) { is_readable(row) })
    and are_set_sections(statements)
    and fit_together(sets_in(statements).map(set => set.node()))
    and every set in sets_in(statements) { set.is_usable(ids) }
}

pub spec fn are_set_sections(statements: [Statement]) -> Bool {
  every section in sections_of(statements, :definitions) {
    section.heading.is_heading(:definitions)
      and section.heading.has_two_words()
      and every statement in section.body { is_rule(statement) }
  }
}

pub spec fn is_rule(statement: Statement) -> Bool {
  rule = rule_in(statement)
  statement.has_two_words()
    and has_word(statement.after(2))
    and is_over(statement.after(3))
    and (rule.verb == "include"
      or rule.verb == "exclude"
      or (rule.verb == "keep" and rule.kind == "code"))
    and (rule.kind == "code"
      or rule.kind == "descendants"
      or rule.kind == "branch"
      or rule.kind == "set")
}

// Whether a set has a rule that includes or keeps, and names only these codes.
pub spec fn WrittenSet.is_usable(self, ids: [List<u8>]) -> Bool {
  (any rule in @rules { rule.verb == "include" or rule.verb == "keep" })
    and every rule in @rules { rule.kind == "set" or ids.has(rule.target) }
}

// Whether the definitions have all that their file says, and nothing else.
pub spec fn are_definitions_in(
  definitions: [Definition],
  vocabulary: Vocabulary,
  contents: [u8],
) -> Bool {
  define_just(definitions, vocabulary, sets_in(statements_in(rows(contents))))
}

pub spec fn define_just(
  definitions: [Definition],
  vocabulary: Vocabulary,
  sets: [WrittenSet],
) -> Bool {
  (every written in sets {
    any set in definitions { is_set_as_written(definitions, vocabulary, set, written) }
  })
    and every set in definitions {
      any written in sets { is_set_as_written(definitions, vocabulary, set, written) }
    }
}

pub spec fn is_set_as_written(
  definitions: [Definition],
  vocabulary: Vocabulary,
  set: Definition,
  written: WrittenSet,
) -> Bool {
  set.name == written.name
    and set.title == written.title
    and set.rules.size == written.rules.size
    and every at, rule in set.rules {
      is_rule_as_written(definitions, vocabulary, rule, written.rules[at])
    }
}

pub spec fn is_rule_as_written(
  definitions: [Definition],
  vocabulary: Vocabulary,
  rule: Rule,
  words: RuleWords,
) -> Bool {
  rule.line == words.line
    and rule.text == words.verb + " " + words.kind + " " + words.target
    and rule.is_keep == (words.verb == "keep")
    and if rule.is_keep { rule.effect is :include } else { rule.effect.name == words.verb }
    and match rule.selector {
      :set(used) =>
        words.kind == "set" and used < definitions.size and definitions[used].name == words.target
      :codes(scope, named) => words.kind == scope.name
        and named < vocabulary.codes.size
        and vocabulary.codes[named].id == words.target
    }
}

// More lines can't mend a section that has a mistake.
pub proof fn mistakes_in_sets_remain(statements: [Statement], count: Size) {
  require count <= statements.size
  claim if are_set_sections(statements) { are_set_sections(statements[..count]) }
  decreases statements.size

  if count < statements.size {
    mistakes_in_sets_remain(statements[..statements.size - 1], count)
  }
}
