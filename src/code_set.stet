// Some of a release's codes, stored in whichever form is smaller. A catalog has several of these
// for each set, and most sets have only a few of the codes.

import bitset { BitSet }

pub type CodeSet = few(Set<Size>) | many(BitSet)

// About what a Set takes for each item.
const bits_per_item = 256

pub fn CodeSet.new(take codes: BitSet, release_size: Size) -> CodeSet {
  claim every code: Size { result.has(code) == (old codes).has(code) }

  // Most of a catalog's are empty, and this test is quicker than a count.
  if codes.is_empty() { return :few(Set()) }
  if codes.count() <= release_size / bits_per_item {
    :few(Set.of(codes.list()))
  } else {
    :many(codes)
  }
}

pub fn CodeSet.has(self, code: Size) -> Bool {
  match self {
    :few(codes) => codes.has(code)
    :many(codes) => codes.has(code)
  }
}

pub fn CodeSet.list(self) -> List<Size> {
  claim every code: Size { result.has(code) == @has(code) }
  claim result.all_distinct(code => code)

  match self {
    :few(codes) => codes.keys()
    :many(codes) => codes.list()
  }
}

pub fn CodeSet.add_to(self, edit others: BitSet) {
  claim every code: Size { others.has(code) == ((old others).has(code) or @has(code)) }

  match self {
    :few(codes) => for code in codes { others.add(code) }
    :many(codes) => others.add_all(codes)
  }
}
