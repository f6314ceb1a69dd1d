// Two catalogs, as each of them sees the other.

import ./catalog { Catalog }
import ./expansion { Verdict }

pub type Sides { pub readonly older: Side, pub readonly newer: Side }
  claim identical(@older.here, @newer.there) and identical(@older.there, @newer.here)
  claim @newer.is_newer and not @older.is_newer

pub fn Sides.new(before: Catalog, after: Catalog) -> Sides {
  claim identical(result.older.here, before) and identical(result.newer.here, after)

  Sides { older: Side(before, after, is_newer: false), newer: Side(after, before, is_newer: true) }
}

// One catalog, set against the other. Each code's number over there is looked up once, since doing
// that for every member of every set would take most of a comparison's time.
pub type Side {
  pub readonly here: read Catalog,
  pub readonly there: read Catalog,
  pub readonly is_newer: Bool,
  pub readonly counterparts: List<Size?>,
}
  claim @counterparts.size == @here.vocabulary.codes.size
  claim every number, code in @here.vocabulary.codes {
    @counterparts[number] == @there.vocabulary.numbers.get(code.id)
  }

fn Side.new(here: Catalog, there: Catalog, is_newer: Bool) -> Side {
  counterparts: List<Size?> =
    here.vocabulary.codes.map(code => there.vocabulary.numbers.get(code.id))
  Side { here, there, is_newer, counterparts }
}

// `set` is a number in the other catalog, and `code` a number in this one.
pub fn Side.verdict_there(self, set: Size?, code: Size) -> Verdict? {
  @there.expansions[try set].verdict(try @counterparts[code])
}
