// The files that more than one file of tests uses.

pub const release_2026: [u8] = embed "../examples/2026.vocab"
pub const release_2027: [u8] = embed "../examples/2027.vocab"
pub const hospital_sets: [u8] = embed "../examples/hospital.sets"

pub const withdrawing_release = """
  release 2
  code BLOOD
  code FBC
  code GAS
    parent BLOOD
  retired BLEED
  retired CLOT
  retired CBC
    replacement FBC
  retired IVY
    replacement BLEED
  retired COAG
    replacement BLEED
    replacement CLOT
  """

// Definitions for `withdrawing_release`, in which `rules` start on line 3.
pub fn lab_sets(rules: Str) -> Text {
  """
    set lab
      include descendants BLOOD
      {rules}
    set all
      include set lab
    set other
      include branch BLOOD
    """
}
