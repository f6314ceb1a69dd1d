test "both forms have just the codes that they were given" (codes: List<u8>, others: List<u8>) {
  (given, more) = (codes.map(code => Size(code)), others.map(code => Size(code)))
  is_large_release = each(false, true)
  set = CodeSet(BitSet.of(given), if is_large_release { 100_000 } else { 255 })
  expect (set is :few(_)) == (is_large_release or codes.is_empty())

  expect set.list().sorted() == Set.of(given).keys().sorted()
  for code in 0..300 { expect set.has(code) == given.has(code) }

  var joined = BitSet.of(more)
  set.add_to(edit joined)
  expect joined.list() == Set.of(given + more).keys().sorted()
}
