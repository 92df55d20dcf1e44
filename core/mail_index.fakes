// The index's part of the audit in scheduler.fakes.

import ./store { Store }
import ./words { Word }

// Checks that it lists just what the letters before its end now hold.
pub fn audit_index(index: MailIndex, slots: [Word], store: Store) {
  var expected = List<(Int, Int)>()
  for at, letter in slots[..index.end] {
    if letter.is_link() { continue }
    for heading in headings(store.value_of(letter), letter.is_notice(), index.outlines()) {
      expected.push((heading, at))
    }
  }

  expected.sort()
  expected.dedup()
  expect (index.contents?.entries.keys() else []) == expected
}
