// Tells a mailbox which letters a search for a ref has turned down, so that it's indexed once that
// pays. mail_index.stet says how many that takes.

import ./bytecode { Case, Code }
import ./candidates { needs_a_ref }
import ./mailbox { Mailbox }
import ./outlines { Outline }
import ./store { Store }
import ./words { Word }

// Searching up to this many slots for each reply is cheaper than keeping an index.
const unindexed_slots = 32

// Each search has its own. Most take the first letter that they look at, and never have to decide.
internal type Indexer { uses_index: Bool? }

internal inline fn Indexer.new() -> Indexer { Indexer { uses_index: none } }

// Returns true if the search uses the index, and this letter was already in it.
internal inline fn Indexer.note_turned_down(
  edit self,
  edit mailbox: Mailbox,
  at: Size,
  frame: [Word],
  code: Code,
  cases: [Case],
  store: Store,
) -> Bool {
  if @uses_index is none {
    @uses_index =
      mailbox.end() > unindexed_slots and cases.any(case => needs_a_ref(case, frame, code, store))
  }

  if @uses_index != true { return false }
  if at >= mailbox.index.end {
    mailbox.count_miss(store)
    return false
  }

  if mailbox.count_false_lead() { index_by_outlines(edit mailbox, frame, code, cases, store) }
  true
}

fn index_by_outlines(
  edit mailbox: Mailbox,
  frame: [Word],
  code: Code,
  cases: [Case],
  store: Store,
) {
  for case in cases {
    if needs_a_ref(case, frame, code, store) { mailbox.index_by(Outline.of(case.pattern)) }
  }
}
