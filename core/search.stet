// Searches a mailbox for the oldest letter that matches any of a receive's cases.
//
// This looks at the letters. candidates.stet says which ones it can pass over, and indexer.stet has
// the mailbox indexed if too many are turned down.

import ./bytecode { Case, Code }
import ./candidates { Pace, first_candidate, none_before }
import ./choosing { Choice, Chooser }
import ./indexer { Indexer }
import ./mailbox {
  Mailbox, have_own_numbers, letters, links_do_not_matter, lists_all, pass_no_match, same_letters,
}
import ./matching { matches }
import ./store { Store }
import ./wishes { is_well_formed }
import ./words { Word }

// Searching this many letters again is cheaper than keeping bookmarks.
const short_mailbox = 4

// A letter that's taken comes with the index of its case.
internal type Outcome = taken(Word, Size) | timed_out | nothing_yet | out_of_steps

// If it's late, it only looks at the letters that came in time.
internal inline fn take_match(
  edit mailbox: Mailbox,
  edit chooser: Chooser,
  slot: u32,
  frame: [Word],
  code: Code,
  cases: [Case],
  is_late: Bool,
  edit store: Store,
  edit fuel: Int,
) -> Outcome {
  spec is_sound = can_search(old mailbox, old chooser, slot, frame, code, cases, old store)
  spec before = old mailbox.slots
  spec mail = letters(before)
  spec oldest = oldest_match(mail, cases, frame, old store)

  // It takes the oldest match, by the first case that matches, and leaves the others in order.
  claim if is_sound and result is :taken(letter, index) {
    oldest is some(at)
      and mail[at] == letter
      and letters(mailbox.slots) == mail.without(at)
      and Choice.case(index).is_right(cases, letter, frame, old store)
  }

  claim if result is not :taken(..) { letters(mailbox.slots) == mail }

  // It never gives up while there's a match to be had.
  claim if is_sound and result == :nothing_yet { oldest is none }
  claim if result == :out_of_steps { fuel == 0 }
  claim if is_sound and result == :timed_out {
    is_late and none_before(old mailbox.end_in_time, before, cases, frame, old store)
  }

  // What it remembers for the next call is true.
  claim if is_sound {
    pass_no_match(mailbox.bookmarks, mailbox.slots, mailbox.values)
      and lists_all(mailbox.index, mailbox.slots, mailbox.values)
  }

  claim if result is :taken(..) | :timed_out {
    mailbox.searched_to == 0 and mailbox.end_in_time == 0
  }

  claim if is_sound and result is :nothing_yet | :out_of_steps {
    can_search(mailbox, chooser, slot, frame, code, cases, store)
  }

  end = if is_late { mailbox.end_in_time } else { mailbox.end() }
  (at, found) = search(edit mailbox, edit chooser, slot, frame, code, cases, end, store, edit fuel)
  mailbox.was_passed_over = at != mailbox.first
  if found is none and (at < end or not is_late) {
    mailbox.searched_to = at
    return if at < end { :out_of_steps } else { :nothing_yet }
  }

  mailbox.searched_to = 0
  mailbox.end_in_time = 0
  if mailbox.size > short_mailbox and mailbox.first != at {
    mailbox.set_bookmarks(cases, frame, edit store, at)
  }

  index = found else return :timed_out
  proof links_do_not_matter(mailbox.slots[..at], before[..at])
  proof links_do_not_matter(mailbox.slots[at + 1..], before[at + 1..])
  proof if is_sound {
    the_first_slot_has_the_oldest(before, at, cases, frame, old store)
  }

  :taken(mailbox.remove(at, store), index)
}

// Returns how far it got, and the case that the letter there matches, if it found one.
inline fn search(
  edit mailbox: Mailbox,
  edit chooser: Chooser,
  slot: u32,
  frame: [Word],
  code: Code,
  cases: [Case],
  end: Size,
  store: Store,
  edit fuel: Int,
) -> (Size, Size?) {
  spec is_sound = can_search(old mailbox, old chooser, slot, frame, code, cases, store)
  spec before = old mailbox.slots

  claim same_letters(mailbox.slots, before) and letters(mailbox.slots) == letters(before)
  claim mailbox.values == old mailbox.values and identical(mailbox.bookmarks, old mailbox.bookmarks)
  claim result.0 <= before.size
  claim if result.1 is none and result.0 < end { fuel == 0 }
  claim if result.1 is not none { result.0 < before.size and not before[result.0].is_link() }
  claim if is_sound { mailbox.is_intact(store) }
  claim if is_sound { none_before(result.0, before, cases, frame, store) }
  claim if is_sound {
    can_go_on_from(result.0, mailbox.slots, chooser, slot, frame, cases, store)
  }

  claim if is_sound and result.1 is some(index) {
    Choice.case(index).is_right(cases, before[result.0], frame, store)
  }

  from = if chooser.is_paused(slot) {
    mailbox.searched_to
  } else {
    first_candidate(mailbox, mailbox.searched_to, frame, code, cases, store)
  }

  var at = mailbox.seek(from), indexer = Indexer.new(), pace = Pace.new()
  while at < end {
    invariant same_letters(mailbox.slots, before) and letters(mailbox.slots) == letters(before)
    invariant at == before.size or (at < before.size and not before[at].is_link())
    invariant if is_sound { mailbox.is_intact(store) }
    invariant if is_sound { none_before(at, before, cases, frame, store) }
    invariant if is_sound and chooser.is_paused(slot) {
      at < before.size and chooser.can_resume(slot, cases, before[at], frame, store)
    }

    match chooser.choose(slot, frame, cases, mailbox.slots[at], store, edit fuel) {
      :case(index) => return (at, index)
      :no_match => {
        is_indexed = indexer.note_turned_down(edit mailbox, at, frame, code, cases, store)
        next = pace.move_on(mailbox, at, is_indexed, frame, code, cases, store)
        at = mailbox.seek(next)
      }
      :out_of_steps => break
    }

    if fuel == 0 { break }
    if at < end { fuel -= 1 }
  }

  (at, none)
}

// The claims above are written in terms of these, which are never compiled.

// What a search takes for granted.
internal spec fn can_search(
  mailbox: Mailbox,
  chooser: Chooser,
  slot: u32,
  frame: [Word],
  code: Code,
  cases: [Case],
  store: Store,
) -> Bool {
  mailbox.is_intact(store)
    and store.is_sound_frame(frame)
    and have_own_numbers(cases)
    and can_go_on_from(mailbox.searched_to, mailbox.slots, chooser, slot, frame, cases, store)
    and every case in cases {
      is_well_formed(case, code) and mailbox.bookmarks.is_intact(case, store)
    }
}

spec fn can_go_on_from(
  at: Int,
  slots: [Word],
  chooser: Chooser,
  slot: u32,
  frame: [Word],
  cases: [Case],
  store: Store,
) -> Bool {
  if not none_before(at, slots, cases, frame, store) { return false }
  if not chooser.is_paused(slot) { return true }
  slots.get(at) is some(letter)
    and not letter.is_link()
    and chooser.can_resume(slot, cases, letter, frame, store)
}

internal spec fn oldest_match(mail: [Word], cases: [Case], frame: [Word], store: Store) -> Int? {
  mail.find_where(letter => any case in cases { matches(case, letter, frame, store) })
}

proof fn the_first_slot_has_the_oldest(
  slots: [Word],
  at: Int,
  cases: [Case],
  frame: [Word],
  store: Store,
) {
  spec older = letters(slots[..at])

  require 0 <= at < slots.size, none_before(at, slots, cases, frame, store)
  require any case in cases { matches(case, slots[at], frame, store) }

  claim oldest_match(letters(slots), cases, frame, store) == older.size
  claim letters(slots).get(older.size) == slots[at]
  claim letters(slots).without(older.size) == older + letters(slots[at + 1..])

  prove slots == slots[..at] + [slots[at]] + slots[at + 1..]
  prove every letter in older {
    every case in cases { not matches(case, letter, frame, store) }
  }
}
