// Searches a mailbox for the oldest letter that matches any of a receive's cases.

import ./bytecode { Case, Code, Operand }
import ./choosing { Choice, Chooser }
import ./mailbox {
  Mailbox, have_own_numbers, letters, links_do_not_matter, lists_all, no_match_before,
  pass_no_match, same_letters,
}
import ./matching { fits, matches }
import ./outlines { Outline, example_of, matches_have_one_digest }
import ./store { Store }
import ./values { Pid, Value, the_newest_ref_is_held }
import ./wishes {
  a_match_holds_each_pin, a_match_holds_each_pinned_ref, is_well_formed, newest_ref_in,
}
import ./words { Word }

// Searching this many letters again is cheaper than keeping bookmarks.
const short_mailbox = 4

// Searching up to this many slots for each reply is cheaper than keeping an index.
const unindexed_slots = 32

// A letter that's taken comes with the index of its case.
internal type Outcome = taken(Word, Size) | timed_out | nothing_yet | out_of_steps

// A jump takes as long as a dozen looks. So while jumps get almost nowhere, a search
// walks further and further between them.
type Pace { next_jump: Int = 0, walk: Int = 0 }

const short_jump = 4
const longest_walk = 63

inline fn Pace.note_jump(edit self, from: Size, to: Size) {
  @walk = if to - from > short_jump { 0 } else { min(2 * @walk + 1, longest_walk) }
  @next_jump = to + @walk
}

// If it's late, it only looks at the letters that came in time.
internal inline fn take_match(
  edit mailbox: Mailbox,
  edit chooser: Chooser,
  slot: u32,
  frame: [Word],
  code: Code,
  cases: [Case],
  is_late: Bool,
  edit store: Store,
  edit fuel: Int,
) -> Outcome {
  spec is_sound = can_search(old mailbox, old chooser, slot, frame, code, cases, old store)
  spec before = old mailbox.slots
  spec mail = letters(before)
  spec oldest = oldest_match(mail, cases, frame, old store)

  // It takes the oldest match, by the first case that matches, and leaves the others in order.
  claim if is_sound and result is :taken(letter, index) {
    oldest is some(at)
      and mail[at] == letter
      and letters(mailbox.slots) == mail.without(at)
      and Choice.case(index).is_right(cases, letter, frame, old store)
  }

  claim if result is not :taken(..) { letters(mailbox.slots) == mail }

  // It never gives up while there's a match to be had.
  claim if is_sound and result == :nothing_yet { oldest is none }
  claim if result == :out_of_steps { fuel == 0 }
  claim if is_sound and result == :timed_out {
    is_late and none_before(old mailbox.end_in_time, before, cases, frame, old store)
  }

  // What it remembers for the next call is true.
  claim if is_sound {
    pass_no_match(mailbox.bookmarks, mailbox.slots, mailbox.values)
      and lists_all(mailbox.index, mailbox.slots, mailbox.values)
  }

  claim if result is :taken(..) | :timed_out {
    mailbox.searched_to == 0 and mailbox.end_in_time == 0
  }

  claim if is_sound and result is :nothing_yet | :out_of_steps {
    can_search(mailbox, chooser, slot, frame, code, cases, store)
  }

  end = if is_late { mailbox.end_in_time } else { mailbox.end() }
  (at, found) = search(edit mailbox, edit chooser, slot, frame, code, cases, end, store, edit fuel)
  mailbox.was_passed_over = at != mailbox.first
  if found is none and (at < end or not is_late) {
    mailbox.searched_to = at
    return if at < end { :out_of_steps } else { :nothing_yet }
  }

  mailbox.searched_to = 0
  mailbox.end_in_time = 0
  if mailbox.size > short_mailbox and mailbox.first != at {
    mailbox.set_bookmarks(cases, frame, edit store, at)
  }

  index = found else return :timed_out
  proof links_do_not_matter(mailbox.slots[..at], before[..at])
  proof links_do_not_matter(mailbox.slots[at + 1..], before[at + 1..])
  proof if is_sound {
    the_first_slot_has_the_oldest(before, at, cases, frame, old store)
  }

  :taken(mailbox.remove(at, store), index)
}

// Returns how far it got, and the case that the letter there matches, if it found one.
inline fn search(
  edit mailbox: Mailbox,
  edit chooser: Chooser,
  slot: u32,
  frame: [Word],
  code: Code,
  cases: [Case],
  end: Size,
  store: Store,
  edit fuel: Int,
) -> (Size, Size?) {
  spec is_sound = can_search(old mailbox, old chooser, slot, frame, code, cases, store)
  spec before = old mailbox.slots

  claim same_letters(mailbox.slots, before) and letters(mailbox.slots) == letters(before)
  claim mailbox.values == old mailbox.values and identical(mailbox.bookmarks, old mailbox.bookmarks)
  claim result.0 <= before.size
  claim if result.1 is none and result.0 < end { fuel == 0 }
  claim if result.1 is not none { result.0 < before.size and not before[result.0].is_link() }
  claim if is_sound { mailbox.is_intact(store) }
  claim if is_sound { none_before(result.0, before, cases, frame, store) }
  claim if is_sound {
    can_go_on_from(result.0, mailbox.slots, chooser, slot, frame, cases, store)
  }

  claim if is_sound and result.1 is some(index) {
    Choice.case(index).is_right(cases, before[result.0], frame, store)
  }

  from = if chooser.is_paused(slot) {
    mailbox.searched_to
  } else {
    first_candidate(mailbox, mailbox.searched_to, frame, code, cases, store)
  }

  // Most searches take the first letter that they look at, and never have to work this out.
  var uses_index: Bool? = none
  var at = mailbox.seek(from), pace = Pace {}, has_passed_notice = false
  while at < end {
    invariant same_letters(mailbox.slots, before) and letters(mailbox.slots) == letters(before)
    invariant at == before.size or (at < before.size and not before[at].is_link())
    invariant if is_sound { mailbox.is_intact(store) }
    invariant if is_sound { none_before(at, before, cases, frame, store) }
    invariant if is_sound and chooser.is_paused(slot) {
      at < before.size and chooser.can_resume(slot, cases, before[at], frame, store)
    }

    match chooser.choose(slot, frame, cases, mailbox.slots[at], store, edit fuel) {
      :case(index) => return (at, index)
      :no_match => {
        if uses_index is none {
          uses_index = mailbox.end() > unindexed_slots
            and cases.any(case => newest_pinned_ref(case, frame, code, store) > 0)
        }

        is_indexed = uses_index == true and at < mailbox.index.end
        if is_indexed {
          if mailbox.count_false_lead() {
            index_by_outlines(edit mailbox, frame, code, cases, store)
          }
        } else if uses_index == true {
          mailbox.count_miss(store)
        }

        // It may have come back just for a notice, and not need the mail that follows.
        if mailbox.slots[at].is_notice() { has_passed_notice = true }
        var next = at + 1
        if (is_indexed or has_passed_notice) and at >= pace.next_jump {
          next = jump(mailbox, next, frame, code, cases, store)
          pace.note_jump(at, next)
        }

        at = mailbox.seek(next)
      }
      :out_of_steps => break
    }

    if fuel == 0 { break }
    if at < end { fuel -= 1 }
  }

  (at, none)
}

fn index_by_outlines(
  edit mailbox: Mailbox,
  frame: [Word],
  code: Code,
  cases: [Case],
  store: Store,
) {
  for case in cases {
    if newest_pinned_ref(case, frame, code, store) > 0 {
      mailbox.index_by(Outline.of(case.pattern))
    }
  }
}

// It's `first_candidate`, kept out of the search's loop.
fn jump(
  mailbox: Mailbox,
  from: Size,
  frame: [Word],
  code: Code,
  cases: [Case],
  store: Store,
) -> Size {
  first_candidate(mailbox, from, frame, code, cases, store)
}

// Given that no letter before `from` matches, returns another such position that's no earlier,
// without looking at any letter.
inline fn first_candidate(
  mailbox: Mailbox,
  from: Size,
  frame: [Word],
  code: Code,
  cases: [Case],
  store: Store,
) -> Size {
  spec is_sound = mailbox.is_intact(store)
    and store.is_sound_frame(frame)
    and none_before(from, mailbox.slots, cases, frame, store)
    and every case in cases {
      is_well_formed(case, code) and mailbox.bookmarks.is_intact(case, store)
    }

  claim if is_sound { none_before(result, mailbox.slots, cases, frame, store) }

  least = max(from, mailbox.first)
  var first = mailbox.end()
  for done, case in cases {
    invariant if is_sound {
      every index in 0..done {
        no_match_before(first, mailbox.slots, cases[index], frame, store)
      }
    }

    if first <= least { break }
    first = min(first, earliest_match(mailbox, least, frame, code, case, store) else first)
  }

  max(first, least)
}

// Returns none if no letter can match.
inline fn earliest_match(
  mailbox: Mailbox,
  from: Size,
  frame: [Word],
  code: Code,
  case: Case,
  store: Store,
) -> Size? {
  spec is_sound = mailbox.is_intact(store)
    and store.is_sound_frame(frame)
    and is_well_formed(case, code)
    and mailbox.bookmarks.is_intact(case, store)
    and no_match_before(from, mailbox.slots, case, frame, store)

  claim if is_sound {
    no_match_before(result else mailbox.end(), mailbox.slots, case, frame, store)
  }

  by_kind = if case.kind == :notice { try mailbox.notices.earliest() } else { 0 }
  if case.kind == :notice and case.pattern is :tuple([:same(_) | :value(_), _]) {
    position = try mailbox.notices.get(try pid_of(case.pinned[0], frame, code, store))
    return if position < max(from, mailbox.bookmark(case, frame, store)) { none } else { position }
  }

  by_ref = try mailbox.earliest_with_ref(newest_pinned_ref(case, frame, code, store))
  start = max(max(from, by_kind), max(by_ref, mailbox.bookmark(case, frame, store)))
  if start < mailbox.index.end { by_index(mailbox, start, frame, code, case, store) } else { start }
}

// A match holds every ref that the case pins, so the rarest of them sets the pace.
fn by_index(
  mailbox: Mailbox,
  from: Size,
  frame: [Word],
  code: Code,
  case: Case,
  store: Store,
) -> Size {
  spec is_sound = mailbox.is_intact(store)
    and store.is_sound_frame(frame)
    and is_well_formed(case, code)
    and no_match_before(from, mailbox.slots, case, frame, store)

  claim if is_sound { no_match_before(result, mailbox.slots, case, frame, store) }

  var at = if case.kind == :notice { mailbox.index.next_notice(from) } else { from }
  for operand in case.pinned {
    invariant if is_sound { no_match_before(at, mailbox.slots, case, frame, store) }

    key = match operand {
      :register(register) | :spent(register) => store.value_of(frame[register.index])
      :constant(index) => code.constants[index]
    }

    proof the_newest_ref_is_held(key)
    for serial in key.refs() else [key.newest_ref()] {
      invariant if is_sound { no_match_before(at, mailbox.slots, case, frame, store) }

      prove every position, letter in mailbox.slots {
        if is_sound and matches(case, letter, frame, store) {
          mailbox.values[position].holds_serial(serial)
        }
      } by {
        a_match_holds_each_pinned_ref(
          case.pattern,
          operand,
          serial,
          mailbox.values[position],
          frame,
          code,
          store,
        )
      }

      at = mailbox.index.next_with_ref(serial, at)
    }
  }

  if mailbox.index.outlines().is_empty() { at } else { by_outline(mailbox, at, frame, case, store) }
}

// All that match a pattern have the same digest by its outline.
fn by_outline(mailbox: Mailbox, from: Size, frame: [Word], case: Case, store: Store) -> Size {
  spec is_sound = mailbox.is_intact(store)
    and store.is_sound_frame(frame)
    and no_match_before(from, mailbox.slots, case, frame, store)

  claim if is_sound { no_match_before(result, mailbox.slots, case, frame, store) }

  outline = Outline.of(case.pattern)
  if not mailbox.index.outlines().has(outline) { return from }
  example = example_of(case.pattern, frame, store)
  digest = outline.digest(example) else panic("the example has the pattern's shape")
  prove every position, letter in mailbox.slots {
    if is_sound and matches(case, letter, frame, store) {
      outline.digest(mailbox.values[position]) == digest
    }
  } by {
    matches_have_one_digest(outline, case.pattern, example, mailbox.values[position], frame, store)
  }

  mailbox.index.next_with_digest(digest, from)
}

// Returns 0 if the case needs no ref.
inline fn newest_pinned_ref(case: Case, frame: [Word], code: Code, store: Store) -> Int {
  spec is_sound = store.is_sound_frame(frame) and is_well_formed(case, code)

  claim every value: Value {
    if is_sound and fits(case.pattern, value, frame, store) { result <= max(0, value.newest_ref()) }
  }

  var newest_ref = 0
  for operand in case.pinned {
    prove every value: Value {
      if is_sound and fits(case.pattern, value, frame, store) {
        newest_ref_in(operand, frame, code, store) <= value.newest_ref()
      }
    } by {
      a_match_holds_each_pin(case.pattern, operand, value, frame, code, store)
    }

    newest_ref = max(newest_ref, match operand {
      :register(register) | :spent(register) => store.newest_ref(frame[register.index])
      :constant(index) => code.constants[index].newest_ref()
    })
  }

  newest_ref
}

internal inline fn pid_of(operand: Operand, frame: [Word], code: Code, store: Store) -> Pid? {
  match operand {
    :register(register) | :spent(register) => store.pid_of(frame[register.index])
    :constant(index) => if code.constants[index] is :pid(pid) { pid } else { none }
  }
}

// The claims above are written in terms of these, which are never compiled.

// What a search takes for granted.
internal spec fn can_search(
  mailbox: Mailbox,
  chooser: Chooser,
  slot: u32,
  frame: [Word],
  code: Code,
  cases: [Case],
  store: Store,
) -> Bool {
  mailbox.is_intact(store)
    and store.is_sound_frame(frame)
    and have_own_numbers(cases)
    and can_go_on_from(mailbox.searched_to, mailbox.slots, chooser, slot, frame, cases, store)
    and every case in cases {
      is_well_formed(case, code) and mailbox.bookmarks.is_intact(case, store)
    }
}

spec fn can_go_on_from(
  at: Int,
  slots: [Word],
  chooser: Chooser,
  slot: u32,
  frame: [Word],
  cases: [Case],
  store: Store,
) -> Bool {
  if not none_before(at, slots, cases, frame, store) { return false }
  if not chooser.is_paused(slot) { return true }
  slots.get(at) is some(letter)
    and not letter.is_link()
    and chooser.can_resume(slot, cases, letter, frame, store)
}

internal spec fn none_before(
  end: Int,
  slots: [Word],
  cases: [Case],
  frame: [Word],
  store: Store,
) -> Bool {
  every case in cases { no_match_before(end, slots, case, frame, store) }
}

internal spec fn oldest_match(mail: [Word], cases: [Case], frame: [Word], store: Store) -> Int? {
  mail.find_where(letter => any case in cases { matches(case, letter, frame, store) })
}

proof fn the_first_slot_has_the_oldest(
  slots: [Word],
  at: Int,
  cases: [Case],
  frame: [Word],
  store: Store,
) {
  spec older = letters(slots[..at])

  require 0 <= at < slots.size, none_before(at, slots, cases, frame, store)
  require any case in cases { matches(case, slots[at], frame, store) }

  claim oldest_match(letters(slots), cases, frame, store) == older.size
  claim letters(slots).get(older.size) == slots[at]
  claim letters(slots).without(older.size) == older + letters(slots[at + 1..])

  prove slots == slots[..at] + [slots[at]] + slots[at + 1..]
  prove every letter in older {
    every case in cases { not matches(case, letter, frame, store) }
  }
}
