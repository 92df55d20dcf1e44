// Says which letters a search can pass over without looking at them, going by what its mailbox
// knows of refs, notices, bookmarks and the index.

import ./bytecode { Case, Code, Operand }
import ./mailbox { Mailbox, no_match_before }
import ./matching { fits, matches }
import ./outlines { Outline, example_of, matches_have_one_digest }
import ./store { Store }
import ./values { Pid, Value, the_newest_ref_is_held }
import ./wishes {
  a_match_holds_each_pin, a_match_holds_each_pinned_ref, is_well_formed, newest_ref_in,
}
import ./words { Word }

// Decides when one search walks to the next letter, and when it jumps to the next candidate.
//
// A jump takes as long as a dozen looks. So while jumps get almost nowhere, a search walks further
// and further between them.
internal type Pace { next_jump: Int = 0, walk: Int = 0, has_passed_notice: Bool = false }

const short_jump = 4
const longest_walk = 63

internal inline fn Pace.new() -> Pace { Pace {} }

// Returns where a search goes on from, once it has turned down the letter at this position.
internal inline fn Pace.move_on(
  edit self,
  mailbox: Mailbox,
  at: Size,
  is_indexed: Bool,
  frame: [Word],
  code: Code,
  cases: [Case],
  store: Store,
) -> Size {
  // The search began with a jump, so another only helps in the index, or after a notice. It may
  // have come back just for that notice, and not need the mail that follows.
  if mailbox.slots[at].is_notice() { @has_passed_notice = true }
  if not (is_indexed or @has_passed_notice) or at < @next_jump { return at + 1 }

  next = jump(mailbox, at + 1, frame, code, cases, store)
  @walk = if next - at > short_jump { 0 } else { min(2 * @walk + 1, longest_walk) }
  @next_jump = next + @walk
  next
}

// It's `first_candidate`, kept out of the search's loop.
fn jump(
  mailbox: Mailbox,
  from: Size,
  frame: [Word],
  code: Code,
  cases: [Case],
  store: Store,
) -> Size {
  first_candidate(mailbox, from, frame, code, cases, store)
}

// Given that no letter before `from` matches, returns another such position that's no earlier,
// without looking at any letter.
internal inline fn first_candidate(
  mailbox: Mailbox,
  from: Size,
  frame: [Word],
  code: Code,
  cases: [Case],
  store: Store,
) -> Size {
  spec is_sound = mailbox.is_intact(store)
    and store.is_sound_frame(frame)
    and none_before(from, mailbox.slots, cases, frame, store)
    and every case in cases {
      is_well_formed(case, code) and mailbox.bookmarks.is_intact(case, store)
    }

  claim if is_sound { none_before(result, mailbox.slots, cases, frame, store) }

  least = max(from, mailbox.first)
  var first = mailbox.end()
  for done, case in cases {
    invariant if is_sound {
      every index in 0..done {
        no_match_before(first, mailbox.slots, cases[index], frame, store)
      }
    }

    if first <= least { break }
    first = min(first, earliest_match(mailbox, least, frame, code, case, store) else first)
  }

  max(first, least)
}

// Returns none if no letter can match.
inline fn earliest_match(
  mailbox: Mailbox,
  from: Size,
  frame: [Word],
  code: Code,
  case: Case,
  store: Store,
) -> Size? {
  spec is_sound = mailbox.is_intact(store)
    and store.is_sound_frame(frame)
    and is_well_formed(case, code)
    and mailbox.bookmarks.is_intact(case, store)
    and no_match_before(from, mailbox.slots, case, frame, store)

  claim if is_sound {
    no_match_before(result else mailbox.end(), mailbox.slots, case, frame, store)
  }

  by_kind = if case.kind == :notice { try mailbox.notices.earliest() } else { 0 }
  if case.awaited_pid() is some(operand) {
    position = try mailbox.notices.get(try pid_of(operand, frame, code, store))
    return if position < max(from, mailbox.bookmark(case, frame, store)) { none } else { position }
  }

  by_ref = try mailbox.earliest_with_ref(newest_pinned_ref(case, frame, code, store))
  start = max(max(from, by_kind), max(by_ref, mailbox.bookmark(case, frame, store)))
  if start < mailbox.index.end { by_index(mailbox, start, frame, code, case, store) } else { start }
}

// A match holds every ref that the case pins, so the rarest of them sets the pace.
fn by_index(
  mailbox: Mailbox,
  from: Size,
  frame: [Word],
  code: Code,
  case: Case,
  store: Store,
) -> Size {
  spec is_sound = mailbox.is_intact(store)
    and store.is_sound_frame(frame)
    and is_well_formed(case, code)
    and no_match_before(from, mailbox.slots, case, frame, store)

  claim if is_sound { no_match_before(result, mailbox.slots, case, frame, store) }

  var at = if case.kind == :notice { mailbox.index.next_notice(from) } else { from }
  for operand in case.pinned {
    invariant if is_sound { no_match_before(at, mailbox.slots, case, frame, store) }

    key = match operand {
      :register(register) | :spent(register) => store.value_of(frame[register.index])
      :constant(index) => code.constants[index]
    }

    proof the_newest_ref_is_held(key)
    for serial in key.refs() else [key.newest_ref()] {
      invariant if is_sound { no_match_before(at, mailbox.slots, case, frame, store) }

      prove every position, letter in mailbox.slots {
        if is_sound and matches(case, letter, frame, store) {
          mailbox.values[position].holds_serial(serial)
        }
      } by {
        a_match_holds_each_pinned_ref(
          case.pattern,
          operand,
          serial,
          mailbox.values[position],
          frame,
          code,
          store,
        )
      }

      at = mailbox.index.next_with_ref(serial, at)
    }
  }

  if mailbox.index.outlines().is_empty() { at } else { by_outline(mailbox, at, frame, case, store) }
}

// All that match a pattern have the same digest by its outline.
fn by_outline(mailbox: Mailbox, from: Size, frame: [Word], case: Case, store: Store) -> Size {
  spec is_sound = mailbox.is_intact(store)
    and store.is_sound_frame(frame)
    and no_match_before(from, mailbox.slots, case, frame, store)

  claim if is_sound { no_match_before(result, mailbox.slots, case, frame, store) }

  outline = Outline.of(case.pattern)
  if not mailbox.index.outlines().has(outline) { return from }
  example = example_of(case.pattern, frame, store)
  digest = outline.digest(example) else panic("the example has the pattern's shape")
  prove every position, letter in mailbox.slots {
    if is_sound and matches(case, letter, frame, store) {
      outline.digest(mailbox.values[position]) == digest
    }
  } by {
    matches_have_one_digest(outline, case.pattern, example, mailbox.values[position], frame, store)
  }

  mailbox.index.next_with_digest(digest, from)
}

internal inline fn needs_a_ref(case: Case, frame: [Word], code: Code, store: Store) -> Bool {
  newest_pinned_ref(case, frame, code, store) > 0
}

// Returns 0 if the case needs no ref.
inline fn newest_pinned_ref(case: Case, frame: [Word], code: Code, store: Store) -> Int {
  spec is_sound = store.is_sound_frame(frame) and is_well_formed(case, code)

  claim every value: Value {
    if is_sound and fits(case.pattern, value, frame, store) { result <= max(0, value.newest_ref()) }
  }

  var newest_ref = 0
  for operand in case.pinned {
    prove every value: Value {
      if is_sound and fits(case.pattern, value, frame, store) {
        newest_ref_in(operand, frame, code, store) <= value.newest_ref()
      }
    } by {
      a_match_holds_each_pin(case.pattern, operand, value, frame, code, store)
    }

    newest_ref = max(newest_ref, match operand {
      :register(register) | :spent(register) => store.newest_ref(frame[register.index])
      :constant(index) => code.constants[index].newest_ref()
    })
  }

  newest_ref
}

internal inline fn pid_of(operand: Operand, frame: [Word], code: Code, store: Store) -> Pid? {
  match operand {
    :register(register) | :spent(register) => store.pid_of(frame[register.index])
    :constant(index) => if code.constants[index] is :pid(pid) { pid } else { none }
  }
}

// The claims above are written in terms of this, which is never compiled.

internal spec fn none_before(
  end: Int,
  slots: [Word],
  cases: [Case],
  frame: [Word],
  store: Store,
) -> Bool {
  every case in cases { no_match_before(end, slots, case, frame, store) }
}
