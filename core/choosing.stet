// Decides which case a letter matches, and whether two values are equal. Either can take many
// steps, and then it's paused from one turn to the next.

import ./bytecode { Case }
import ./comparison { Comparison }
import ./matching { compare_words, glance_at_word, matches, unsure_parts }
import ./probes { can_probe, probe }
import ./store { Store }
import ./words { Word }

// Which case a letter matched, by its index.
internal type Choice = case(Size) | no_match | out_of_steps

// If the comparison is for a pattern, the cases before `case` have already failed to match.
type Paused { comparison: Comparison, case: Size }

// It has the comparisons that are waiting for another turn, by their processes' slots.
internal type Chooser { paused: Map<u32, Paused> }

internal fn Chooser.new() -> Chooser { Chooser { paused: Map() } }

internal fn Chooser.is_idle(self) -> Bool { @paused.is_empty() }

internal inline fn Chooser.is_paused(self, slot: u32) -> Bool {
  claim result == @paused.has(slot)

  not @is_idle() and @paused.has(slot)
}

internal fn Chooser.forget(edit self, slot: u32) {
  if not @is_idle() { @paused.swap_remove(slot) }
}

// Finds the first case that a letter matches. It sets no register. After `:out_of_steps`, it has to
// be called again with the same arguments.
internal inline fn Chooser.choose(
  edit self,
  slot: u32,
  frame: [Word],
  cases: [Case],
  letter: Word,
  store: Store,
  edit fuel: Int,
) -> Choice {
  spec is_sound = can_match(cases, letter, frame, store)
    and (old self).can_resume(slot, cases, letter, frame, store)

  claim if is_sound { result.is_right(cases, letter, frame, store) }
  claim if is_sound { @can_resume(slot, cases, letter, frame, store) }
  claim if is_sound { @is_paused(slot) == (result == :out_of_steps) }
  claim if result == :out_of_steps { fuel == 0 }

  choose_at_a_glance(cases, letter, frame, store)
    else @choose_in_steps(slot, frame, cases, letter, store, edit fuel)
}

// Returns none if the probes can't tell.
internal inline fn choose_at_a_glance(
  cases: [Case],
  letter: Word,
  frame: [Word],
  store: Store,
) -> Choice? {
  claim result != some(:out_of_steps)
  claim if can_match(cases, letter, frame, store) and result is some(choice) {
    choice.is_right(cases, letter, frame, store)
  }

  if not can_probe(letter) { return none }
  for index, case in cases {
    match probe(case, letter, frame, store) {
      :same => return :case(index)
      :different => {}
      :unsure => return none
    }
  }

  :no_match
}

fn Chooser.choose_in_steps(
  edit self,
  slot: u32,
  frame: [Word],
  cases: [Case],
  letter: Word,
  store: Store,
  edit fuel: Int,
) -> Choice {
  spec is_sound = can_match(cases, letter, frame, store)
    and (old self).can_resume(slot, cases, letter, frame, store)
    and choose_at_a_glance(cases, letter, frame, store) is none

  claim if is_sound { result.is_right(cases, letter, frame, store) }
  claim if is_sound { @can_resume(slot, cases, letter, frame, store) }
  claim if is_sound { @is_paused(slot) == (result == :out_of_steps) }
  claim if result == :out_of_steps { fuel == 0 }

  for index, case in cases {
    invariant if is_sound { none_matches(cases, index, letter, frame, store) }
    invariant if @paused.get(slot) is some(paused) {
      identical(self, old self) and (not is_sound or index <= paused.case)
    }

    if (case.kind == :notice) != letter.is_notice() { continue }
    match glance_at_word(case.pattern, letter, frame, store) {
      :same => return :case(index)
      :different => {}
      :unsure => {
        if @paused.get(slot) is some(paused) and index < paused.case { continue }
        comparison = @unpause(slot) else unsure_parts(case.pattern, letter, frame, store)
        is_match = @compare(slot, comparison, index, edit fuel) else return :out_of_steps
        if is_match { return :case(index) }
      }
    }
  }

  :no_match
}

// Returns none if the fuel ran out first.
internal fn Chooser.is_equal(
  edit self,
  slot: u32,
  left: Word,
  right: Word,
  store: Store,
  edit fuel: Int,
) -> Bool? {
  at_a_glance = compare_words(left, right, store)
  if at_a_glance != :unsure { return at_a_glance == :same }
  comparison = @unpause(slot) else {
    var fresh = Comparison.new()
    fresh.add_if_unsure(store.value_of(left), store.value_of(right))
    fresh
  }

  @compare(slot, comparison, 0, edit fuel)
}

fn Chooser.unpause(edit self, slot: u32) -> Comparison? {
  (try @paused.swap_remove(slot)).comparison
}

fn Chooser.compare(
  edit self,
  slot: u32,
  take comparison: Comparison,
  case: Size,
  edit fuel: Int,
) -> Bool? {
  answer = comparison.advance(edit fuel)
  if answer is none { @paused[slot] = Paused { comparison, case } }
  answer
}

// The claims above are written in terms of these, which are never compiled.

internal spec fn Choice.is_right(
  self,
  cases: [Case],
  letter: Word,
  frame: [Word],
  store: Store,
) -> Bool {
  match self {
    :case(index) => index < cases.size
      and matches(cases[index], letter, frame, store)
      and none_matches(cases, index, letter, frame, store)
    :no_match => none_matches(cases, cases.size, letter, frame, store)
    :out_of_steps => true
  }
}

spec fn none_matches(cases: [Case], end: Int, letter: Word, frame: [Word], store: Store) -> Bool {
  every at, case in cases { at >= end or not matches(case, letter, frame, store) }
}

internal spec fn can_match(cases: [Case], letter: Word, frame: [Word], store: Store) -> Bool {
  store.is_sound(letter)
    and store.is_sound_frame(frame)
    and every case in cases { case.probe.describes(case.kind, case.pattern) }
}

// If the process has a paused comparison, it's the one that this letter needs next.
internal spec fn Chooser.can_resume(
  self,
  slot: u32,
  cases: [Case],
  letter: Word,
  frame: [Word],
  store: Store,
) -> Bool {
  paused = @paused.get(slot) else return true
  case = cases.get(paused.case) else return false
  choose_at_a_glance(cases, letter, frame, store) is none
    and none_matches(cases, paused.case, letter, frame, store)
    and (case.kind == :notice) == letter.is_notice()
    and glance_at_word(case.pattern, letter, frame, store) == :unsure
    and paused.comparison.is_equal() == matches(case, letter, frame, store)
}
