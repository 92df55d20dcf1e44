// Decides which case a letter matches, and whether two values are equal. Either can take many
// steps, and then it's paused from one turn to the next.

part of scheduler

// Which case a letter matched, by its index.
type Choice = case(Size) | no_match | out_of_steps

// If the comparison is for a pattern, the cases before `case` have already failed to match.
type Paused { comparison: Comparison, case: Size }

// Finds the first case that a letter matches. It sets no register. After `:out_of_steps`, it has to
// be called again with the same arguments.
fn Scheduler.choose(
  edit self,
  slot: u32,
  frame: [Word],
  cases: [Case],
  letter: Word,
  edit fuel: Int,
) -> Choice {
  for index, case in cases {
    if (case.kind == :notice) != letter.is_notice() { continue }
    match glance_at_word(case.pattern, letter, frame, @store) {
      :same => return :case(index)
      :different => {}
      :unsure => {
        if @paused.get(slot) is some(paused) and index < paused.case { continue }
        comparison = @unpause(slot) else unsure_parts(case.pattern, letter, frame, edit @store)
        is_match = @compare(slot, comparison, index, edit fuel) else return :out_of_steps
        if is_match { return :case(index) }
      }
    }
  }

  :no_match
}

// Uses up a letter that matched a case, and returns where to go on from.
fn Scheduler.enter(edit self, edit frame: [Word], case: Case, letter: Word) -> Address {
  bind_word(case.pattern, letter, edit frame, edit @store)
  case.target
}

// Returns none if the fuel ran out first.
fn Scheduler.is_equal(edit self, slot: u32, left: Word, right: Word, edit fuel: Int) -> Bool? {
  at_a_glance = compare_words(left, right, @store)
  if at_a_glance != :unsure { return at_a_glance == :same }
  comparison = @unpause(slot) else {
    var fresh = Comparison.new()
    fresh.add_if_unsure(@store.value_of(left), @store.value_of(right))
    fresh
  }

  @compare(slot, comparison, 0, edit fuel)
}

fn Scheduler.unpause(edit self, slot: u32) -> Comparison? {
  (try @paused.swap_remove(slot)).comparison
}

fn Scheduler.compare(
  edit self,
  slot: u32,
  take comparison: Comparison,
  case: Size,
  edit fuel: Int,
) -> Bool? {
  answer = comparison.advance(edit fuel)
  if answer is none { @paused[slot] = Paused { comparison, case } }
  answer
}
