// Matches values against patterns.

part of frame

// Which case a letter matched, by its index.
internal type Choice = case(Size) | no_match | out_of_steps

// Finds the first case that a letter matches. It sets no register. After `:out_of_steps`, it has to
// be called again with the same arguments.
internal inline fn Frame.choose(
  edit self,
  cases: [Case],
  letter: Letter,
  edit fuel: Int,
) -> Choice {
  for index in (@paused?.case else 0)..cases.size {
    case = cases[index]
    if case.kind != letter.kind { continue }
    match glance_at_pattern(case.pattern, letter.value, @registers) {
      :same => return :case(index)
      :different => {}
      :unsure => {
        if @paused is none { @start_comparing(case.pattern, letter.value, index) }
        is_match = @resume(edit fuel) else return :out_of_steps
        if is_match { return :case(index) }
      }
    }
  }

  :no_match
}

// Stores the parts of a value in the registers of the case that it matched, and jumps to that case.
internal fn Frame.enter(edit self, case: Case, value: Value) {
  @bind(case.pattern, value)
  @next = case.target
}

fn Frame.bind(edit self, pattern: Pattern, value: Value) {
  if pattern is :bind(register) { @store(register, value) }
  if pattern is :tuple(parts) {
    for index, part in parts {
      if part is :bind(_) | :tuple(_) { @bind(part, value.items()[index]) }
    }
  }
}

// Its work is bounded by the pattern's size, however large the value is.
inline fn glance_at_pattern(pattern: Pattern, value: Value, registers: [Value]) -> Verdict {
  match pattern {
    :any | :bind(_) => :same
    :same(register) => glance(registers[register.index], value)
    :int(number) => verdict(value is :int(found) and found == number)
    :text(text) => verdict(value is :text(found) and found.value == text)
    :value(expected) => glance(expected, value)
    :tuple(parts) => glance_at_parts(parts, value, registers)
  }
}

fn glance_at_parts(parts: [Pattern], value: Value, registers: [Value]) -> Verdict {
  items = value.items()
  if value is not :tuple(_) or items.size != parts.size { return :different }
  var overall = Verdict.same
  for index, part in parts {
    match glance_at_pattern(part, items[index], registers) {
      :same => {}
      :different => return :different
      :unsure => overall = :unsure
    }
  }

  overall
}

fn Frame.start_comparing(edit self, pattern: Pattern, value: Value, case: Size) {
  var comparison = Comparison.new()
  add_unsure_parts(edit comparison, pattern, value, @registers)
  @paused = Box.of(Paused { comparison, case })
}

// The value has the pattern's shape.
fn add_unsure_parts(edit to: Comparison, pattern: Pattern, value: Value, registers: [Value]) {
  match pattern {
    :any | :bind(_) | :int(_) | :text(_) => {}
    :same(register) => to.add_if_unsure(registers[register.index], value)
    :value(expected) => to.add_if_unsure(expected, value)
    :tuple(parts) => for index, part in parts {
      add_unsure_parts(edit to, part, value.items()[index], registers)
    }
  }
}
