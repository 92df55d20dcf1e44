import actors { Builder, Expr, Pid, Program, Relation, Runtime, Value, WrongArgumentCount }
import ./helpers { built, drain, output, to }

// Sends (name, 0), (name, 1) and so on, for ever. Each takes four steps.
fn counter(inbox: Pid, name: Text) -> Program {
  built((edit code) => {
    count = code.register()
    top = code.here()
    code.send(to(inbox), :tuple([:text(name), :get(count)]))
    code.set(count, :add(:get(count), :int(1)))
    code.jump(top)
  })
}

test "nested arithmetic can read the register that it sets" {
  lines = output((edit code, out) => {
    x = code.register()
    code.set(x, :int(-7))
    code.send(out, :tuple([:divide(:get(x), :int(2)), :remainder(:get(x), :int(2))]))
    code.set(x, :subtract(:multiply(:get(x), :get(x)), :add(:get(x), :int(1))))
    code.send(out, :get(x))
    code.send(out, :remainder(:int(Int.min_value()), :int(-1)))
  })

  expect lines == ["(-3, -1)", "55", "0"]
}

table holds_for(relation: Relation) -> Str {
  :equal    => "2"
  :unequal  => "1 3"
  :less     => "1"
  :at_most  => "1 2"
  :greater  => "3"
  :at_least => "2 3"
}

test "each relation holds for just the right ones of 1, 2 and 3, compared with 2" {
  relation = each(Relation.all)
  lines = output(
    (edit code, out) => for number in 1..=3 {
      (yes, no) = (code.label(), code.label())
      code.jump_if(:int(number), relation, :int(2), yes)
      code.jump(no)
      code.place(yes)
      code.send(out, :int(number))
      code.place(no)
    }
  )

  expect lines.join(" ") == holds_for(relation)
}

test "processes that never stop take turns, each of one budget" {
  var runtime = Runtime.new(budget: 8)
  inbox = runtime.open_inbox()
  for name in ["a", "b"] { _ = runtime.spawn(counter(inbox, name)) }
  for _ in 0..3 { expect runtime.run_turn() }
  expect runtime.steps == 24
  expect drain(edit runtime, inbox).join(" ")
    == `("a", 0) ("a", 1) ("b", 0) ("b", 1) ("a", 2) ("a", 3)`
}

test "arguments go to the parameters in order, and have to be as many" {
  var runtime = Runtime.new()
  inbox = runtime.open_inbox()
  program = built((edit code) => {
    (out, unset, number) = (code.parameter(), code.register(), code.parameter())
    code.send(:get(out), :tuple([:get(number), :get(unset), :own_pid]))
  })

  expect runtime.spawn(program, [:int(1)]) fails WrongArgumentCount { expected: 2, given: 1 }
  pid = runtime.spawn(program, [:pid(inbox), :int(5)])
  runtime.run()
  expect drain(edit runtime, inbox) == ["(5, 0, {pid})"]
  expect not runtime.is_alive(pid) and runtime.process_count == 1
}

test "a message for a dead process doesn't reach the one that takes its slot" {
  var runtime = Runtime.new()
  dead = runtime.spawn(built((edit _) => {}))
  runtime.run()
  heir = runtime.open_inbox()
  runtime.send(dead, :int(1))
  expect "{dead} {heir}" == "<0.0> <0.1>"
  expect runtime.mail_count(heir) == 0 and runtime.mail_count(dead) is none
}

test "comparing a value of 2^60 parts doesn't hold up another process" {
  var runtime = Runtime.new(budget: 100)
  inbox = runtime.open_inbox()
  _ = runtime.spawn(built((edit code) => {
    huge = code.register()
    for _ in 0..60 { code.set(huge, :tuple([:get(huge), :get(huge)])) }
    code.jump_if(:get(huge), :equal, :get(huge), code.here())
  }))

  _ = runtime.spawn(counter(inbox, "other"))
  for _ in 0..20 { runtime.run_turn() }
  expect runtime.steps == 2000 and runtime.mail_count(inbox) == 250
}

test "values that are 100,000 deep are compared to the bottom" {
  bottom = each(0, 1)
  var left = Value.int(0), right = Value.int(bottom)
  for number in 0..100_000 {
    left = Value.of_items([left, :int(number)])
    right = Value.of_items([right, :int(number)])
  }

  lines = output((edit code, out) => {
    same = code.label()
    code.jump_if(:value(left), :equal, :value(right), same)
    code.send(out, :text("different"))
    code.place(same)
  })

  expect lines.size == bottom
}

test "a stray register that names a temporary sees what was left in it" {
  var other = Builder.new()
  stray = other.register()
  lines = output((edit code, out) => {
    code.jump_if(:add(:int(3), :int(4)), :equal, :int(0), code.here())
    code.send(out, :get(stray))
    code.send(out, :add(:int(1), :int(1)))
    code.send(out, :get(stray))
  })

  expect lines == ["7", "2", "0"]
}
