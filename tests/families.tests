// Programs start, give, free and dismiss owned processes.

import actors { Builder, Expr, Pid, Program, Register, Runtime, Value }
import ./helpers { built, drain, notices, output, sleeper, to }

// One inbox watches every process that has a name.
type Stage { runtime: Runtime, inbox: Pid, pids: Map<Text, Pid> = Map() }

fn Stage.new() -> Stage {
  var runtime = Runtime.new(each(1, 2000))
  inbox = runtime.open_inbox()
  Stage { runtime, inbox }
}

fn Stage.name(edit self, name: Text, pid: Pid) {
  @pids[name] = pid
  @runtime.watch(@inbox, pid)
}

fn Stage.start(edit self, name: Text, program: Program) { @name(name, @runtime.spawn(program)) }

// Starts a child, and tells the inbox its name and pid.
fn Stage.spawn(
  self,
  edit code: Builder,
  name: Text,
  program: Program,
  owned: Bool,
) -> ignorable Register {
  child = code.register()
  code.spawn(child, program, owned: owned)
  code.send(to(@inbox), :tuple([:text(name), :get(child)]))
  child
}

// Runs for a while, since a process may loop for ever.
fn Stage.run(edit self) {
  for _ in 0..100 { @runtime.run_turn() }
}

fn Stage.learn_names(edit self) {
  @run()
  while @runtime.read(@inbox) is some(mail) {
    :message(message) = mail else panic("nobody has died yet")
    [:text(name), :pid(pid)] = message.items() else panic("only names are sent")
    @name(name.value, pid)
  }
}

fn Stage.kill(edit self, name: Str) { @runtime.kill(@pids[name], Value.of_text("x")) }

fn Stage.go(edit self, name: Str) {
  @runtime.send(@pids[name], Value.of_text("go"))
  @run()
}

// The inbox has to hold just the notices of the owned, and then that of the first to die.
fn Stage.expect_notices(edit self, owned: [Str], first: Str, reason: Str) {
  expect @mail() == @branch(owned, first, reason)
}

fn Stage.dismiss(edit self, name: Str, reason: Str) {
  @runtime.dismiss(@pids[name], Value.of_text(reason))
}

// It's `notices`, by the processes' names.
fn Stage.branch(self, owned: [Str], first: Str, reason: Str) -> List<Text> {
  notices(owned.map(name => @pids[name]), @pids[first], reason)
}

fn Stage.mail(edit self) -> List<Text> { drain(edit @runtime, @inbox) }

// A owns B and C, but not F. B owns D and E, which loops. On "go", A divides by a number, and ends.
fn family(divisor: Int) -> Stage {
  var stage = Stage.new()
  b = built((edit code) => {
    stage.spawn(edit code, "D", sleeper(), owned: true)
    stage.spawn(edit code, "E", built((edit spinner) => spinner.jump(spinner.here())), owned: true)
    code.select([])
  })

  a = built((edit code) => {
    stage.spawn(edit code, "B", b, owned: true)
    stage.spawn(edit code, "C", sleeper(), owned: true)
    stage.spawn(edit code, "F", sleeper(), owned: false)
    code.receive(:text("go"))
    code.set(code.register(), :divide(:int(1), :int(divisor)))
  })

  stage.start("A", a)
  stage.learn_names()
  stage
}

test "a crash ends all that a process owns, even one that loops, and no others" {
  var stage = family(divisor: 0)
  stage.go("A")
  stage.expect_notices(["C", "E", "D", "B"], "A", "division_by_zero")
  expect stage.runtime.is_alive(stage.pids["F"]) and stage.runtime.process_count == 2
  expect not stage.runtime.run_turn()
}

test "a normal end takes what a process still owns, and not those that took the others' places" {
  var stage = family(divisor: 1)
  stage.kill("B")
  stage.expect_notices(["E", "D"], "B", "x")
  later = List.filled_by(3, _ => stage.runtime.spawn(sleeper()))
  stage.go("A")
  stage.expect_notices(["C"], "A", "normal")
  expect (later + [stage.pids["F"]]).all(pid => stage.runtime.is_alive(pid))
}

test "a process gives away or frees all that it owns, and then ends alone" {
  var stage = Stage.new()
  stage.start("G", built((edit code) => {
    stage.spawn(edit code, "H", sleeper(), owned: true)
    code.select([])
  }))

  stage.learn_names()
  stage.start("A", built((edit code) => {
    b = stage.spawn(edit code, "B", sleeper(), owned: true)
    c = stage.spawn(edit code, "C", sleeper(), owned: true)
    code.receive(:text("go"))
    code.give(:get(b), to(stage.pids["G"]))
    code.give(to(stage.pids["H"]), to(stage.pids["G"]))
    code.free(:get(c))
  }))

  stage.learn_names()
  stage.go("A")
  stage.expect_notices([], "A", "normal")
  expect stage.runtime.owner_of(stage.pids["B"]) == stage.pids["G"]
  expect stage.runtime.owner_of(stage.pids["C"]) is none
  stage.kill("G")
  stage.expect_notices(["B", "H"], "G", "x")
  expect stage.runtime.is_alive(stage.pids["C"])
}

test "in a ring, the first to die is heard of last" {
  var stage = Stage.new()
  stage.start("A", sleeper())
  stage.start("B", built((edit code) => {
    stage.spawn(edit code, "C", sleeper(), owned: true)
    code.select([])
  }))

  stage.runtime.give(stage.pids["A"], stage.pids["B"])
  stage.runtime.give(stage.pids["B"], stage.pids["A"])
  stage.learn_names()
  (first, other) = each(("A", "B"), ("B", "A"))
  stage.kill(first)
  stage.expect_notices(["C", other], first, "x")
}

test "giving or freeing what isn't a pid is a crash, and so is giving to it" {
  var stage = Stage.new()
  stage.start("Z", sleeper())
  stage.kill("Z")
  stage.expect_notices([], "Z", "x")
  (pid, mistake) = (each(Expr.own_pid, to(stage.pids["Z"])), each(0..3))
  stage.start("P", built((edit code) => match mistake {
    0 => code.give(pid, :int(7))
    1 => code.give(:int(7), pid)
    else => code.free(:int(7))
  }))

  stage.run()
  stage.expect_notices([], "P", "not_a_pid")
}

test "a process that gives itself or its owner to the dead takes no further step" {
  is_itself = each(false, true)
  lines = output((edit code, out) => {
    (dead, child) = (code.register(), code.register())
    code.spawn(dead, sleeper())
    code.kill(:get(dead), :int(0))
    giver = built((edit inner) => {
      (parent, owner) = (inner.parameter(), inner.parameter())
      inner.send(out, :text("before"))
      inner.give(if is_itself { :own_pid } else { :get(parent) }, :get(owner))
      inner.send(out, :text("after"))
    })

    code.spawn(child, giver, [:own_pid, :get(dead)], watch: true, owned: true)
    (reason, told) = (code.register(), code.label())
    code.select([:notice(:any, :bind(reason), told)])
    code.place(told)
    code.send(out, :get(reason))
  })

  expect lines
    == if is_itself { [`"before"`, `("owner_died", "no_process")`] } else { [`"before"`] }
}

test "either kind of spawn can own, watch, do both or do neither" {
  (is_copy, watch, owned) = (each(false, true), each(false, true), each(false, true))
  var runtime = Runtime.new()
  inbox = runtime.open_inbox()
  program = built((edit code) => {
    (is_child, child, wait) = (code.parameter(), code.register(), code.label())
    code.jump_if(:get(is_child), :equal, :int(1), wait)
    if is_copy {
      code.spawn_copy(child, [:int(1)], watch, owned)
    } else {
      code.spawn(child, sleeper(), [], watch, owned)
    }

    code.send(to(inbox), :get(child))
    code.place(wait)
    code.select([])
  })

  parent = runtime.spawn(program, [:int(0)])
  runtime.run()
  :message(:pid(child)) = runtime.read(inbox) else panic("the parent sends its child's pid")
  expect runtime.owner_of(child) == if owned { parent } else { none }
  runtime.kill(child, :int(0))
  expect runtime.mail_count(parent) == Int(watch)
}

test "the host dismisses helpers from the newest, even one that loops, and their owner lives" {
  var stage = family(divisor: 1)
  count = stage.runtime.process_count
  stage.dismiss("A", "cancel")
  expect stage.runtime.process_count == count - 4
  expect stage.mail() == stage.branch([], "C", "cancel") + stage.branch(["E", "D"], "B", "cancel")
  expect stage.runtime.is_alive(stage.pids["A"]) and not stage.runtime.run_turn()
  stage.go("A")
  stage.expect_notices([], "A", "normal")
}

test "a process dismisses its helpers, starts another, and still gets what they had sent" {
  var stage = Stage.new()
  b = built((edit code) => {
    parent = code.parameter()
    for text in ["one", "two"] { code.send(:get(parent), :text(text)) }
    code.select([])
  })

  stage.start("S", sleeper())
  stage.start("A", built((edit code) => {
    (child, x) = (code.register(), code.register())
    code.spawn(child, b, [:own_pid], owned: true)
    code.send(to(stage.inbox), :tuple([:text("B"), :get(child)]))
    code.receive(:text("go"))
    code.dismiss(:own_pid, :text("x"))
    stage.spawn(edit code, "C", sleeper(), owned: true)
    code.receive(:text("go"))
    for _ in 0..2 {
      code.receive(:bind(x))
      code.send(to(stage.inbox), :get(x))
    }

    code.select([])
  }))

  stage.runtime.give(stage.pids["A"], stage.pids["S"])
  stage.learn_names()
  expect stage.runtime.mail_count(stage.pids["A"]) == 2
  stage.go("A")
  expect stage.runtime.read(stage.inbox) == :notice(stage.pids["B"], Value.of_text("x"))
  stage.learn_names()
  stage.go("A")
  expect stage.mail() == [`"one"`, `"two"`]
  expect stage.runtime.owner_of(stage.pids["A"]) == stage.pids["S"]
  stage.runtime.kill(stage.pids["S"], Value.of_text("y"))
  stage.expect_notices(["C", "A"], "S", "y")
}

test "a helper that dismisses its owner's helpers takes no further step" {
  var stage = Stage.new()
  stage.start("A", sleeper())
  stage.start("B", built((edit code) => {
    code.send(to(stage.inbox), :text("before"))
    code.dismiss(to(stage.pids["A"]), :text("x"))
    code.send(to(stage.inbox), :text("after"))
  }))

  stage.start("C", sleeper())
  for name in ["B", "C"] { stage.runtime.give(stage.pids[name], stage.pids["A"]) }
  stage.run()
  expect stage.mail() == [`"before"`] + stage.branch([], "C", "x") + stage.branch([], "B", "x")
  expect stage.runtime.is_alive(stage.pids["A"])
}

test "a dismissal ends those that a process was given, and not those that it let go" {
  var stage = Stage.new()
  for name in ["G", "H"] { stage.start(name, sleeper()) }
  stage.start("A", built((edit code) => {
    b = stage.spawn(edit code, "B", sleeper(), owned: true)
    c = stage.spawn(edit code, "C", sleeper(), owned: true)
    stage.spawn(edit code, "D", sleeper(), owned: true)
    code.free(:get(b))
    code.give(:get(c), to(stage.pids["G"]))
    code.receive(:text("go"))
    for _ in 0..2 { code.dismiss(:own_pid, :text("x")) }
    code.select([])
  }))

  stage.learn_names()
  stage.runtime.give(stage.pids["H"], stage.pids["A"])
  stage.go("A")
  expect stage.mail() == stage.branch([], "H", "x") + stage.branch([], "D", "x")
  expect ["A", "B", "C", "G"].all(name => stage.runtime.is_alive(stage.pids[name]))
}

test "dismissing the helpers of what isn't a pid is a crash" {
  var stage = Stage.new()
  stage.start("P", built((edit code) => code.dismiss(:int(7), :text("x"))))
  stage.run()
  stage.expect_notices([], "P", "not_a_pid")
}

test "a process that dismisses its helpers only takes another step if its owner isn't one" {
  var stage = Stage.new()
  stage.start("A", built((edit code) => {
    code.dismiss(:own_pid, :text("x"))
    code.send(to(stage.inbox), :text("after"))
    code.select([])
  }))

  stage.start("B", sleeper())
  owner = each("A", "B")
  stage.runtime.give(stage.pids["B"], stage.pids["A"])
  stage.runtime.give(stage.pids["A"], stage.pids[owner])
  stage.run()
  expect stage.mail()
    == if owner == "A" {
      stage.branch([], "B", "x") + [`"after"`]
    } else {
      stage.branch(["A"], "B", "x")
    }
}
