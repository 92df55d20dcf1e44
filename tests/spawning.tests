import actors { Builder, Runtime }
import ./helpers { built, drain, output }

test "a process spawns another, which starts with only its arguments" {
  doubler = built((edit code) => {
    (parent, number) = (code.parameter(), code.parameter())
    code.set(number, :multiply(:get(number), :int(2)))
    code.send(:get(parent), :get(number))
  })

  lines = output((edit code, out) => {
    (child, number, answer) = (code.register(), code.register(), code.register())
    code.set(number, :int(21))
    code.spawn(child, doubler, [:own_pid, :get(number)])
    code.receive(:bind(answer))
    code.send(out, :tuple([:get(child), :get(number), :get(answer)]))
  })

  expect lines == ["(<2.0>, 21, 42)"]
}

test "a program spawns copies of itself, to count the leaves of a tree" {
  program = built((edit code) => {
    (parent, depth) = (code.parameter(), code.parameter())
    (child, a, b, leaf) = (code.register(), code.register(), code.register(), code.label())
    code.jump_if(:get(depth), :equal, :int(0), leaf)
    for _ in 0..2 {
      code.spawn_copy(child, [:own_pid, :subtract(:get(depth), :int(1))])
    }

    for count in [a, b] { code.receive(:bind(count)) }
    code.send(:get(parent), :add(:get(a), :get(b)))
    code.exit(:text("normal"))
    code.place(leaf)
    code.send(:get(parent), :int(1))
  })

  var runtime = Runtime.new(each(1, 2000))
  inbox = runtime.open_inbox()
  _ = runtime.spawn(program, [:pid(inbox), :int(10)])
  runtime.run()
  expect drain(edit runtime, inbox) == ["1024"] and runtime.process_count == 1
}

test "a spawn with the wrong number of arguments doesn't build" {
  child = Builder.new().finish()
  expect built((edit code) => code.spawn(code.register(), child, [
    :int(1),
  ])) fails :wrong_argument_count
  expect built((edit code) => {
    code.spawn_copy(code.register(), [])
    _ = code.parameter()
  }) fails :wrong_argument_count
}

test "a process that's killed in the queue gives no turn to the one that takes its slot" {
  var runtime = Runtime.new(budget: 5)
  spinner = built((edit code) => code.jump(code.here()))
  runtime.kill(runtime.spawn(spinner), :int(0))
  heir = runtime.open_inbox()
  expect not runtime.run_turn() and runtime.is_alive(heir) and runtime.steps == 0
}

test "a process can kill another, or itself" {
  spinner = built((edit code) => code.jump(code.here()))
  lines = output((edit code, out) => {
    child = code.register()
    code.spawn(child, spinner)
    for _ in 0..2 { code.kill(:get(child), :text("enough")) }
    code.send(out, :text("alive"))
    code.kill(:own_pid, :text("enough"))
    code.send(out, :text("still alive"))
  })

  expect lines == [`"alive"`]
}
