import actors { Pid, Program, Runtime, Value }
import ./helpers { built, drain, output, to }

// Waits for the text "wanted", and reports it.
fn waiter(inbox: Pid) -> Program {
  built((edit code) => {
    code.receive(:text("wanted"))
    code.send(to(inbox), :text("got it"))
  })
}

test "a receive takes the oldest match, and leaves the others in order" {
  lines = output((edit code, out) => {
    for number, kind in ["a", "b", "a", "b", "c"] {
      code.send(:own_pid, :tuple([:text(kind), :int(number)]))
    }

    x = code.register()
    code.receive(:tuple([:text("b"), :bind(x)]))
    code.send(out, :get(x))
    top = code.here()
    code.receive(:bind(x))
    code.send(out, :get(x))
    code.jump(top)
  })

  expect lines == ["1", `("a", 0)`, `("a", 2)`, `("b", 3)`, `("c", 4)`]
}

test "an older message wins over an earlier clause" {
  lines = output((edit code, out) => {
    for number in [0, 2, 1] { code.send(:own_pid, :int(number)) }
    (one, two) = (code.label(), code.label())
    code.select([:message(:int(1), one), :message(:int(2), two), :message(:int(2), one)])
    code.place(one)
    code.send(out, :text("one"))
    code.place(two)
    code.send(out, :text("two"))
  })

  expect lines == [`"two"`]
}

test "a waiting process takes no turns, and looks at each new message once" {
  var runtime = Runtime.new()
  inbox = runtime.open_inbox()
  pid = runtime.spawn(waiter(inbox))
  runtime.run()
  for number in 0..1000 {
    expect not runtime.run_turn()
    runtime.send(pid, :int(number))
    runtime.run()
  }

  expect runtime.steps == 1001 and runtime.mail_count(pid) == 1000
  runtime.send(pid, Value.of_text("wanted"))
  runtime.run()
  expect drain(edit runtime, inbox) == [`"got it"`]
}

test "a long search is spread over turns" {
  var runtime = Runtime.new(budget: 10)
  inbox = runtime.open_inbox()
  (slow, quick) = (runtime.spawn(waiter(inbox)), runtime.spawn(waiter(inbox)))
  for number in 0..1000 { runtime.send(slow, :int(number)) }
  for pid in [slow, quick] { runtime.send(pid, Value.of_text("wanted")) }
  runtime.run_turn()
  expect runtime.steps == 10
  runtime.run_turn()
  expect runtime.is_alive(slow) and not runtime.is_alive(quick)
  runtime.run()
  expect runtime.mail_count(inbox) == 2 and runtime.steps == 1000 + 2 * 3
}

test "a loop looks at the mail that it leaves only once" {
  wanted = each(Value.of_text("wanted"), Value.of_items([:int(1)]))
  var runtime = Runtime.new()
  pid = runtime.spawn(built((edit code) => {
    key = code.register()
    code.set(key, :value(wanted))
    top = code.here()
    code.select([:message(:same(key), top), :message(:text("also wanted"), top)])
  }))

  for _ in 0..1000 {
    for _ in 0..10 { runtime.send(pid, :int(0)) }
    runtime.send(pid, wanted)
    runtime.run()
  }

  // Each pass looks at 11 messages, and takes one more step to find that there are no others.
  expect runtime.steps <= 1000 * 12 + 2 and runtime.mail_count(pid) == 10_000
}

test "a loop keeps its place for a key of up to 16 parts, or 4 KB" {
  key = each(Value.of_items(List.filled(16, Value.int(1))), Value.of_text("x".repeat(4096)))
  var runtime = Runtime.new()
  pid = runtime.spawn(built((edit code) => {
    wanted = code.register()
    code.set(wanted, :value(key))
    code.select([:message(:same(wanted), code.here())])
  }))

  for number in 0..1000 { runtime.send(pid, :int(number)) }
  for _ in 0..10 { runtime.send(pid, key) }
  runtime.run()
  expect runtime.steps < 2 * 1000 and runtime.mail_count(pid) == 1000
}

test "a loop searches from the start again when it wants something else" {
  lines = output((edit code, out) => {
    wanted = code.register()
    for number in 0..10 { code.send(:own_pid, :int(number)) }
    code.set(wanted, :int(9))
    top = code.here()
    code.receive(:same(wanted))
    code.send(out, :get(wanted))
    code.set(wanted, :subtract(:get(wanted), :int(1)))
    code.jump(top)
  })

  expect lines.join(" ") == "9 8 7 6 5 4 3 2 1 0"
}

test "how far one process has searched means nothing to the next that needs a mailbox" {
  var runtime = Runtime.new(each(1, 3, 2000))
  inbox = runtime.open_inbox()
  first = runtime.spawn(built((edit code) => {
    code.receive(:tuple([:text("go"), :same(code.register())]))
    for _ in 0..5 { code.receive(:any) }
    code.select([])
  }))

  for number in 0..5 { runtime.send(first, :int(number)) }
  runtime.send(first, Value.of_items([Value.of_text("go"), :int(0)]))
  runtime.run()
  expect runtime.mail_count(first) == 0

  second = runtime.spawn(built((edit code) => {
    code.receive(:int(2))
    code.send(to(inbox), :text("got it"))
  }))

  for number in [1, 2] { runtime.send(second, :int(number)) }
  runtime.run()
  expect drain(edit runtime, inbox) == [`"got it"`]
}

test "a process with 300 registers keeps those that it reads after a wait" {
  var runtime = Runtime.new(each(1, 2, 2000))
  (inbox, reported) = (runtime.open_inbox(), [0, 63, 64, 255, 256, 299])
  pid = runtime.spawn(built((edit code) => {
    registers = List.filled_by(300, _ => code.register())
    for i, register in registers { code.set(register, :tuple([:text("a_long_text"), :int(i)])) }
    code.receive(:text("go"))
    for i in reported { code.send(to(inbox), :get(registers[i])) }
  }))

  runtime.run()
  for message in [Value.int(0), Value.of_text("go")] { runtime.send(pid, message) }
  runtime.run()
  expect drain(edit runtime, inbox) == reported.map(i => "(\"a_long_text\", {i})")
}
