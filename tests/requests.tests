import actors { Clause, Pattern, Pid, Program, Register, Runtime, Value }
import ./helpers { built, drain, output, to }

// Answers (caller, tag, number) with (tag, number + 1).
fn server() -> Program {
  built((edit code) => {
    (caller, tag, number) = (code.register(), code.register(), code.register())
    top = code.here()
    code.receive(:tuple([:bind(caller), :bind(tag), :bind(number)]))
    code.send(:get(caller), :tuple([:get(tag), :add(:get(number), :int(1))]))
    code.jump(top)
  })
}

// Counts to 100 by asking the callee, and reports the count, or why the callee died.
fn client(callee: Pid, inbox: Pid) -> Program {
  built((edit code) => {
    (tag, x, pid) = (code.register(), code.register(), code.register())
    (answered, done) = (code.label(), code.label())
    code.set(pid, to(callee))
    code.watch(:get(pid))
    top = code.here()
    code.set(tag, :new_ref)
    code.send(:get(pid), :tuple([:own_pid, :get(tag), :get(x)]))
    code.select([
      :message(:tuple([:same(tag), :bind(x)]), answered),
      :notice(:same(pid), :bind(x), done),
    ])

    code.place(answered)
    code.jump_if(:get(x), :less, :int(100), top)
    code.place(done)
    code.send(to(inbox), :get(x))
  })
}

// The steps that 100 calls take, if the client's mailbox has this many replies to other requests.
fn steps_behind(unrelated: Size) -> Int {
  var runtime = Runtime.new()
  inbox = runtime.open_inbox()
  pid = runtime.spawn(client(runtime.spawn(server()), inbox))
  for _ in 0..unrelated {
    runtime.send(pid, Value.of_items([:ref(runtime.new_ref()), :int(0)]))
  }

  runtime.run()
  expect drain(edit runtime, inbox) == ["100"]
  runtime.steps
}

test "a fresh request takes no more steps behind a full mailbox than an empty one" {
  expect steps_behind(100_000) == steps_behind(0)
}

test "the notice that ends a request is found at once among other mail" {
  var runtime = Runtime.new()
  (inbox, callee) = (runtime.open_inbox(), runtime.open_inbox())
  pid = runtime.spawn(client(callee, inbox))
  runtime.run_turn()
  for number in 0..1000 { runtime.send(pid, :int(number)) }
  runtime.kill(callee, :int(-1))
  runtime.run()
  expect drain(edit runtime, inbox) == ["-1"] and runtime.steps < 20
}

test "replies that came before the receive are found, in any order" {
  lines = output((edit code, out) => {
    (tags, x) = (List.filled_by(3, _ => code.register()), code.register())
    for tag in tags { code.set(tag, :new_ref) }
    for index in [1, 2, 0, 1] {
      code.send(:own_pid, :int(index))
      code.send(:own_pid, :tuple([:tuple([:get(tags[index])]), :int(index)]))
    }

    for index in [2, 1, 0, 1] {
      code.receive(:tuple([:tuple([:same(tags[index])]), :bind(x)]))
      code.send(out, :get(x))
    }
  })

  expect lines == ["2", "1", "0", "1"]
}

test "a clause that has no ref still finds an old message" {
  lines = output((edit code, out) => {
    (tag, x, next) = (code.register(), code.register(), code.label())
    code.send(:own_pid, :int(7))
    code.set(tag, :new_ref)
    code.send(:own_pid, :get(tag))
    code.select([:message(:same(tag), next), :message(:bind(x), next)])
    code.place(next)
    code.send(out, :get(x))
  })

  expect lines == ["7"]
}

test "a request that any death may end doesn't search the mail that was there before it" {
  var runtime = Runtime.new()
  callee = runtime.spawn(server())
  pid = runtime.spawn(built((edit code) => {
    (tag, next) = (code.register(), code.label())
    code.watch(to(callee))
    code.set(tag, :new_ref)
    code.send(to(callee), :tuple([:own_pid, :get(tag), :int(0)]))
    code.select([:message(:tuple([:same(tag), :any]), next), :notice(:any, :any, next)])
    code.place(next)
  }))

  for number in 0..1000 { runtime.send(pid, :int(number)) }
  runtime.run()
  expect not runtime.is_alive(pid) and runtime.steps < 20
}

type Part = any | bind | same | literal
type Ending = reply | death | timeout

// Besides its reply, a request waits for notices whose pid and reason have these shapes.
type Request { notices: List<(Part, Part)>, ending: Ending, follows_a_death: Bool }

fn pattern_of(part: Part, register: Register) -> Pattern {
  match part {
    :any => :any
    :bind => :bind(register)
    :same => :same(register)
    :literal => :text("crash")
  }
}

// Sleeps, drops its watch on another process, and then makes the request and ends.
fn requester(request: Request, callee: Pid, other: Pid) -> Program {
  built((edit code) => {
    (tag, pid, end) = (code.register(), code.register(), code.label())
    for watched in [callee, other] { code.watch(to(watched)) }
    code.select_within([], :int(1))
    code.unwatch(to(other))
    code.set(pid, to(callee))
    code.set(tag, :new_ref)
    code.send(:get(pid), :get(tag))
    var clauses: List<Clause> = [:message(:same(tag), end), :notice(:same(pid), :any, end)]
    for (who, why) in request.notices {
      clauses.push(:notice(pattern_of(who, pid), pattern_of(why, pid), end))
    }

    code.select_within(clauses, :int(1))
    code.place(end)
  })
}

fn steps_to_end(request: Request, unrelated: Size) -> Int {
  var runtime = Runtime.new()
  (callee, other) = (runtime.open_inbox(), runtime.open_inbox())
  pid = runtime.spawn(requester(request, callee, other))
  runtime.run()
  if request.follows_a_death { runtime.kill(other, :int(0)) }
  for number in 0..unrelated {
    runtime.send(pid, if number % 2 == 0 { :int(number) } else { :ref(runtime.new_ref()) })
  }

  runtime.advance(1ms)
  runtime.run()
  :message(tag) = runtime.read(callee) else panic("it has made its request")
  match request.ending {
    :reply => runtime.send(pid, tag)
    :death => runtime.kill(callee, Value.of_text("crash"))
    :timeout => runtime.advance(1ms)
  }

  runtime.run()
  expect not runtime.is_alive(pid)
  runtime.steps
}

test "however a request may end, older messages add no steps to it" (request: Request, count: u8) {
  expect steps_to_end(request, count) == steps_to_end(request, 0)
}

test "a reply with too many refs to list is still taken before a later one" {
  var runtime = Runtime.new(each(1, 3, 2000))
  inbox = runtime.open_inbox()
  (a, b) = (Value.ref(runtime.new_ref()), Value.ref(runtime.new_ref()))
  pid = runtime.spawn(built((edit code) => {
    (tag, x) = (code.register(), code.register())
    for wanted in [b, a, a] {
      code.set(tag, :value(wanted))
      code.receive(:tuple([:text("reply"), :same(tag), :bind(x)]))
      code.send(to(inbox), :get(x))
    }
  }))

  for n in 0..1000 {
    runtime.send(pid, Value.of_items([Value.of_text("call"), :ref(runtime.new_ref()), :int(n)]))
  }

  large = Value.of_items(List.filled_by(100, _ => Value.ref(runtime.new_ref())))
  for (tag, x) in [(b, Value.int(1)), (a, large), (a, Value.int(2))] {
    runtime.send(pid, Value.of_items([Value.of_text("reply"), tag, x]))
  }

  runtime.run()
  expect drain(edit runtime, inbox) == ["1", "{large}", "2"]
}
