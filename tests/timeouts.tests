import actors { Pid, Program, Runtime, Value }
import random { Rng }
import ./helpers { built, drain, to }

// Waits for the text "wanted", again and again. It reports each, or its limit if that runs out.
fn waiter(inbox: Pid, limit: Int) -> Program {
  built((edit code) => {
    found = code.label()
    top = code.here()
    code.select_within([:message(:text("wanted"), found)], milliseconds: :int(limit))
    code.send(to(inbox), :int(limit))
    code.exit(:text("timed out"))
    code.place(found)
    code.send(to(inbox), :text("got it"))
    code.jump(top)
  })
}

fn wanted() -> Value { Value.of_text("wanted") }

test "receives run out of time in order, and other mail doesn't extend a limit" {
  var runtime = Runtime.new()
  inbox = runtime.open_inbox()
  pids = [30, 10, 20, Int.max_value()].map(limit => runtime.spawn(waiter(inbox, limit)))
  runtime.run()
  runtime.advance(9ms)
  runtime.send(pids[1], :int(0))
  runtime.run()
  expect runtime.next_timeout() == 1ms and runtime.mail_count(inbox) == 0
  runtime.advance(21ms)
  runtime.run()
  expect drain(edit runtime, inbox) == ["10", "20", "30"] and runtime.is_alive(pids[3])
}

test "a receive that ended in time doesn't cut the next one short" {
  var runtime = Runtime.new()
  inbox = runtime.open_inbox()
  pid = runtime.spawn(waiter(inbox, 10))
  runtime.run()
  runtime.advance(6ms)
  runtime.send(pid, wanted())
  runtime.run()
  runtime.advance(6ms)
  runtime.run()
  expect drain(edit runtime, inbox) == [`"got it"`] and runtime.next_timeout() == 4ms
  runtime.kill(pid, :int(0))
  expect runtime.next_timeout() is none
}

test "a limit of zero or less takes what's there, and doesn't wait" {
  var runtime = Runtime.new(each(1, 2000))
  inbox = runtime.open_inbox()
  limit = each(0, -5)
  pid = runtime.spawn(waiter(inbox, limit))
  for message in [Value.int(1), :int(2), wanted(), :int(3)] { runtime.send(pid, message) }
  runtime.run()
  expect drain(edit runtime, inbox) == [`"got it"`, "{limit}"]
}

test "a message counts if it came before the time ran out, however late it's looked at" {
  var runtime = Runtime.new(budget: 10)
  inbox = runtime.open_inbox()
  pid = runtime.spawn(waiter(inbox, 10))
  runtime.run()
  for number in 0..100 { runtime.send(pid, :int(number)) }
  is_in_time = each(true, false)
  if is_in_time { runtime.send(pid, wanted()) }
  runtime.advance(10ms)
  if not is_in_time { runtime.send(pid, wanted()) }
  runtime.run()
  expect drain(edit runtime, inbox) == [if is_in_time { `"got it"` } else { "10" }]
}

test "mail that comes faster than it's searched doesn't put off a timeout" {
  var runtime = Runtime.new(budget: 10)
  inbox = runtime.open_inbox()
  pid = runtime.spawn(waiter(inbox, 5))
  for _ in 0..15 {
    for number in 0..20 { runtime.send(pid, :int(number)) }
    runtime.run_turn()
    runtime.advance(1ms)
  }

  expect drain(edit runtime, inbox) == ["5"]
}

test "a limit lasts its whole time after the host has skipped ahead to one that meant never" {
  var runtime = Runtime.new()
  inbox = runtime.open_inbox()
  _ = runtime.spawn(waiter(inbox, Int.max_value()))
  runtime.run()
  runtime.advance(runtime.next_timeout() else 0s)
  pid = runtime.spawn(waiter(inbox, 5000))
  runtime.run()
  runtime.advance(1ms)
  runtime.run()
  expect runtime.is_alive(pid) and runtime.next_timeout() == 4999ms
}

// It's as likely to be a few units as a good part of the most that a Duration holds.
fn any_count(edit rng: Rng, unit: Duration) -> Int {
  most = Duration.from_ms(Int.max_value()) / unit
  [rng.below(20), rng.below(most), most - rng.below(3)][rng.below(3)]
}

// The model has no clock. It only counts down what each process has left.
test "each limit lasts just as long as it says, however much time has passed" (seed: u32) {
  var runtime = Runtime.new(), rng = random.new(seed), left = Map<Pid, Duration>()
  inbox = runtime.open_inbox()
  for _ in 0..60 {
    if rng.chance(0.6) {
      limit = any_count(edit rng, 1ms)
      left[runtime.spawn(waiter(inbox, limit))] = limit * 1ms
    } else {
      elapsed = if rng.chance(0.3) {
        (left.values().min() else 1us) - rng.below(2) * 1us
      } else {
        any_count(edit rng, 1us) * 1us
      }

      runtime.advance(elapsed)
      for _, edit time in left { time -= elapsed }
    }

    runtime.run()
    for pid, time in left { expect runtime.is_alive(pid) == (time > 0s) }
    left.retain((_, time) => time > 0s)
    if rng.chance(0.5) { expect runtime.next_timeout() == left.values().min() }
  }
}

test "a value that's only read when the time runs out is kept through the wait" {
  var runtime = Runtime.new(each(1, 2, 2000))
  inbox = runtime.open_inbox()
  pid = runtime.spawn(built((edit code) => {
    x = code.register()
    top = code.here()
    code.receive(:tuple([:text("req"), :bind(x)]))
    code.select_within([:message(:text("ack"), top)], milliseconds: :int(5))
    code.send(to(inbox), :get(x))
    code.jump(top)
  }))

  runtime.send(pid, request("first", 1))
  runtime.run()
  for message in [Value.of_text("ack"), request("second", 2)] { runtime.send(pid, message) }
  runtime.run()
  runtime.advance(4ms)
  runtime.run()
  expect runtime.read(inbox) is none
  runtime.advance(1ms)
  runtime.run()
  expect drain(edit runtime, inbox) == [`("second", 2)`]
}

fn request(name: Str, number: Int) -> Value {
  Value.of_items([Value.of_text("req"), Value.of_items([Value.of_text(name), :int(number)])])
}
