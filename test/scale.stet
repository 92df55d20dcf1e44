// Runs the runtime on a million of everything, checks the answers, and prints the times.

import actors { Builder, Pid, Program, Register, Runtime, Value }
import ./helpers { built, echo_service, million }

// Repeats some statements a million times, and then sends the count to the first parameter.
fn repeated(before: fn(edit Builder), body: fn(edit Builder, Register)) -> Program {
  built((edit code) => {
    (inbox, count) = (code.parameter(), code.register())
    before(edit code)
    top = code.here()
    body(edit code, count)
    code.set(count, :add(:get(count), :int(1)))
    code.jump_if(:get(count), :less, :int(million), top)
    code.send(:get(inbox), :get(count))
    code.select([])
  })
}

// Runs such a program with some mail waiting, and returns how long it took.
fn measure(
  name: Str,
  edit runtime: Runtime,
  program: Program,
  mail: fn(edit Runtime, Pid),
) -> Duration {
  inbox = runtime.open_inbox()
  pid = runtime.spawn(program, [:pid(inbox)])
  mail(edit runtime, pid)
  start = Clock.monotonic()
  runtime.run()
  time = Clock.monotonic() - start
  if runtime.read(inbox) != :message(:int(million)) { panic("it didn't finish") }
  report(name, time)
  time
}

fn report(name: Str, time: Duration) {
  nanoseconds = "{time.micros() * 1000 / million}"
  Console.print("{nanoseconds.pad_start(5)} ns for {name}")
}

fn no_mail(edit _runtime: Runtime, _pid: Pid) {}

// They have the shape of replies, and refs of their own.
fn unrelated_mail(edit runtime: Runtime, pid: Pid) {
  for _ in 0..million {
    runtime.send(pid, Value.of_items([:ref(runtime.new_ref()), :int(0)]))
  }
}

fn count_up() {
  var runtime = Runtime.new()
  _ = measure(
    "an add and a jump",
    edit runtime,
    repeated((edit _) => {}, (edit _, _) => {}),
    no_mail,
  )
}

fn make_calls(name: Str, mail: fn(edit Runtime, Pid)) -> Duration {
  var runtime = Runtime.new()
  echo = runtime.spawn(echo_service())
  client = repeated(
    (edit code) => code.watch(:value(:pid(echo))),
    (edit code, count) => {
      (tag, next) = (code.register(), code.label())
      code.set(tag, :new_ref)
      code.send(:value(:pid(echo)), :tuple([:own_pid, :get(tag), :get(count)]))
      code.select([
        :message(:tuple([:same(tag), :same(count)]), next),
        :notice(:value(:pid(echo)), :any, next),
      ])

      code.place(next)
    },
  )

  measure(name, edit runtime, client, mail)
}

// The pattern has no ref, so only the bookmark keeps this from taking 10^12 steps.
fn loop_past_mail() {
  var runtime = Runtime.new()
  program = repeated(
    (edit _) => {},
    (edit code, _) => {
      code.send(:own_pid, :text("tick"))
      code.receive(:text("tick"))
    },
  )

  _ = measure("a send to itself, behind a million", edit runtime, program, unrelated_mail)
}

// Each receive starts from the unread message, and has to cross all the holes that follow it.
fn drain_past_one() {
  var runtime = Runtime.new()
  program = repeated((edit _) => {}, (edit code, count) => code.receive(:same(count)))
  _ = measure("a receive, from a million in order", edit runtime, program, (edit host, pid) => {
    for number in -1..million { host.send(pid, :int(number)) }
  })
}

// They're all alive at once, and each waits with a time limit.
fn supervise() {
  var runtime = Runtime.new()
  worker = built((edit code) => code.select_within([], milliseconds: :int(1)))
  supervisor = built((edit code) => {
    (child, count) = (code.register(), code.register())
    died = code.label()
    spawning = code.here()
    code.spawn(child, worker, watch: true)
    code.set(count, :add(:get(count), :int(1)))
    code.jump_if(:get(count), :less, :int(million), spawning)
    waiting = code.here()
    code.select([:notice(:any, :text("normal"), died)])
    code.place(died)
    code.set(count, :subtract(:get(count), :int(1)))
    code.jump_if(:get(count), :greater, :int(0), waiting)
  })

  start = Clock.monotonic()
  _ = runtime.spawn(supervisor)
  runtime.run()
  if runtime.process_count != million + 1 { panic("a worker is missing") }
  runtime.advance(1ms)
  runtime.run()
  if runtime.process_count != 0 { panic("a notice is missing") }
  report("a watched process, from spawn to notice", Clock.monotonic() - start)
}

fn main() {
  count_up()
  empty = make_calls("a call and its reply", no_mail)
  behind = make_calls("a call and its reply, behind a million", unrelated_mail)

  // Searching the mailbox for each reply would take 100,000 times as long.
  if behind > empty * 20 { panic("calls are slow behind unrelated mail") }
  loop_past_mail()
  drain_past_one()
  supervise()
}
