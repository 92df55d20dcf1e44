// What the full-size scripts share. It has no main, so it isn't run as one of them.

import actors { Builder, Expr, Pid, Program, Register, Runtime, Value }

pub const million = 1_000_000

pub fn built(statements: fn(edit Builder)) -> Program {
  var code = Builder.new()
  statements(edit code)
  code.finish()
}

// Answers (caller, tag, x) with (tag, x).
pub fn echo_service() -> Program {
  built((edit code) => {
    (caller, tag, x) = (code.register(), code.register(), code.register())
    top = code.here()
    code.receive(:tuple([:bind(caller), :bind(tag), :bind(x)]))
    code.send(:get(caller), :tuple([:get(tag), :get(x)]))
    code.jump(top)
  })
}

// A scrambled worker's parameters.
pub data Request { caller: Register, tag: Register, i: Register }

// How long worker i waits before it answers.
pub fn delay_ms(i: Int) -> Int { 7919 * i % 1009 + 1 }

// Every scrambled worker has ended by then.
pub const answered_by_ms = 2000

// Waits for `delay_ms`, so that the answers come out of order. It may first send ("progress", tag).
pub fn scrambled_worker(reports_progress: Bool, answer: fn(edit Builder, Request)) -> Program {
  built((edit code) => {
    (caller, tag, i) = (code.parameter(), code.parameter(), code.parameter())
    if reports_progress {
      code.send(:get(caller), :tuple([:text("progress"), :get(tag)]))
    }

    code.select_within([], :add(:remainder(:multiply(:get(i), :int(7919)), :int(1009)), :int(1)))
    answer(edit code, Request { caller, tag, i })
  })
}

// A process that has waited for `answered_by_ms` is then ready, and has yet to run.
pub fn let_workers_answer(edit runtime: Runtime) {
  for _ in 0..answered_by_ms {
    runtime.run()
    runtime.advance(1ms)
  }
}

// Runs until no process is ready, and prints the steps and the time.
pub fn run_within(name: Str, edit runtime: Runtime, step_limit: Int) {
  (start, steps_before) = (Clock.monotonic(), runtime.steps)
  while runtime.run_turn() {
    if runtime.steps - steps_before >= step_limit { panic("it takes too many steps") }
  }

  Console.print("{name}: {runtime.steps - steps_before} steps in {Clock.monotonic() - start}")
}

// After 1 ms, hands on each message that's left.
pub fn forward_the_rest(edit code: Builder, out: Expr) {
  x = code.register()
  code.select_within([], :int(1))
  top = code.here()
  code.receive(:bind(x))
  code.send(out, :get(x))
  code.jump(top)
}

pub fn expect_message(edit runtime: Runtime, inbox: Pid, message: Value) {
  if runtime.read(inbox) != :message(message) { panic("a message is wrong or missing") }
}

// The process has to be in `forward_the_rest`.
pub fn expect_left(edit runtime: Runtime, inbox: Pid, messages: [Value]) {
  runtime.advance(1ms)
  runtime.run()
  for message in messages { expect_message(edit runtime, inbox, message) }
  if runtime.read(inbox) is not none { panic("too much mail is left") }
}
