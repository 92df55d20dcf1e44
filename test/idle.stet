// Leaves many processes idle, at full size, and checks that they keep little memory.

import actors { Builder, Pattern, Program, Runtime, Value }
import tasks

fn built(statements: fn(edit Builder)) -> Program {
  var code = Builder.new()
  statements(edit code)
  code.finish()
}

fn within_megabytes<E: Copy>(limit: Int, name: Str, job: concurrent fn() fails E) {
  start = Clock.monotonic()
  tasks.isolated(limits: tasks.Limits { memory: limit * 1_000_000 }, job) catch _ {
    panic("{name}: it took too much memory, or didn't finish")
  }

  Console.print("{name}: under {limit} MB, in {Clock.monotonic() - start}")
}

fn handle_large_requests(budget: Int, unread: Int) {
  handler = built((edit code) => {
    x = code.register()
    top = code.here()
    code.receive(:tuple([:text("req"), :bind(x)]))
    code.jump_if(:get(x), :equal, :int(0), top)
    code.jump(top)
  })

  var runtime = Runtime.new(budget)
  for n in 0..10_000 {
    pid = runtime.spawn(handler)
    for _ in 0..unread { runtime.send(pid, :int(0)) }
    body = Value.of_bytes(List.filled(100_000, u8(n % 256)))
    runtime.send(pid, Value.of_items([Value.of_text("req"), body]))
    runtime.run()
    if runtime.mail_count(pid) != unread { panic("the wrong mail is left") }
  }
}

fn catch_up_with_many_patterns() {
  program = built((edit code) => {
    start = code.label()
    code.jump(start)
    code.branch(:own_pid, List.filled_by(1000, n => (Pattern.int(n), start)))
    code.place(start)
    code.receive(:text("go"))
    code.select([:message(:any, code.here())])
  })

  var runtime = Runtime.new()
  for _ in 0..100_000 {
    pid = runtime.spawn(program)
    for n in 0..10 { runtime.send(pid, :int(n)) }
    runtime.send(pid, Value.of_text("go"))
    runtime.run()
    if runtime.mail_count(pid) != 0 { panic("some mail is left") }
  }
}

fn main() {
  for (budget, unread) in [(2000, 1), (1, 0), (1, 1), (2, 0), (2, 1)] {
    within_megabytes(20, "large requests, with a budget of {budget} and {unread} unread", () => {
      handle_large_requests(budget, unread)
    })
  }

  within_megabytes(80, "a program with 1,000 patterns", () => catch_up_with_many_patterns())
}
