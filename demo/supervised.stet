// A supervisor restarts a service that crashes, and none of the old service's helpers is left.

import actors { Builder, Program, Runtime, Value }

// Starts two busy helpers, and then divides 100 by each number that it's sent.
fn service() -> Program {
  var helper = Builder.new(), code = Builder.new()
  helper.jump(helper.here())
  (program, n) = (helper.finish(), code.register())
  for _ in 0..2 { code.spawn(code.register(), program, owned: true) }
  top = code.here()
  code.receive(:bind(n))
  code.set(n, :divide(:int(100), :get(n)))
  code.jump(top)
  code.finish()
}

// Tells its parameter each new service's pid. By the time of a notice, the helpers have ended too.
fn supervisor() -> Program {
  var code = Builder.new()
  (out, child) = (code.parameter(), code.register())
  start = code.here()
  code.spawn(child, service(), watch: true, owned: true)
  code.send(:get(out), :get(child))
  code.select([:notice(:same(child), :any, start)])
  code.finish()
}

fn main() {
  var runtime = Runtime.new()
  inbox = runtime.open_inbox()
  runtime.give(runtime.spawn(supervisor(), [:pid(inbox)]), inbox)
  for _ in 0..3 {
    for _ in 0..10 { runtime.run_turn() }
    Console.print("{runtime.process_count} alive")  // It's 5 each time.
    if runtime.read(inbox) is some(:message(:pid(pid))) { runtime.send(pid, :int(0)) }
  }

  runtime.kill(inbox, Value.of_text("shutdown"))
  Console.print("{runtime.process_count} alive")  // 0
}
