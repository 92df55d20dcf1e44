// A client asks a server to divide 100 by a few numbers. One of them crashes the server, and the
// client hears why. A greeting that it had no use for is still in its mailbox afterward.

import actors { Builder, Program, Runtime, Value }

// Answers (caller, tag, divisor) with (tag, 100 / divisor).
fn server() -> Program {
  var code = Builder.new()
  (caller, tag, divisor) = (code.register(), code.register(), code.register())
  top = code.here()
  code.receive(:tuple([:bind(caller), :bind(tag), :bind(divisor)]))
  code.send(:get(caller), :tuple([:get(tag), :divide(:int(100), :get(divisor))]))
  code.jump(top)
  code.finish()
}

// Tries the divisors 2, 1, 0 and so on until the server dies, and reports to its parameter.
fn client() -> Program {
  var code = Builder.new()
  out = code.parameter()
  (child, tag, divisor, x) = (code.register(), code.register(), code.register(), code.register())
  (ask, answered, died) = (code.label(), code.label(), code.label())
  code.spawn(child, server(), watch: true)
  code.set(divisor, :int(2))

  // Only the reply can hold the new tag, so older mail isn't even looked at.
  code.place(ask)
  code.set(tag, :new_ref)
  code.send(:get(child), :tuple([:own_pid, :get(tag), :get(divisor)]))
  code.select([
    :message(:tuple([:same(tag), :bind(x)]), answered),
    :notice(:same(child), :bind(x), died),
  ])

  code.place(answered)
  code.send(:get(out), :tuple([:text("answer"), :get(x)]))
  code.set(divisor, :subtract(:get(divisor), :int(1)))
  code.jump(ask)

  code.place(died)
  code.send(:get(out), :tuple([:text("the server died"), :get(x)]))
  code.receive(:bind(x))
  code.send(:get(out), :tuple([:text("still in the mailbox"), :get(x)]))
  code.finish()
}

fn main() {
  var runtime = Runtime.new()
  inbox = runtime.open_inbox()
  pid = runtime.spawn(client(), [:pid(inbox)])
  runtime.watch(inbox, pid)
  runtime.send(pid, Value.of_text("hello"))
  runtime.run()

  while runtime.read(inbox) is some(mail) {
    match mail {
      :message(value) => Console.print("{value}")
      :notice(_, reason) => Console.print("the client ended: {reason}")
    }
  }
}
