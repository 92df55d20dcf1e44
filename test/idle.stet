// Leaves many processes idle, at full size, and checks that they keep little memory.
//
// The argument is the number of supervisors. 1,000 take over a minute, so that's left to slow/.

import actors { Builder, Mail, Pattern, Pid, Program, Runtime, Value }
import tasks
import ./helpers { built }

fn within_megabytes<E: Copy>(limit: Int, name: Str, job: concurrent fn() fails E) {
  start = Clock.monotonic()
  tasks.isolated(limits: tasks.Limits { memory: limit * 1_000_000 }, job) catch _ {
    panic("{name}: it took too much memory, or didn't finish")
  }

  Console.print("{name}: under {limit} MB, in {Clock.monotonic() - start}")
}

fn handle_large_requests(budget: Int, unread: Int) {
  handler = built((edit code) => {
    x = code.register()
    top = code.here()
    code.receive(:tuple([:text("req"), :bind(x)]))
    code.jump_if(:get(x), :equal, :int(0), top)
    code.jump(top)
  })

  var runtime = Runtime.new(budget)
  for n in 0..10_000 {
    pid = runtime.spawn(handler)
    for _ in 0..unread { runtime.send(pid, :int(0)) }
    body = Value.of_bytes(List.filled(100_000, u8(n % 256)))
    runtime.send(pid, Value.of_items([Value.of_text("req"), body]))
    runtime.run()
    if runtime.mail_count(pid) != unread { panic("the wrong mail is left") }
  }
}

fn catch_up_with_many_patterns() {
  program = built((edit code) => {
    start = code.label()
    code.jump(start)
    code.branch(:own_pid, List.filled_by(1000, n => (Pattern.int(n), start)))
    code.place(start)
    code.receive(:text("go"))
    code.select([:message(:any, code.here())])
  })

  var runtime = Runtime.new()
  for _ in 0..100_000 {
    pid = runtime.spawn(program)
    for n in 0..10 { runtime.send(pid, :int(n)) }
    runtime.send(pid, Value.of_text("go"))
    runtime.run()
    if runtime.mail_count(pid) != 0 { panic("some mail is left") }
  }
}

const child_count = 50_000
const kept_children = 10

// Tells the logger each child's pid, and then reads their notices. All but the first 10 end in 1
// ms.
fn supervisor(logger: Pid) -> Program {
  (lasting, brief) =
    (built((edit code) => code.select([])), built((edit code) => code.select_within([], :int(1))))
  built((edit code) => {
    (child, count) = (code.register(), code.register())
    for (program, total) in [(lasting, kept_children), (brief, child_count)] {
      top = code.here()
      code.spawn(child, program, watch: true, owned: true)
      code.send(:value(:pid(logger)), :get(child))
      code.set(count, :add(:get(count), :int(1)))
      code.jump_if(:get(count), :less, :int(total), top)
    }

    code.select([:notice(:any, :any, code.here())])
  })
}

fn read_all(edit runtime: Runtime, inbox: Pid) -> List<Mail> {
  var mail = List<Mail>()
  while runtime.read(inbox) is some(each) { mail.push(each) }
  mail
}

// Returns the children that are left.
fn supervise(edit runtime: Runtime, pid: Pid, logger: Pid) -> List<Pid> {
  runtime.run()
  children = read_all(edit runtime, logger).map(mail => {
    :message(:pid(child)) = mail else panic("a notice came too soon")
    child
  })

  for child in children { runtime.watch(logger, child) }
  runtime.advance(1ms)
  runtime.run()
  if read_all(edit runtime, logger).size != child_count - kept_children {
    panic("a notice is missing")
  }

  if runtime.mail_count(pid) != 0 { panic("a notice wasn't read") }
  children[..kept_children]
}

fn outlive_logged_children(supervisor_count: Int) {
  var runtime = Runtime.new(), families = List<(Pid, List<Pid>)>()
  logger = runtime.open_inbox()
  program = supervisor(logger)
  for _ in 0..supervisor_count {
    pid = runtime.spawn(program)
    families.push((pid, supervise(edit runtime, pid, logger)))
  }

  if runtime.process_count != 1 + supervisor_count * (1 + kept_children) {
    panic("the wrong processes are left")
  }

  reason = Value.of_items([Value.of_text("owner_died"), :int(0)])
  for (pid, children) in families {
    runtime.kill(pid, :int(0))
    if read_all(edit runtime, logger)
        != children.reversed().map(child => Mail.notice(child, reason)) {
      panic("a notice is missing or doubled")
    }
  }
}

fn main() {
  for (budget, unread) in [(2000, 1), (1, 0), (1, 1), (2, 0), (2, 1)] {
    within_megabytes(20, "large requests, with a budget of {budget} and {unread} unread", () => {
      handle_large_requests(budget, unread)
    })
  }

  within_megabytes(80, "a program with 1,000 patterns", () => catch_up_with_many_patterns())
  count = Env.args().first()?.to_int() else 100
  within_megabytes(50, "{count} logged supervisors", () => outlive_logged_children(count))
}
