// Runs a busy server, checks its answers, and prints the time. With an argument n, the load is
// divided by n.

import actors { Builder, Clause, Expr, Label, Pattern, Pid, Program, Register, Runtime, Value }
import random { Rng }

const requests_each = 20
const batch_size = 1000
const service_count = 16

// The process with the full mailbox sleeps after this many calls, so that it lasts the whole run.
const calls_per_millisecond = 100

data Load { alive: Int, conversations: Int, unrelated: Int, calls: Int }

// Answers (caller, tag, n) with (tag, n + 1).
fn service() -> Program {
  var code = Builder.new()
  (caller, tag, n) = (code.register(), code.register(), code.register())
  top = code.here()
  code.receive(:tuple([:bind(caller), :bind(tag), :bind(n)]))
  code.send(:get(caller), :tuple([:get(tag), :add(:get(n), :int(1))]))
  code.jump(top)
  code.finish()
}

// Replaces `n` with the service's answer to it.
fn call(edit code: Builder, callee: Register, n: Register, further: [Clause] = []) {
  (tag, answered, failed) = (code.register(), code.label(), code.label())
  code.watch(:get(callee))
  code.set(tag, :new_ref)
  code.send(:get(callee), :tuple([:own_pid, :get(tag), :get(n)]))
  var clauses: List<Clause> = [
    :message(:tuple([:same(tag), :bind(n)]), answered),
    :notice(:same(callee), :any, failed),
  ]

  clauses.extend(further)
  code.select_within(clauses, milliseconds: :int(5000))
  code.place(failed)
  code.exit(:text("no_service"))
  code.place(answered)
  code.unwatch(:get(callee))
}

// About 30 instructions, with branches that depend on `n`. They crash if it's 0.
fn work(edit code: Builder, n: Register, total: Register) {
  (x, round) = (code.register(), code.register())
  (even, next, small) = (code.label(), code.label(), code.label())
  code.set(x, :add(:get(n), :divide(:int(1_000_000), :get(n))))
  code.set(round, :int(0))
  top = code.here()
  code.set(x, :remainder(:add(:multiply(:get(x), :int(31)), :get(n)), :int(1_000_003)))
  code.set(total, :subtract(:add(:get(total), :get(x)), :get(round)))
  code.set(round, :add(:get(round), :int(1)))
  code.jump_if(:get(round), :less, :int(3), top)
  code.jump_if(:remainder(:get(x), :int(2)), :equal, :int(0), even)
  code.set(x, :add(:multiply(:get(x), :int(3)), :int(1)))
  code.jump(next)
  code.place(even)
  code.set(x, :divide(:get(x), :int(2)))
  code.place(next)
  code.jump_if(:get(total), :less, :int(20_000_000), small)
  code.set(total, :subtract(:get(total), :int(20_000_000)))
  code.place(small)
  code.set(n, :add(:get(x), :get(total)))
}

fn count_up_to(edit code: Builder, count: Register, limit: Int, again: Label) {
  code.set(count, :add(:get(count), :int(1)))
  code.jump_if(:get(count), :less, :int(limit), again)
}

fn conversation() -> Program {
  var code = Builder.new()
  (inbox, callee) = (code.parameter(), code.parameter())
  (verb, n, body) = (code.register(), code.register(), code.register())
  (total, served) = (code.register(), code.register())
  (request, ping, stop) = (code.label(), code.label(), code.label())
  top = code.here()
  clauses: List<Clause> = [
    :message(:text("stop"), stop),
    :message(:tuple([:text("ping"), :bind(n)]), ping),
    :message(:tuple([:bind(verb), :bind(n), :bind(body)]), request),
  ]

  code.select_within(clauses, milliseconds: :int(30_000))
  code.exit(:text("idle"))
  code.place(ping)
  code.send(:get(n), :text("pong"))
  code.jump(top)
  code.place(request)
  work(edit code, n, total)
  call(edit code, callee, n)
  code.send(:get(inbox), :tuple([:get(verb), :get(n), :get(body)]))
  count_up_to(edit code, served, requests_each, top)
  code.place(stop)
  code.finish()
}

// Tells the inbox each new conversation's pid, and at last how many didn't end normally.
fn supervisor(load: Load, inbox: Pid, services: [Pid]) -> Program {
  var code = Builder.new()
  out = Expr.value(:pid(inbox))
  (child, callee) = (code.register(), code.register())
  (started, ended, failed) = (code.register(), code.register(), code.register())
  (chosen, normal, abnormal) = (code.label(), code.label(), code.label())
  start = code.here()
  choices = services.map(_ => code.label())
  code.branch(
    :remainder(:get(started), :int(services.size)),
    List.filled_by(services.size, index => (Pattern.int(index), choices[index])),
  )

  for index, choice in choices {
    code.place(choice)
    code.set(callee, :value(:pid(services[index])))
    code.jump(chosen)
  }

  code.place(chosen)
  code.spawn(child, conversation(), [out, :get(callee)], watch: true)
  code.send(out, :get(child))
  count_up_to(edit code, started, load.alive, start)
  wait = code.here()
  code.select([:notice(:any, :text("normal"), normal), :notice(:any, :any, abnormal)])
  code.place(abnormal)
  code.set(failed, :add(:get(failed), :int(1)))
  code.place(normal)
  code.set(ended, :add(:get(ended), :int(1)))
  code.jump_if(:get(started), :less, :int(load.conversations), start)
  code.jump_if(:get(ended), :less, :int(load.conversations), wait)
  code.send(out, :tuple([:text("failed"), :get(failed)]))
  code.finish()
}

// Counts by calling a service, and tells the inbox how far it got.
fn hoarder(load: Load) -> Program {
  var code = Builder.new()
  (inbox, callee, n, burst) = (code.parameter(), code.parameter(), code.register(), code.register())
  done = code.label()
  shutdown = Clause.message(:text("shutdown"), done)
  top = code.here()
  call(edit code, callee, n, [shutdown])
  code.jump_if(:get(n), :at_least, :int(load.calls), done)
  count_up_to(edit code, burst, calls_per_millisecond, top)
  code.set(burst, :int(0))
  code.select_within([shutdown], milliseconds: :int(1))
  code.jump(top)
  code.place(done)
  code.send(:get(inbox), :tuple([:text("calls"), :get(n)]))
  code.finish()
}

// How a conversation ends. A crash or a kill takes the place of its last request.
type Fate = normal | crash | kill

data Client { pid: Pid, requests_left: u8, fate: Fate }

type Host {
  runtime: Runtime,
  inbox: Pid,
  rng: Rng = random.new(1),
  clients: List<Client> = [],
  started: Int = 0,
  unanswered: Int = 0,
  doomed: Int = 0,
  checksum: Int = 0,
  reported_failures: Int? = none,
  reported_calls: Int? = none,
}

fn Host.send_request(edit self) {
  index = @rng.below(@clients.size)
  @clients[index].requests_left -= 1
  client = copy @clients[index]
  fate = if client.requests_left == 0 { @clients.swap_remove(index).fate } else { Fate.normal }
  if fate == :kill { return @runtime.kill(client.pid, Value.of_text("killed")) }
  n = if fate == :crash { 0 } else { 1 + @rng.below(1_000_000) }
  if fate == :normal { @unanswered += 1 }
  body = Value.of_bytes(List.filled(64, u8(n % 256)))
  @runtime.send(client.pid, Value.of_items([Value.of_text("get"), :int(n), body]))
}

fn Host.greet(edit self, pid: Pid) {
  @started += 1
  fate: Fate = if @started % 100 != 0 {
    :normal
  } else if @started % 200 == 0 {
    :kill
  } else {
    :crash
  }

  if fate != :normal { @doomed += 1 }
  @clients.push(Client { pid, requests_left: requests_each, fate })
  if @started % 10 == 3 { send_unrelated(edit @runtime, pid, 3 + @rng.below(3)) }
}

fn send_unrelated(edit runtime: Runtime, pid: Pid, count: Int) {
  for n in 0..count {
    runtime.send(pid, Value.of_items([Value.of_text("noise"), :int(n)]))
  }
}

fn Host.read_inbox(edit self) {
  while @runtime.read(@inbox) is some(:message(message)) {
    match message.items() {
      [:text(verb), :int(n), :bytes(body)] => {
        @unanswered -= 1
        @checksum = @checksum *% 31 +% (n + verb.size + body.size)
      }
      [:text("failed"), :int(count)] => @reported_failures = count
      [:text("calls"), :int(count)] => @reported_calls = count
      else => {
        :pid(pid) = message else panic("nothing else is sent to the inbox")
        @greet(pid)
      }
    }
  }
}

fn serve(load: Load) -> Host {
  var runtime = Runtime.new()
  inbox = runtime.open_inbox()
  program = service()
  services = List.filled_by(service_count, _ => runtime.spawn(program))
  _ = runtime.spawn(supervisor(load, inbox, services))
  pid = runtime.spawn(hoarder(load), [:pid(inbox), :pid(services[0])])
  send_unrelated(edit runtime, pid, load.unrelated)

  var host = Host { runtime, inbox }
  while host.reported_failures is none or host.reported_calls is none {
    for _ in 0..batch_size {
      if not host.clients.is_empty() { host.send_request() }
    }

    host.runtime.run()
    host.read_inbox()
    host.runtime.advance(1ms)
  }

  host
}

fn main() {
  divisor = Env.args().first()?.to_int() else 1
  load = Load {
    alive: 100_000 / divisor,
    conversations: 500_000 / divisor,
    unrelated: 1_000_000 / divisor,
    calls: 1_000_000 / divisor,
  }

  start = Clock.monotonic()
  host = serve(load)
  Log.line("the busy server took {Clock.monotonic() - start}")
  Console.print(
    "checksum {host.checksum}, {host.runtime.steps} steps, {host.unanswered} unanswered"
  )

  // These are what the untuned runtime gave.
  if divisor == 1 and (host.checksum, host.runtime.steps) != (3183687322827137085, 516_349_047) {
    panic("the answers or the steps have changed")
  }

  if host.started != load.conversations { panic("a conversation is missing") }
  if host.reported_failures != host.doomed { panic("a conversation ended in the wrong way") }
  if host.reported_calls != load.calls { panic("a call is missing") }
  if host.runtime.process_count != service_count + 1 { panic("a process is left over") }
}
