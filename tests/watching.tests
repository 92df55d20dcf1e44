import actors { Builder, Expr, Runtime, Value }
import ./helpers { built, drain, output, sleeper, to }

// Reports all mail from here on.
fn report_all(edit code: Builder, out: Expr) {
  (x, message, notice) = (code.register(), code.label(), code.label())
  top = code.here()
  code.select([:message(:bind(x), message), :notice(:any, :bind(x), notice)])
  code.place(notice)
  code.set(x, :tuple([:text("died"), :get(x)]))
  code.place(message)
  code.send(out, :get(x))
  code.jump(top)
}

test "a watcher gets one notice, after the last message, however often it watches" {
  worker = built((edit code) => {
    parent = code.parameter()
    for number in 1..=2 { code.send(:get(parent), :int(number)) }
    code.exit(:int(3))
  })

  lines = output((edit code, out) => {
    child = code.register()
    code.spawn(child, worker, [:own_pid], watch: true)
    for _ in 0..9 { code.watch(:get(child)) }
    report_all(edit code, out)
  })

  expect lines == ["1", "2", `("died", 3)`]
}

table fault(reason: Str) -> Expr {
  "overflow"         => :add(:int(Int.max_value()), :int(1))
  "division_by_zero" => :remainder(:int(1), :int(0))
  "not_an_int"       => :multiply(:int(1), :text("2"))
  "not_a_pid"        => :int(1)
  else               => :own_pid
}

test "a crash ends only that process, and its watchers hear why" {
  reason = each("overflow", "division_by_zero", "not_an_int", "not_a_pid", "normal")
  var runtime = Runtime.new()
  inboxes = [runtime.open_inbox(), runtime.open_inbox()]
  pid = runtime.spawn(built((edit code) => code.send(fault(reason), :int(0))))
  for inbox in inboxes { runtime.watch(inbox, pid) }
  runtime.run()
  for inbox in inboxes {
    expect drain(edit runtime, inbox) == ["{pid} died: \"{reason}\""]
  }
}

test "watching a process that's already dead gives a notice at once" {
  var runtime = Runtime.new()
  (inbox, dead) = (runtime.open_inbox(), runtime.open_inbox())
  runtime.kill(dead, :int(0))
  _ = runtime.open_inbox()
  for _ in 0..2 {
    for _ in 0..3 { runtime.watch(inbox, dead) }
    expect drain(edit runtime, inbox) == ["{dead} died: \"no_process\""]
  }
}

test "no notice is received after an unwatch, even if it had already come" {
  is_dead_first = each(false, true)
  lines = output((edit code, out) => {
    child = code.register()
    code.spawn(child, sleeper(), watch: true)
    code.send(:own_pid, :int(1))
    if is_dead_first { code.kill(:get(child), :int(0)) }
    code.send(:own_pid, :int(2))
    code.unwatch(:get(child))
    code.kill(:get(child), :int(0))
    report_all(edit code, out)
  })

  expect lines == ["1", "2"]
}

test "a message can't pass for a notice, nor a notice for a message" {
  lines = output((edit code, out) => {
    (child, x, next) = (code.register(), code.register(), code.label())
    for reason in ["first", "second"] {
      code.spawn(child, sleeper(), watch: true)
      code.send(:own_pid, :tuple([:get(child), :text("forged")]))
      code.kill(:get(child), :text(reason))
    }

    code.select([:notice(:same(child), :bind(x), next)])
    code.place(next)
    code.send(out, :get(x))
    for _ in 0..3 { code.receive(:any) }
    code.send(out, :text("took a notice for a message"))
  })

  expect lines == [`"second"`]
}

test "a dead watcher's notice doesn't go to the process that takes its slot" {
  var runtime = Runtime.new()
  (watcher, target) = (runtime.open_inbox(), runtime.open_inbox())
  for pid in [target, watcher] { runtime.watch(watcher, pid) }
  runtime.kill(watcher, :int(0))
  heir = runtime.open_inbox()
  runtime.kill(target, :int(0))
  expect runtime.read(heir) is none
}

test "a process hears when the host closes an inbox" {
  var runtime = Runtime.new()
  (log, connection) = (runtime.open_inbox(), runtime.open_inbox())
  _ = runtime.spawn(built((edit code) => {
    code.watch(to(connection))
    report_all(edit code, to(log))
  }))

  runtime.run()
  runtime.kill(connection, Value.of_text("hung up"))
  runtime.run()
  expect drain(edit runtime, log) == [`("died", "hung up")`]
}

test "unwatching a dead process doesn't end the watch of one that took its place" {
  var runtime = Runtime.new(each(1, 2000))
  (inbox, other, dead) = (runtime.open_inbox(), runtime.open_inbox(), runtime.open_inbox())
  runtime.kill(dead, :int(0))
  successor = runtime.open_inbox()
  runtime.watch(other, successor)
  _ = runtime.spawn(built((edit code) => {
    (reason, told) = (code.register(), code.label())
    code.watch(to(successor))
    code.unwatch(to(dead))
    code.select([:notice(:any, :bind(reason), told)])
    code.place(told)
    code.send(to(inbox), :get(reason))
  }))

  runtime.run()
  runtime.kill(successor, :int(7))
  runtime.run()
  expect drain(edit runtime, inbox) == ["7"]
}

test "when most of a crowd has unwatched, just those that are left get a notice" {
  var runtime = Runtime.new(each(1, 2, 2000))
  pid = runtime.spawn(sleeper())
  inboxes = Map.of(List.filled_by(100, index => index + 1), n => (n, runtime.open_inbox()))
  for _, inbox in inboxes { runtime.watch(inbox, pid) }
  for n, inbox in inboxes {
    if n is not 1 | 50 | 100 { runtime.unwatch(inbox, pid) }
  }

  runtime.watch(inboxes[2], pid)
  runtime.kill(pid, :int(0))
  for n, inbox in inboxes {
    expect drain(edit runtime, inbox) == if n is 1 | 2 | 50 | 100 { ["{pid} died: 0"] } else { [] }
  }
}

test "watching the dead again only brings a new notice once the last has been read" {
  var runtime = Runtime.new(each(1, 2, 2000))
  (inbox, pid) = (runtime.open_inbox(), runtime.spawn(sleeper()))
  runtime.watch(inbox, pid)
  runtime.kill(pid, Value.of_text("x"))
  runtime.watch(inbox, pid)
  expect drain(edit runtime, inbox) == ["{pid} died: \"x\""]
  for _ in 0..2 { runtime.watch(inbox, pid) }
  expect drain(edit runtime, inbox) == ["{pid} died: \"no_process\""]
}
