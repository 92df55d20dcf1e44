// The host gives processes to owners, and ends or dismisses them.

import actors { Pid, Runtime, Value }
import ./helpers { built, drain, notices, sleeper, to }

// An inbox watches all the pids, which are a mix of waiting processes and other inboxes.
fn watched(edit runtime: Runtime, inbox: Pid, count: Int) -> List<Pid> {
  inbox_parity = each(0, 1)
  List.filled_by(count, index => {
    pid = if index % 2 == inbox_parity { runtime.open_inbox() } else { runtime.spawn(sleeper()) }
    runtime.watch(inbox, pid)
    pid
  })
}

test "a family ends from its newest, each before its owner, and spares the first's owner" {
  var runtime = Runtime.new()
  inbox = runtime.open_inbox()
  [top, a, b, c, d, e] = watched(edit runtime, inbox, 6) else panic("there are six")
  for (pid, owner) in [(a, top), (b, a), (c, a), (d, b), (e, b)] { runtime.give(pid, owner) }
  runtime.kill(a, Value.of_text("x"))
  expect runtime.process_count == 2 and runtime.is_alive(top) and runtime.mail_count(top) == 0
  expect drain(edit runtime, inbox) == notices([c, e, d, b], a, "x")
  expect runtime.owner_of(a) is none and runtime.owner_of(b) is none
}

test "giving a process to its present owner doesn't make it the newest, but freeing it first does" {
  var runtime = Runtime.new()
  (inbox, is_freed) = (runtime.open_inbox(), each(false, true))
  [a, b, c] = watched(edit runtime, inbox, 3) else panic("there are three")
  for pid in [b, c] { runtime.give(pid, a) }
  if is_freed { runtime.free(b) }
  runtime.give(b, a)
  runtime.kill(a, Value.of_text("x"))
  expect drain(edit runtime, inbox) == notices(if is_freed { [b, c] } else { [c, b] }, a, "x")
}

test "a process that owns itself leaves its old owner, and dies once" {
  var runtime = Runtime.new()
  inbox = runtime.open_inbox()
  [a, b, c] = watched(edit runtime, inbox, 3) else panic("there are three")
  for (pid, owner) in [(b, a), (c, b), (b, b)] { runtime.give(pid, owner) }
  expect runtime.owner_of(b) == b
  for pid in [a, b] { runtime.kill(pid, Value.of_text("x")) }
  expect drain(edit runtime, inbox) == notices([], a, "x") + notices([c], b, "x")
}

test "giving a dead process does nothing, and giving one to the dead ends its family" {
  var runtime = Runtime.new()
  inbox = runtime.open_inbox()
  [b, d, z] = watched(edit runtime, inbox, 3) else panic("there are three")
  runtime.give(d, b)
  if each(false, true) { runtime.give(b, d) }
  runtime.kill(z, Value.of_text("x"))
  expect drain(edit runtime, inbox) == notices([], z, "x")
  heir = runtime.open_inbox()
  runtime.give(z, b)
  runtime.give(z, z)
  expect runtime.read(inbox) is none and runtime.process_count == 4

  runtime.send(inbox, :int(1))
  runtime.give(b, z)
  expect runtime.process_count == 2 and runtime.is_alive(heir)
  expect drain(edit runtime, inbox)
    == ["1"] + [d, b].map(pid => "{pid} died: (\"owner_died\", \"no_process\")")
}

test "a later process isn't taken for a dead owner, or for what that owned" {
  var runtime = Runtime.new()
  inbox = runtime.open_inbox()
  [top, a, b] = watched(edit runtime, inbox, 3) else panic("there are three")
  for (pid, owner) in [(a, top), (b, a)] { runtime.give(pid, owner) }
  runtime.kill(a, :int(0))
  heirs = [runtime.open_inbox(), runtime.open_inbox()]
  expect heirs.all(heir => runtime.owner_of(heir) is none)
  runtime.kill(top, :int(0))
  expect runtime.process_count == 3

  for heir in heirs { runtime.give(heir, inbox) }
  for dead in [a, b] { runtime.free(dead) }
  expect heirs.all(heir => runtime.owner_of(heir) == inbox) and runtime.owner_of(a) is none
  runtime.kill(heirs[each(0, 1)], :int(0))
  expect runtime.process_count == 2
}

test "the first reason is wrapped once, even if it's about an owner itself" {
  var runtime = Runtime.new()
  inbox = runtime.open_inbox()
  [a, b] = watched(edit runtime, inbox, 2) else panic("there are two")
  runtime.give(b, a)
  runtime.kill(a, Value.of_items([Value.of_text("owner_died"), :int(7)]))
  expect drain(edit runtime, inbox)[0] == "{b} died: (\"owner_died\", (\"owner_died\", 7))"
}

test "a process that kills its owner's owner takes no further step" {
  var runtime = Runtime.new(each(1, 2000))
  inbox = runtime.open_inbox()
  [a, b] = watched(edit runtime, inbox, 2) else panic("there are two")
  c = runtime.spawn(built((edit code) => {
    code.send(to(inbox), :text("before"))
    code.kill(to(a), :text("x"))
    code.send(to(inbox), :text("after"))
  }))

  runtime.watch(inbox, c)
  for (pid, owner) in [(b, a), (c, b)] { runtime.give(pid, owner) }
  runtime.run()
  expect drain(edit runtime, inbox) == [`"before"`] + notices([c, b], a, "x")
  expect runtime.process_count == 1
}

test "a dismissal wraps its reason just once, and leaves the process its place in its family" {
  var runtime = Runtime.new()
  inbox = runtime.open_inbox()
  [top, older, a, newer, b, c, d] = watched(edit runtime, inbox, 7) else panic("there are seven")
  for pid in [older, a, newer] { runtime.give(pid, top) }
  for (pid, owner) in [(b, a), (c, b), (d, c)] { runtime.give(pid, owner) }
  reason = Value.of_items([Value.of_text("owner_died"), :int(7)])
  runtime.send(inbox, :int(1))
  for _ in 0..2 { runtime.dismiss(a, reason) }
  expect drain(edit runtime, inbox)
    == ["1"] + [d, c].map(pid => "{pid} died: (\"owner_died\", {reason})") + ["{b} died: {reason}"]
  runtime.kill(top, Value.of_text("x"))
  expect drain(edit runtime, inbox) == notices([newer, a, older], top, "x")
}

test "a process keeps its mail, its watches and its time limit when its helpers are dismissed" {
  var runtime = Runtime.new(each(1, 2000))
  (inbox, helper, other) = (runtime.open_inbox(), runtime.open_inbox(), runtime.open_inbox())
  a = runtime.spawn(built((edit code) => {
    for pid in [helper, other] { code.watch(to(pid)) }
    code.select_within([], milliseconds: :int(10))
    (x, report) = (code.register(), code.label())
    top = code.here()
    code.select([:message(:bind(x), report), :notice(:any, :bind(x), report)])
    code.place(report)
    code.send(to(inbox), :get(x))
    code.jump(top)
  }))

  runtime.give(helper, a)
  runtime.run()
  runtime.advance(4ms)
  runtime.send(a, :int(1))
  runtime.dismiss(a, :int(2))
  runtime.kill(other, :int(3))
  runtime.run()
  expect runtime.next_timeout() == 6ms and runtime.read(inbox) is none
  runtime.advance(6ms)
  runtime.run()
  expect drain(edit runtime, inbox) == ["1", "2", "3"]
}

test "dismissing a dead process's helpers doesn't end those of a later one" {
  var runtime = Runtime.new()
  inbox = runtime.open_inbox()
  [z] = watched(edit runtime, inbox, 1) else panic("there's one")
  runtime.kill(z, Value.of_text("x"))
  expect drain(edit runtime, inbox) == notices([], z, "x")
  [n, h] = watched(edit runtime, inbox, 2) else panic("there are two")
  runtime.give(h, n)
  runtime.dismiss(z, Value.of_text("x"))
  expect runtime.read(inbox) is none and runtime.owner_of(h) == n and runtime.process_count == 3
}

test "a process that owns itself isn't its own helper" {
  var runtime = Runtime.new()
  inbox = runtime.open_inbox()
  [a, b, c] = watched(edit runtime, inbox, 3) else panic("there are three")
  for pid in each([a, b, c], [b, a, c], [b, c, a]) { runtime.give(pid, a) }
  runtime.dismiss(a, Value.of_text("x"))
  expect drain(edit runtime, inbox) == notices([], c, "x") + notices([], b, "x")
  expect runtime.owner_of(a) == a and runtime.process_count == 2
}

test "in a ring, a process doesn't outlive the owner that it dismisses, unless it's freed first" {
  var runtime = Runtime.new()
  (inbox, is_freed) = (runtime.open_inbox(), each(false, true))
  [a, b, c, d, e, f, g, h] = watched(edit runtime, inbox, 8) else panic("there are eight")
  for pid in [b, c, d, e] { runtime.give(pid, a) }
  for (pid, owner) in [(f, d), (a, d), (g, d), (h, b)] { runtime.give(pid, owner) }
  if is_freed { runtime.free(a) }
  runtime.dismiss(a, Value.of_text("x"))
  expect runtime.is_alive(a) == is_freed and runtime.process_count == 1 + Int(is_freed)
  branches = if is_freed {
    [notices([], e, "x"), notices([g, f], d, "x"), notices([], c, "x"), notices([h], b, "x")]
  } else {
    [notices([], e, "x"), notices([g], c, "x"), notices([h], b, "x"), notices([a, f], d, "x")]
  }

  expect drain(edit runtime, inbox) == branches.flat_map(branch => branch)
}

test "when a dismissal goes round a ring, an older helper still has the given reason" {
  var runtime = Runtime.new(each(1, 2, 2000))
  inbox = runtime.open_inbox()
  [a, b, c, d, e] = watched(edit runtime, inbox, 5) else panic("there are five")
  for (pid, owner) in [(b, a), (c, a), (d, a), (e, b), (a, c)] { runtime.give(pid, owner) }
  runtime.dismiss(a, Value.of_text("x"))
  expect drain(edit runtime, inbox)
    == notices([], d, "x") + notices([e], b, "x") + notices([a], c, "x")
  expect runtime.is_alive(inbox) and runtime.process_count == 1
}
