// Many processes at once, preempted, killed and dismissed at any point.

import actors { Mail, Pid, Program, Runtime, Value }
import random
import ./helpers { built, to }

const messages_each = 20

// Sends (its pid, 0), (its pid, 1) and so on to each listener, and then crashes.
fn talker(listeners: [Pid]) -> Program {
  built((edit code) => {
    count = code.register()
    top = code.here()
    for listener in listeners { code.send(to(listener), :tuple([:own_pid, :get(count)])) }
    code.set(count, :add(:get(count), :int(1)))
    code.jump_if(:get(count), :less, :int(messages_each), top)
    code.set(count, :divide(:int(1), :int(0)))
  })
}

// Watches each pid that it's sent as (pid), and passes all else on to a log. Messages from the
// last pid that it watched are picked out ahead of the rest.
fn listener(log: Pid) -> Program {
  built((edit code) => {
    (favorite, pid, x) = (code.register(), code.register(), code.register())
    (watch, report) = (code.label(), code.label())
    top = code.here()
    code.set(pid, :get(favorite))
    code.select_within([:message(:tuple([:same(favorite), :bind(x)]), report)], :int(0))
    code.select([
      :message(:tuple([:bind(favorite)]), watch),
      :message(:tuple([:bind(pid), :bind(x)]), report),
      :notice(:bind(pid), :bind(x), report),
    ])

    code.place(watch)
    for _ in 0..2 { code.watch(:get(favorite)) }
    code.jump(top)
    code.place(report)
    code.send(to(log), :tuple([:get(pid), :get(x)]))
    code.jump(top)
  })
}

type SmallBudget = Int where 1 <= it <= 40

test "everyone hears each talker in order, and then once of its death" (
  budget: SmallBudget,
  seed: u32,
) {
  var runtime = Runtime.new(budget), rng = random.new(seed)
  logs = List.filled_by(3, _ => runtime.open_inbox())
  listeners = logs.map(log => runtime.spawn(listener(log)))
  program = talker(listeners)
  var talkers = List<Pid>(), killed = Set<Pid>()
  boss = runtime.open_inbox()
  for _ in 0..8 {
    pid = runtime.spawn(program)
    talkers.push(pid)
    runtime.give(pid, boss)
    for watcher in listeners {
      runtime.send(watcher, Value.of_items([:pid(pid)]))
      for _ in 0..rng.below(20) {
        before = runtime.steps
        runtime.run_turn()
        expect runtime.steps - before <= budget
      }
    }

    if rng.chance(0.5) {
      victim = talkers[rng.below(talkers.size)]
      if runtime.is_alive(victim) { killed.add(victim) }
      runtime.kill(victim, Value.of_text("killed"))
    } else if rng.chance(0.25) {
      killed.extend(talkers.filter(each => runtime.is_alive(each)))
      runtime.dismiss(boss, Value.of_text("killed"))
      expect not talkers.any(each => runtime.is_alive(each))
    }
  }

  runtime.run()
  expect runtime.process_count == 7
  for log in logs {
    var heard = Map<Pid, List<Value>>()
    while runtime.read(log) is some(:message(report)) {
      [:pid(pid), x] = report.items() else panic("a listener sends nothing else")
      heard.get_or_insert(pid, []).push(x)
    }

    for pid in talkers {
      count = heard[pid].size - 1
      expect heard[pid][..count] == List.filled_by(count, number => Value.int(number))
      expect count == messages_each or killed.has(pid)
      reason = Value.of_text(if killed.has(pid) { "killed" } else { "division_by_zero" })
      expect heard[pid][count] == reason or heard[pid][count] is :text("no_process")
    }
  }
}
