// A loop takes work from among mail that it turns down. Whatever its other clauses are, and
// wherever the notices stand, it has to pass over what it has already turned down.

import actors { Clause, Pattern, Pid, Program, Register, Runtime, Value }
import random
import ./helpers { built, drain, to }

const work_count = 100
const data_count = 400
const helper_count = 3

// Whose notices a clause is for. `each_in_turn` names another helper on each pass.
type Who = same | value | each_in_turn | anyone

// None of these is a helper's reason. The last two count as changed on each pass.
type Why = text | tuple | same | pass_number | large_key

data Plan {
  first: (Who, Why),
  second: (Who, Why),
  needs_a_ref: Bool,
  are_notices_first: Bool,
  is_work_late: Bool,
  seed: u32,
}

data Registers {
  helper: Register,
  current: Register,
  key: Register,
  large: Register,
  count: Register,
}

// A clause for anyone's notice searches again when its key changes, so this gives it one that
// doesn't.
fn Registers.reason(self, who: Who, why: Why) -> Pattern {
  match why {
    :text => :text("error")
    :tuple => :tuple([:text("error"), :any])
    :pass_number if who != :anyone => :same(@count)
    :large_key if who != :anyone => :same(@large)
    else => :same(@key)
  }
}

// Reports each piece of work.
fn worker(plan: Plan, job: Value, helpers: [Pid], inbox: Pid) -> Program {
  built((edit code) => {
    registers = Registers {
      helper: code.register(),
      current: code.register(),
      key: code.register(),
      large: code.register(),
      count: code.register(),
    }

    (x, work, failed) = (code.register(), code.label(), code.label())
    for helper in helpers { code.watch(to(helper)) }
    code.set(registers.helper, to(helpers[0]))
    code.set(registers.current, to(helpers[1]))
    code.set(registers.key, :text("a long reason"))
    code.set(registers.large, :text("x".repeat(5000)))
    code.select_within([], :int(1))
    var clauses: List<Clause> = [:message(:tuple([:text("work"), :value(job), :bind(x)]), work)]
    for (who, why) in [plan.first, plan.second] {
      pid: Pattern = match who {
        :same => :same(registers.helper)
        :value => :value(:pid(helpers[2]))
        :each_in_turn => :same(registers.current)
        :anyone => :any
      }

      clauses.push(:notice(pid, registers.reason(who, why), failed))
    }

    top = code.here()
    code.select(clauses)
    code.place(work)
    code.send(to(inbox), :get(x))
    code.set(registers.count, :add(:get(registers.count), :int(1)))
    code.set(registers.current, to(helpers[1]))
    code.jump_if(:remainder(:get(registers.count), :int(2)), :equal, :int(0), top)
    code.set(registers.current, to(helpers[2]))
    code.jump(top)
    code.place(failed)
  })
}

test "a loop's steps grow with its work plus the mail that it leaves, notices included" (
  plan: Plan,
) {
  var runtime = Runtime.new([1, 7, 2000][plan.seed % 3]), rng = random.new(plan.seed)
  inbox = runtime.open_inbox()
  helpers = List.filled_by(helper_count, _ => runtime.open_inbox())
  job = if plan.needs_a_ref { Value.ref(runtime.new_ref()) } else { Value.int(0) }
  pid = runtime.spawn(worker(plan, job, helpers, inbox))
  runtime.run()
  deaths = helpers.map(_ => if plan.are_notices_first { 0 } else { rng.below(data_count) })
  for number in 0..data_count {
    for index, helper in helpers {
      if deaths[index] == number { runtime.kill(helper, Value.of_text("normal")) }
    }

    runtime.send(pid, Value.of_items([Value.of_text("data"), job, :int(number)]))
  }

  runtime.advance(1ms)
  before = runtime.steps
  for number in 0..work_count {
    if plan.is_work_late { runtime.run() }
    runtime.send(pid, Value.of_items([Value.of_text("work"), job, :int(number)]))
  }

  runtime.run()
  expect drain(edit runtime, inbox) == List.filled_by(work_count, number => "{number}")
  expect runtime.mail_count(pid) == helper_count + data_count
  expect runtime.steps - before <= 15 * work_count + data_count
}

test "a loop takes a notice that it had turned down, once its key has come to match" {
  var runtime = Runtime.new(each(1, 2, 2000))
  (inbox, helper) = (runtime.open_inbox(), runtime.open_inbox())
  pid = runtime.spawn(built((edit code) => {
    (watched, count, x) = (code.register(), code.register(), code.register())
    (work, ended) = (code.label(), code.label())
    code.set(watched, to(helper))
    code.watch(:get(watched))
    top = code.here()
    code.select([
      :message(:tuple([:text("work"), :bind(x)]), work),
      :notice(:same(watched), :same(count), ended),
    ])

    code.place(work)
    code.send(to(inbox), :get(x))
    code.set(count, :add(:get(count), :int(1)))
    code.jump(top)
    code.place(ended)
    code.send(to(inbox), :text("notice"))
    rest = code.here()
    code.receive(:bind(x))
    code.send(to(inbox), :get(x))
    code.jump(rest)
  }))

  runtime.run()
  runtime.kill(helper, :int(3))
  unread = List.filled_by(100, n => Value.of_items([Value.of_text("data"), :int(n)]))
  jobs = List.filled_by(5, n => Value.of_items([Value.of_text("work"), :int(n)]))
  for message in unread + jobs { runtime.send(pid, message) }
  runtime.run()
  expect drain(edit runtime, inbox)
    == ["0", "1", "2", `"notice"`] + (unread + jobs[3..]).map(message => "{message}")
  expect runtime.mail_count(pid) == 0
}
