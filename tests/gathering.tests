// A process gathers the replies to many requests, which the host answers. Whatever the requests and
// the other mail are like, its steps have to grow with their sum, and not with their product.

import actors { Clause, Pattern, Pid, Program, Runtime, Value }
import random
import ./helpers { built, to }
import ./replies { Answered, Order, expect_gathered }

const request_count = 100
const other_count = 300

// A request's key is its tag, or has a ref that all the requests share too.
type Key = tag | with_older_session | with_newer_session

// What a message holds after its kind and its key. In all, it has one ref or up to 16 parts.
type Body = number | new_refs | nested_refs | huge

type Arrival = before_requests | before_replies | among_replies | not_at_all

// The other clauses that a select may have. A worker's reason for dying is its number.
data Endings { its_notice: Bool, any_crash: Bool, its_reason: Bool, stop: Bool }

data Plan {
  key: Key,
  is_key_split: Bool,
  endings: Endings,
  order: Order,
  reply: Body,
  other: Body,
  others_arrive: Arrival,
  reports_progress: Bool,
  answered: Answered,
  calls_in_between: Bool,
  seed: u32,
}

// Its parameter is a list of requests. For each, it reports the reply's number, or -1 if there's
// none.
fn gatherer(plan: Plan, inbox: Pid, workers: [Pid]) -> Program {
  built((edit code) => {
    (queue, key, pid, x) = (code.parameter(), code.register(), code.register(), code.register())
    (session, tag, number) = (code.register(), code.register(), code.register())
    (wait, answered, ended) = (code.label(), code.label(), code.label())
    for worker in workers { code.watch(to(worker)) }
    code.select_within([], :int(1))
    top = code.here()
    is_split = plan.is_key_split and plan.key != :tag
    parts = if is_split { Pattern.tuple([:bind(session), :bind(tag)]) } else { Pattern.bind(key) }
    code.branch(:get(queue), [(:tuple([parts, :bind(pid), :bind(number), :bind(queue)]), wait)])
    code.select([])
    code.place(wait)
    wanted = if is_split { Pattern.tuple([:same(session), :same(tag)]) } else { Pattern.same(key) }
    var clauses: List<Clause> = [
      :message(:tuple([:text("reply"), wanted, :bind(x), :any]), answered),
    ]
    if plan.endings.its_notice { clauses.push(:notice(:same(pid), :text("crash"), ended)) }
    if plan.endings.any_crash { clauses.push(:notice(:any, :text("crash"), ended)) }
    if plan.endings.its_reason { clauses.push(:notice(:any, :same(number), ended)) }
    if plan.endings.stop { clauses.insert(0, :message(:text("stop"), ended)) }
    code.select_within(clauses, :int(0))
    code.place(ended)
    code.set(x, :int(-1))
    code.place(answered)
    code.send(to(inbox), :get(x))
    if plan.calls_in_between {
      code.set(x, :new_ref)
      code.send(:own_pid, :get(x))
      code.receive(:same(x))
    }

    code.jump(top)
  })
}

fn message(edit runtime: Runtime, kind: Str, key: Value, number: Int, body: Body) -> Value {
  room = 12 - key.items().size
  var extra = Value.int(0)
  match body {
    :number => {}
    :new_refs => extra = Value.of_items(List.filled_by(room, _ => Value.ref(runtime.new_ref())))
    :nested_refs => for _ in 0..room / 2 {
      extra = Value.of_items([extra, :ref(runtime.new_ref())])
    }
    :huge => if key is :ref(_) {
      extra = key
      for _ in 0..10 { extra = Value.of_items([extra, extra]) }
    }
  }

  Value.of_items([Value.of_text(kind), key, :int(number), extra])
}

// They look just like replies.
fn others(edit runtime: Runtime, plan: Plan) -> List<Value> {
  List.filled_by(other_count, number => {
    message(edit runtime, "reply", :ref(runtime.new_ref()), number, plan.other)
  })
}

fn keys(edit runtime: Runtime, key: Key) -> List<Value> {
  older = Value.ref(runtime.new_ref())
  tags = List.filled_by(request_count, _ => Value.ref(runtime.new_ref()))
  newer = Value.ref(runtime.new_ref())
  match key {
    :tag => tags
    :with_older_session => tags.map(tag => Value.of_items([older, tag]))
    :with_newer_session => tags.map(tag => Value.of_items([newer, tag]))
  }
}

// Returns the requests' keys, and the mail in the order that it comes.
fn keys_and_mail(edit runtime: Runtime, plan: Plan) -> (List<Value>, List<Value>) {
  var rng = random.new(plan.seed), mail = List<Value>(), replies = List<Value>()
  if plan.others_arrive == :before_requests { mail = others(edit runtime, plan) }
  asked = keys(edit runtime, plan.key)
  for number, key in asked {
    if plan.reports_progress {
      mail.push(message(edit runtime, "progress", key, 0, plan.reply))
    }

    if plan.answered.has(number) {
      replies.push(message(edit runtime, "reply", key, number, plan.reply))
    }
  }

  plan.order.arrange(edit replies, edit rng)
  if plan.others_arrive == :before_replies { mail.append(others(edit runtime, plan)) }
  if plan.others_arrive == :among_replies {
    for other in others(edit runtime, plan) { replies.insert(rng.below(replies.size), other) }
  }

  (asked, mail + replies)
}

test "gathering takes steps in proportion to the requests plus the mail" (plan: Plan) {
  var runtime = Runtime.new([1, 7, 2000][plan.seed % 3])
  inbox = runtime.open_inbox()
  workers = List.filled_by(request_count, _ => runtime.open_inbox())
  (asked, mail) = keys_and_mail(edit runtime, plan)
  var queue = Value.int(0)
  for number, key in reverse asked {
    queue = Value.of_items([key, :pid(workers[number]), :int(number), queue])
  }

  pid = runtime.spawn(gatherer(plan, inbox, workers), [queue])
  runtime.run()

  // No clause takes this notice, so it stays in front of all the mail.
  runtime.kill(workers[1], Value.of_text("normal"))
  for each in mail { runtime.send(pid, each) }
  before = runtime.steps
  runtime.advance(1ms)
  runtime.run()
  expect_gathered(edit runtime, pid, inbox, plan.answered, request_count, 1 + mail.size)
  expect runtime.steps - before <= 25 * request_count + 3 * mail.size
}
