// A process gathers replies that share a ref with much other mail. Wherever the ref and the number
// stand in a reply, its steps have to grow with the sum of the requests and the mail, and not with
// their product.

import actors { Builder, Clause, Pattern, Pid, Program, Register, Runtime, Value }
import random
import ./helpers { built, drain, to }
import ./replies { Answered, Order, expect_gathered }

const request_count = 256

// Where a message has its ref and its label. Each has a body too, which no clause compares.
type Layout = flat | label_first | pair | wide | deep | after_the_body

// What tells apart the replies that share a ref.
type Label = number | huge_number | text | second_ref

// How a clause names them. A program that has constants has a receive for each request.
type Naming = registers | one_register_if_paired | constants

// The mail that's never taken. It has the requests' refs, and often their labels.
type Clutter = nothing | other_labels | other_kind | labels_in_the_body | second_answers

data Plan {
  layout: Layout,
  label: Label,
  naming: Naming,
  clutter: Clutter,
  order: Order,
  has_many_jobs: Bool,
  has_large_body: Bool,
  can_be_canceled: Bool,
  can_be_stopped: Bool,
  answered: Answered,
  seed: u32,
}

data Request { job: Value, label: Value }

// The items after a message's kind and before its answer, as values or as patterns.
fn laid_out<T: Copy + Owned>(
  layout: Layout,
  job: T,
  label: T,
  body: T,
  tuple: fn(List<T>) -> T,
) -> List<T> {
  match layout {
    :flat => [job, label, body]
    :label_first => [label, job, body]
    :pair => [tuple([job, label]), body]
    :wide => [job] + List.filled(40, body) + [label]
    :deep => {
      var nested = copy label
      for _ in 0..40 { nested = tuple([nested]) }
      [job, nested, body]
    }
    :after_the_body => [tuple([body, job]), tuple([body, label])]
  }
}

fn Plan.message(self, kind: Str, request: Request, body: Value, answer: Int) -> Value {
  items = laid_out(@layout, request.job, request.label, body, parts => Value.of_items(parts))
  Value.of_items([Value.of_text(kind)] + items + [Value.int(answer)])
}

fn literal(value: Value) -> Pattern {
  match value {
    :int(number) => :int(number)
    :text(text) => :text(text.value)
    else => :value(value)
  }
}

fn Plan.parts(self, job: Pattern, label: Pattern) -> List<Pattern> {
  laid_out(@layout, job, label, Pattern.any, parts => Pattern.tuple(parts))
}

// Reports the answer of the reply that has these parts, or -1 if there's none.
fn Plan.ask(self, edit code: Builder, parts: [Pattern], x: Register, inbox: Pid) {
  next = code.label()
  var clauses: List<Clause> = [
    :message(:tuple([Pattern.text("reply")] + parts + [Pattern.bind(x)]), next),
  ]

  if @can_be_canceled {
    clauses.push(:message(:tuple([Pattern.text("cancel")] + parts), next))
  }

  // Each clause with no ref looks at all the mail once, so only a loop can afford one.
  if @can_be_stopped and @naming != :constants { clauses.push(:message(:text("stop"), next)) }
  code.set(x, :int(-1))
  code.select_within(clauses, :int(0))
  code.place(next)
  code.send(to(inbox), :get(x))
}

fn Plan.is_key_whole(self) -> Bool { @naming == :one_register_if_paired and @layout == :pair }

fn Plan.gatherer(self, requests: [Request], inbox: Pid) -> Program {
  built((edit code) => {
    (queue, key, x) = (code.register(), code.register(), code.register())
    (job, label, wait) = (code.register(), code.register(), code.label())
    var stack = Value.int(0)
    for request in reverse requests {
      stack = Value.of_items([Value.of_items([request.job, request.label]), stack])
    }

    if @naming == :constants {
      for request in requests {
        @ask(edit code, @parts(:value(request.job), literal(request.label)), x, inbox)
      }
    } else {
      code.set(queue, :value(stack))
    }

    top = code.here()
    is_whole = @is_key_whole()
    first = if is_whole { Pattern.bind(key) } else { Pattern.tuple([:bind(job), :bind(label)]) }
    code.branch(:get(queue), [(:tuple([first, :bind(queue)]), wait)])
    code.select([])
    code.place(wait)
    parts: List<Pattern> = if is_whole {
      [:same(key), :any]
    } else {
      @parts(:same(job), :same(label))
    }

    @ask(edit code, parts, x, inbox)
    code.jump(top)
  })
}

// If there are many jobs, they all use the same labels.
fn Plan.requests(self, edit runtime: Runtime) -> List<Request> {
  jobs = List.filled_by(if @has_many_jobs { 16 } else { 1 }, _ => Value.ref(runtime.new_ref()))
  labels: List<Value> = List.filled_by(request_count / jobs.size, number => match @label {
    :number => :int(number)
    :huge_number => :int(Int.max_value() - (number << 40))
    :text => Value.of_text("request {number}")
    :second_ref => :ref(runtime.new_ref())
  })

  jobs.flat_map(job => labels.map(label => Request { job, label }))
}

fn Plan.mail(self, requests: [Request]) -> List<Value> {
  body = if @has_large_body {
    Value.of_items(List.filled_by(300, n => Value.int(n)))
  } else {
    :int(0)
  }

  var clutter = List<Value>(), replies = List<Value>(), seconds = List<Value>()
  for number, request in requests {
    stray = Request { ..request, label: :int(-1 - number) }
    match @clutter {
      :nothing => {}
      :other_labels => clutter.push(@message("reply", stray, body, -2))
      :other_kind => clutter.push(@message("progress", request, body, -2))
      :labels_in_the_body => clutter.push(@message("reply", stray, request.label, -2))
      :second_answers => if @answered.has(number) {
        seconds.push(@message("reply", request, body, -2))
      }
    }

    if @answered.has(number) { replies.push(@message("reply", request, body, number)) }
  }

  var rng = random.new(@seed)
  @order.arrange(edit replies, edit rng)
  clutter + replies + seconds
}

fn expect_linear(plan: Plan) {
  var runtime = Runtime.new([1, 7, 2000][plan.seed % 3])
  inbox = runtime.open_inbox()
  requests = plan.requests(edit runtime)
  (pid, mail) = (runtime.spawn(plan.gatherer(requests, inbox)), plan.mail(requests))
  for message in mail { runtime.send(pid, message) }
  runtime.run()
  expect_gathered(edit runtime, pid, inbox, plan.answered, request_count, mail.size)

  // Comparing with a key that's a pair takes a step for each of its parts.
  steps_per_look = if plan.is_key_whole() { 2 } else { 1 }
  expect runtime.steps <= 10 * request_count + 10 * steps_per_look * mail.size
}

test "gathering by a shared ref takes steps in proportion to the requests plus the mail" (
  plan: Plan,
) {
  expect_linear(plan)
}

test "gathering scrambled replies by a pair in one register takes steps in proportion to the mail" {
  expect_linear(Plan {
    layout: :pair,
    label: :number,
    naming: :one_register_if_paired,
    clutter: :nothing,
    order: :scrambled,
    has_many_jobs: false,
    has_large_body: false,
    can_be_canceled: false,
    can_be_stopped: false,
    answered: :all_requests,
    seed: 1,
  })
}

test "replies that share a ref are told apart by names that only differ after 300 bytes" {
  var runtime = Runtime.new(each(1, 2, 2000))
  (inbox, job) = (runtime.open_inbox(), Value.ref(runtime.new_ref()))
  var names = Value.int(0), mail = List<Value>()
  for n in 100..200 {
    name = Value.of_text("x".repeat(300) + "{n}")
    names = Value.of_items([name, names])
    mail.push(Value.of_items([job, name, :int(n)]))
  }

  program = built((edit code) => {
    (tag, stack) = (code.parameter(), code.parameter())
    (name, x, wait) = (code.register(), code.register(), code.label())
    top = code.here()
    code.branch(:get(stack), [(:tuple([:bind(name), :bind(stack)]), wait)])
    code.select([])
    code.place(wait)
    code.receive(:tuple([:same(tag), :same(name), :bind(x)]))
    code.send(to(inbox), :get(x))
    code.jump(top)
  })

  pid = runtime.spawn(program, [job, names])
  for message in mail { runtime.send(pid, message) }
  runtime.run()
  expect drain(edit runtime, inbox) == List.filled_by(100, index => "{199 - index}")
  expect runtime.mail_count(pid) == 0
}
