// Compares the runtime with a plain model of one process, whose mailbox is a list that's searched
// from the start every time. Scripts and mail are random, from few enough values that they meet.

import actors { Builder, Clause, Expr, Mail, Pattern, Pid, Program, Register, Runtime, Value }
import random { Rng }
import ./helpers { built, to }

const register_count = 3

// How many times a script is run, so that each receive is come back to.
const passes = 12

type Shape = any | bind(Int) | same(Int) | literal(Value) | tuple(List<Shape>)
type Wanted = message(Shape) | notice(Shape, Shape)

// Each receive reports the clause that matched, or -1 if its time ran out, and all the registers.
type Statement =
  | set(Int, Value)
  | new_ref(Int)
  | send_to_self(Value, Int)
  | watch(Pid)
  | unwatch(Pid)
  | receive(List<Wanted>, Int)

type Model {
  script: List<Statement>,
  done: Int = 0,
  registers: List<Value> = List.filled(register_count, Value.int(0)),
  mailbox: List<Mail> = [],
  watched: Set<Pid> = Set(),
  dead: Set<Pid> = Set(),
  time_left: Int? = none,
  reports: List<Mail> = [],

  // It's only used to make refs, which come out the same as the real runtime's.
  refs: Runtime = Runtime.new(),
}

fn Model.run(edit self) {
  while @done < passes * @script.size {
    match copy @script[@done % @script.size] {
      :set(register, value) => @registers[register] = value
      :new_ref(register) => @registers[register] = :ref(@refs.new_ref())
      :send_to_self(value, register) => {
        @mailbox.push(:message(Value.of_items([@registers[register], value])))
      }
      :watch(pid) => if @watched.add(pid) and @dead.has(pid) {
        @mailbox.push(:notice(pid, Value.of_text("no_process")))
      }
      :unwatch(pid) => {
        @watched.swap_remove(pid)
        @mailbox.retain(mail => not (mail is :notice(dead, _) and dead == pid))
      }
      :receive(clauses, limit) => {
        if @time_left is none { @time_left = limit }
        clause = @take_oldest(clauses) else {
          if @time_left == 0 { -1 } else { return }
        }

        @time_left = none
        @reports.push(:message(Value.of_items([:int(clause), Value.of_items(@registers)])))
      }
    }

    @done += 1
  }
}

fn Model.take_oldest(edit self, clauses: [Wanted]) -> Int? {
  for position in 0..@mailbox.size {
    for index, wanted in clauses {
      var after = copy @registers
      is_match = match (wanted, @mailbox[position]) {
        (:message(shape), :message(value)) => fits(shape, value, @registers, edit after)
        (:notice(who, why), :notice(pid, reason)) => {
          fits(who, :pid(pid), @registers, edit after) and fits(why, reason, @registers, edit after)
        }
        else => false
      }

      if not is_match { continue }
      if @mailbox.remove(position) is :notice(pid, _) { @watched.swap_remove(pid) }
      @registers = after
      return index
    }
  }

  none
}

fn fits(shape: Shape, value: Value, before: [Value], edit after: [Value]) -> Bool {
  match shape {
    :any => true
    :bind(register) => {
      after[register] = value
      true
    }
    :same(register) => value == before[register]
    :literal(literal) => value == literal
    :tuple(parts) => {
      if value is not :tuple(_) or value.items().size != parts.size { return false }
      for index, part in parts {
        if not fits(part, value.items()[index], before, edit after) { return false }
      }

      true
    }
  }
}

fn pattern_of(shape: Shape, registers: [Register]) -> Pattern {
  match shape {
    :any => :any
    :bind(register) => :bind(registers[register])
    :same(register) => :same(registers[register])
    :literal(:int(number)) => :int(number)
    :literal(:text(text)) => :text(text.value)
    :literal(value) => :value(value)
    :tuple(parts) => :tuple(parts.map(part => pattern_of(part, registers)))
  }
}

fn compile(script: [Statement], out: Pid) -> Program {
  built((edit code) => {
    (registers, pass) = (List.filled_by(register_count, _ => code.register()), code.register())
    top = code.here()
    for statement in script {
      match statement {
        :set(register, value) => code.set(registers[register], :value(value))
        :new_ref(register) => code.set(registers[register], :new_ref)
        :send_to_self(value, register) => {
          code.send(:own_pid, :tuple([:get(registers[register]), :value(value)]))
        }
        :watch(pid) => code.watch(to(pid))
        :unwatch(pid) => code.unwatch(to(pid))
        :receive(clauses, limit) => compile_receive(edit code, clauses, limit, registers, out)
      }
    }

    code.set(pass, :add(:get(pass), :int(1)))
    code.jump_if(:get(pass), :less, :int(passes), top)
    code.select([])
  })
}

fn compile_receive(edit code: Builder, all: [Wanted], limit: Int, registers: [Register], out: Pid) {
  (labels, end) = (all.map(_ => code.label()), code.label())
  clauses = List.filled_by(all.size, index => match all[index] {
    :message(shape) => Clause.message(pattern_of(shape, registers), labels[index])
    :notice(who, why) => {
      Clause.notice(pattern_of(who, registers), pattern_of(why, registers), labels[index])
    }
  })

  code.select_within(clauses, :int(limit))
  for clause in -1..all.size {
    if clause >= 0 { code.place(labels[clause]) }
    code.send(to(out), :tuple([:int(clause), :tuple(registers.map(each => Expr.get(each)))]))
    code.jump(end)
  }

  code.place(end)
}

// Tagging dice mostly make and ask for pairs that start with a ref, so that a mailbox is indexed.
type Dice { rng: Rng, pids: List<Pid>, refs: List<Value>, is_tagging: Bool }

fn Dice.register(edit self) -> Int { @rng.below(register_count) }

fn Dice.pid(edit self) -> Pid { @pids[@rng.below(@pids.size)] }

fn Dice.ref(edit self) -> Value { @refs[@rng.below(@refs.size)] }

fn Dice.mail(edit self) -> Value {
  if not @is_tagging { return @value() }
  many = Value.of_items(List.filled_by(@rng.below(40), _ => @ref()))
  Value.of_items([@ref(), if @rng.below(8) == 0 { many } else { @value() }])
}

fn Dice.value(edit self) -> Value {
  match @rng.below(10) {
    0..=2 => :int(@rng.below(2))
    3 => Value.of_text("a")
    4 => :pid(@pid())
    5 | 6 => @ref()
    else => Value.of_items([@value(), @value()])
  }
}

fn Dice.shape(edit self) -> Shape {
  match @rng.below(12) {
    0 => :any
    1 | 2 => :bind(@register())
    3..=6 => :same(@register())
    7 | 8 => :literal(@value())
    else => :tuple([@shape(), @shape()])
  }
}

fn Dice.wanted(edit self) -> Wanted {
  if @is_tagging and @rng.below(3) > 0 {
    return :message(:tuple([
      if @rng.below(2) == 0 { :literal(@ref()) } else { :same(0) },
      @shape(),
    ]))
  }

  match @rng.below(6) {
    0 => :notice(@shape(), @shape())
    1 => :notice(:literal(:pid(@pid())), :bind(@register()))
    else => :message(@shape())
  }
}

fn Dice.statement(edit self) -> Statement {
  if @is_tagging and @rng.below(4) == 0 { return :set(0, @ref()) }
  match @rng.below(12) {
    0 | 1 => :set(@register(), @value())
    2 => :new_ref(@register())
    3 | 4 => :send_to_self(@value(), @register())
    5 | 6 => :watch(@pid())
    7 => :unwatch(@pid())
    else => :receive(List.filled_by(1 + @rng.below(3), _ => @wanted()), @rng.below(3))
  }
}

fn compare_with_model(seed: Int, is_tagging: Bool = false) {
  // The refs in the mail are from another runtime, so some turn up before this one has made them.
  var runtime = Runtime.new([1, 2, 7, 2000][seed % 4]), elsewhere = Runtime.new()
  out = runtime.open_inbox()
  var dice = Dice {
    rng: random.new(seed),
    pids: List.filled_by(3, _ => runtime.open_inbox()),
    refs: List.filled_by(if is_tagging { 10 } else { 5 }, _ => Value.ref(elsewhere.new_ref())),
    is_tagging,
  }

  var model = Model { script: List.filled_by(1 + dice.rng.below(10), _ => dice.statement()) }
  pid = runtime.spawn(compile(model.script, out))
  for _ in 0..60 {
    match dice.rng.below(10) {
      0..=3 => for _ in 0..dice.rng.below(12) {
        message = dice.mail()
        runtime.send(pid, message)
        model.mailbox.push(:message(message))
      }
      4 => {
        (victim, reason) = (dice.pid(), dice.mail())
        runtime.kill(victim, reason)
        if model.dead.add(victim) and model.watched.has(victim) {
          model.mailbox.push(:notice(victim, reason))
        }
      }
      else => {
        runtime.advance(1ms)
        if model.time_left is some(left) { model.time_left = left - 1 }
      }
    }

    runtime.run()
    model.run()
    for report in model.reports.take() { expect runtime.read(out) == report }
    expect runtime.read(out) is none and runtime.mail_count(pid) == model.mailbox.size
  }
}

test "receives, watches and timeouts agree with a plain model" (batch: u32) {
  for index in 0..4 { compare_with_model(4 * Int(batch) + index) }
}

test "receives agree with a plain model on mail that's full of refs" (batch: u32) {
  for index in 0..4 { compare_with_model(4 * Int(batch) + index, is_tagging: true) }
}

test "receives, watches and timeouts agree with a plain model on a fixed set of scripts" {
  set_time_limit(120s)
  for seed in 0..1000 { compare_with_model(seed) }
}
