// Makes random values and programs. Most registers are used for one kind of value, so that a
// process usually runs for a while before it crashes, and there are few enough values that they
// meet.

import random { Rng }
import ./builder { Builder, Clause, Expr, Label }
import ./bytecode { Pattern, Program, Register, Relation }
import ./values { Pid, Ref, Value }

// Narrow dice make very few different values, so that patterns often match.
pub data Dice { rng: Rng, is_narrow: Bool = false }

pub fn Dice.below(edit self, limit: Int) -> Int { @rng.below(limit) }

pub fn Dice.one_of<T: Copy + Owned>(edit self, choices: [T]) -> T { choices[@below(choices.size)] }

// It's small, or else near a size at which integers might be handled differently.
pub fn Dice.int(edit self) -> Int {
  if @is_narrow { return @below(2) }
  if @below(12) > 0 { return @below(8) - 2 }
  edge = @one_of([1000, 1 << 30, 1 << 31, 1 << 32, 1 << 61, 1 << 62, Int.max_value() - 1])
  if @below(2) == 0 { edge + (@below(3) - 1) } else { -edge - @below(3) }
}

fn Dice.text(edit self) -> Text {
  if @is_narrow { return "shutdown" }
  texts: List<Text> = ["a", "a", "", "a\0", "normal", "seven é", "7 bytes", "shutdown"]
  if @below(12) == 0 { "x".repeat(600) + @one_of(texts) } else { @one_of(texts) }
}

// It may be alive, dead or yet to be started.
pub fn Dice.pid(edit self) -> Pid {
  generation: u32 = @one_of([0, 0, 0, 0, 0, 0, 0, 0, 1, 1, 2, 0x1000_0000])
  Pid { slot: u32(@below(8)), generation }
}

pub fn Dice.value(edit self, depth: Int = 2) -> Value {
  match @below(if depth == 0 { 8 } else { 14 }) {
    0..=2 => :int(@int())
    3 | 4 => Value.of_text(@text())
    5 => Value.of_bytes(@text().into_bytes())
    6 => :pid(@pid())
    7 => :ref(Ref { serial: 1 + @below(@one_of([4, 40])) })
    else => Value.of_items(List.filled_by(@tuple_size(), _ => @value(depth - 1)))
  }
}

// It's one of a few refs, so that requests and mail meet.
fn Dice.tag(edit self) -> Value {
  :ref(Ref { serial: 1 + @below(if @is_narrow { 2 } else { 24 }) })
}

// A tag, a pair of them, or seldom too many to list. Narrow dice tell keys apart by a number.
fn Dice.key(edit self) -> Value {
  if @is_narrow and @below(4) > 0 { return Value.of_items([@tag(), :int(@below(12))]) }
  match @below(24) {
    0 => Value.of_items(List.filled_by(33, index => Value.ref(Ref { serial: 1 + index % 3 })))
    1..=4 => Value.of_items([:ref(Ref { serial: 1 + @below(2) }), @tag()])
    else => @tag()
  }
}

pub fn Dice.tagged(edit self) -> Value {
  Value.of_items([@key(), if @below(4) == 0 { @key() } else { :int(@below(3)) }])
}

// Watches some processes, and then keeps asking for tagged mail, and reporting what it gets.
pub fn random_gatherer(seed: Int, is_narrow: Bool) -> Builder {
  var dice = Dice { rng: random.new(seed), is_narrow }, code = Builder.new()
  (pid, key, other, x) = (code.register(), code.register(), code.register(), code.register())
  for slot in 1..8 {
    code.watch(:value(:pid(Pid { slot: u32(slot), generation: 0 })))
  }

  top = code.here()
  for _ in 0..20 {
    next = code.label()
    code.set(pid, :value(:pid(dice.pid())))
    for register in [key, other] { code.set(register, :value(dice.key())) }
    wanted: Pattern = dice.one_of([:bind(x), :int(0), :int(3), :same(other), :value(dice.tag())])
    var clauses: List<Clause> = [:message(:tuple([:same(key), wanted]), next)]
    for _ in 0..dice.below(3) {
      clauses.push(dice.one_of([
        Clause.message(:tuple([:bind(x), :same(other)]), next),
        :message(:text("stop"), next),
        :notice(:same(pid), :int(0), next),
        :notice(:bind(x), :int(0), next),
        :notice(:bind(x), :tuple([:same(key), :any]), next),
      ]))
    }

    code.select_within(clauses, :int(dice.below(5) / 4))
    code.place(next)
    code.send(:value(:pid(Pid { slot: 0, generation: 0 })), :get(x))
  }

  code.jump(top)
  code
}

fn Dice.tuple_size(edit self) -> Int {
  if @is_narrow or @below(4) > 0 { 2 } else { @one_of([0, 1, 3, 3, 8, 9]) }
}

type Author {
  dice: Dice,
  code: Builder,
  child: Program?,
  ints: List<Register>,
  pids: List<Register>,
  others: List<Register>,
  labels: List<Label>,
}

// The program's parameters are a pid and any value.
pub fn random_program(seed: Int, take child: Program?) -> Builder {
  var dice = Dice { rng: random.new(seed) }, code = Builder.new()
  for _ in 0..dice.one_of([0, 0, 0, 0, 0, 58, 250]) { _ = code.register() }
  pids: List<Register> = [code.parameter(), code.register()]
  var others: List<Register> = [code.parameter(), code.register(), code.register()]
  ints = List.filled_by(3, _ => code.register())

  // This takes a temporary, which a stray register from another builder could then name.
  code.jump_if(:own_pid, :equal, :int(0), code.here())
  if dice.below(10) == 0 { others.push(Register { index: ints[2].index + 1 }) }
  code.set(pids[1], :own_pid)
  labels = List.filled_by(2 + dice.below(12), _ => code.label())
  var author = Author { dice, code, child, ints, pids, others, labels }

  // Some bugs only show if a few kinds of statement are repeated.
  kinds = List.filled_by(author.dice.one_of([3, 5, 20]), _ => author.dice.below(22))
  for label in labels {
    author.code.place(label)
    author.statement(author.dice.one_of(kinds))
    if author.dice.below(5) == 0 { author.report() }
  }

  if author.dice.below(5) > 0 { author.code.jump(labels[0]) }
  author.code
}

fn Author.statement(edit self, kind: Int) {
  match kind {
    0..=2 => @code.set(@register(@ints), @arithmetic(1 + @dice.below(3)))
    3 => @code.set(@register(@others), @expr(2))
    4 => @count()
    5 => @code.jump_if(@arithmetic(@dice.below(2)), @relation(), @arithmetic(0), @label())
    6 => @code.jump_if(@expr(1), @dice.one_of([Relation.equal, :unequal]), @expr(1), @label())
    7 => @code.branch(@expr(2), List.filled_by(@dice.below(4), _ => (@pattern(2), @label())))
    8 | 9 => @code.send(@pid(), @expr(2))
    10 | 11 => @report()
    12..=14 => @select(List.filled_by(@dice.below(4), _ => @clause()))
    15 => @call()
    16 => @answer()
    17 => if @dice.below(3) > 0 { @code.watch(@pid()) } else { @code.unwatch(@pid()) }
    18 => @spawn()
    19 => if @dice.below(4) > 0 { @code.give(@pid(), @pid()) } else { @code.free(@pid()) }
    20 => {
      if @dice.below(2) == 0 { @spawn() }
      @code.dismiss(@pid(), @expr(1))
    }
    else => if @dice.below(4) > 0 { @code.kill(@pid(), @expr(1)) } else { @code.exit(@expr(1)) }
  }
}

// Sends some registers to the first inbox.
fn Author.report(edit self) {
  items = List.filled_by(1 + @dice.below(4), _ => Expr.get(@any_register()))
  @code.send(:value(:pid(Pid { slot: 0, generation: 0 })), :tuple(items))
}

fn Author.count(edit self) {
  counter = @register(@ints)
  @code.set(counter, :add(:get(counter), :int(@dice.int())))
  @code.jump_if(:get(counter), @relation(), @arithmetic(0), @label())
}

fn Author.select(edit self, clauses: [Clause]) {
  match @dice.below(6) {
    0 | 1 => @code.select(clauses)
    2 => @code.select_within(clauses, @arithmetic(@dice.below(2)))
    else => @code.select_within(clauses, :int(@dice.int()))
  }
}

fn Author.call(edit self) {
  (callee, tag, next) = (@register(@pids), @register(@others), @code.label())
  @code.watch(:get(callee))
  @code.set(tag, :new_ref)
  @code.send(:get(callee), :tuple([:own_pid, :get(tag), @expr(1)]))
  var clauses: List<Clause> = [
    :message(:tuple([:same(tag), :bind(@register(@others))]), next),
    :notice(:same(callee), @pattern(0), @label()),
  ]

  if @dice.below(2) == 0 { clauses.push(@clause()) }
  @select(clauses)
  @code.place(next)
  @code.unwatch(:get(callee))
}

fn Author.answer(edit self) {
  (caller, tag, top) = (@register(@pids), @register(@others), @code.here())
  @code.receive(:tuple([:bind(caller), :bind(tag), :bind(@register(@others))]))
  @code.send(:get(caller), :tuple([:get(tag), @expr(1)]))
  if @dice.below(2) == 0 { @code.jump(top) }
}

fn Author.spawn(edit self) {
  (pid, arguments, watch) = (@register(@pids), [@pid(), @expr(1)], @dice.below(3) > 0)
  owned = @dice.below(2) == 0
  if copy @child is some(child) and @dice.below(4) > 0 {
    @code.spawn(pid, child, arguments, watch, owned)
  } else {
    @code.spawn_copy(pid, arguments, watch, owned)
  }
}

fn Author.label(edit self) -> Label { @dice.one_of(@labels) }

fn Author.relation(edit self) -> Relation { @dice.one_of(Relation.all) }

fn Author.any_register(edit self) -> Register { @dice.one_of(@ints + @pids + @others) }

fn Author.register(edit self, take usual: List<Register>) -> Register {
  if @dice.below(50) == 0 { @any_register() } else { @dice.one_of(usual) }
}

fn Author.pid(edit self) -> Expr {
  match @dice.below(5) {
    0 => :own_pid
    1 | 2 => :value(:pid(@dice.pid()))
    else => :get(@register(@pids))
  }
}

fn Author.arithmetic(edit self, depth: Int) -> Expr {
  if depth == 0 {
    return if @dice.below(2) == 0 { :int(@dice.int()) } else { :get(@register(@ints)) }
  }

  var left = @arithmetic(depth - 1), right = @arithmetic(@dice.one_of([0, 0, depth - 1]))
  if @dice.below(4) == 0 { swap(edit left, edit right) }
  match @dice.below(if right is :int(_) or @dice.below(4) == 0 { 8 } else { 5 }) {
    0 | 1 => :add(left, right)
    2 => :subtract(left, right)
    3 | 4 => :multiply(left, right)
    5 => :divide(left, right)
    else => :remainder(left, right)
  }
}

fn Author.expr(edit self, depth: Int) -> Expr {
  match @dice.below(if depth == 0 { 9 } else { 15 }) {
    0..=3 => :get(@any_register())
    4 | 5 => :value(@dice.value())
    6 => :own_pid
    7 => :new_ref
    8 => @arithmetic(1)
    else => :tuple(List.filled_by(@dice.tuple_size(), _ => @expr(depth - 1)))
  }
}

fn Author.pattern(edit self, depth: Int) -> Pattern {
  match @dice.below(if depth == 0 { 10 } else { 10 + 6 * depth }) {
    0 | 1 => :any
    2..=4 => :bind(@register(@others))
    5 | 6 => :same(@any_register())
    7 => :int(@dice.int())
    8 => :text(@dice.text())
    9 => :value(@dice.value())
    else => :tuple(List.filled_by(@dice.tuple_size(), _ => @pattern(depth - 1)))
  }
}

fn Author.clause(edit self) -> Clause {
  match @dice.below(8) {
    0 => :notice(@pattern(0), @pattern(1), @label())
    1 => :notice(:value(:pid(@dice.pid())), @pattern(0), @label())
    else => :message(@pattern(2), @label())
  }
}
