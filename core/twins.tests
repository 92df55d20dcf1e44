// Gives the same random programs and calls to the runtime and to the plain one in plain/. They have
// to agree on everything that a host can see, down to the count of steps.

import random
import ./builder { Builder }
import ./bytecode { Program }
import ./plain/runtime as plain
import ./random_programs { Dice, random_gatherer, random_program }
import ./runtime { Runtime, age_runtime, audit }
import ./values { Pid, Value }

type Programs { tuned: Program, plain: Program }

type Twins {
  dice: Dice,
  tuned: Runtime,
  plain: plain.Runtime,
  programs: List<Programs> = [],
  inboxes: List<Pid> = [],

  // How many processes had died in each slot after the first two, when the test began.
  age: u32 = 0,
}

fn Twins.pid(edit self) -> Pid {
  pid = @dice.pid()
  if pid.slot < 2 { pid } else { Pid { ..pid, generation: pid.generation + @age } }
}

fn Twins.age_slots(edit self) {
  for _ in 0..6 { expect @tuned.open_inbox() == @plain.open_inbox() }
  for pid in reverse @plain.pids()[2..] {
    @tuned.kill(pid, :int(0))
    @plain.kill(pid, :int(0))
  }

  age_runtime(edit @tuned, @age)
  @plain.age(@age)
}

fn Twins.add_program(edit self) {
  seed = @dice.below(1 << 40)
  @programs.push(Programs {
    tuned: random_program(seed, @programs.last()?.tuned).finish(),
    plain: Program { code: Frozen.of(random_program(seed, @programs.last()?.plain).assemble()) },
  })
}

fn Twins.open_inbox(edit self) {
  inbox = @tuned.open_inbox()
  expect @plain.open_inbox() == inbox
  @inboxes.push(inbox)
}

fn Twins.spawn(edit self) {
  programs = @dice.one_of(@programs)
  arguments: List<Value> = [:pid(@pid()), @dice.value()]
  expect @tuned.spawn(programs.tuned, arguments) == @plain.spawn(programs.plain, arguments)
}

fn Twins.send(edit self, to: Pid, message: Value) {
  @tuned.send(to, message)
  @plain.send(to, message)
}

// A process can make a value that's too large for `==`, and then its text is cut short.
fn expect_same(a: Value, b: Value) { expect "{a}" == "{b}" and ("{a}".contains("...") or a == b) }

// It answers any calls that it finds.
fn Twins.read(edit self, inbox: Pid, limit: Int) {
  for _ in 0..limit {
    match (@tuned.read(inbox), @plain.read(inbox)) {
      (none, none) => return
      (:message(a), :message(b)) => {
        expect_same(a, b)
        if a.items() is [:pid(caller), tag, x] { @send(caller, Value.of_items([tag, x])) }
      }
      (:notice(a, a_reason), :notice(b, b_reason)) => {
        expect a == b
        expect_same(a_reason, b_reason)
      }
      else => panic("the inboxes have different kinds of mail")
    }
  }
}

// What the host does, and how often.
table Act      | weight: Size {
  send         | 6
  spawn        | 2
  kill         | 1
  watch        | 2
  unwatch      | 1
  give         | 1
  free         | 1
  dismiss      | 1
  advance      | 3
  next_timeout | 1
  make         | 1
  read         | 2
  run          | 5
}

fn Twins.act(edit self, kind: Act) {
  (pid, inbox) = (@pid(), @dice.one_of(@inboxes))
  match kind {
    :send => for _ in 0..@dice.one_of([1, 1, 2, 12]) { @send(pid, @dice.value()) }
    :spawn => @spawn()
    :kill => if pid.slot > 0 {
      reason = @dice.value()
      @tuned.kill(pid, reason)
      @plain.kill(pid, reason)
    }
    :watch => {
      @tuned.watch(inbox, pid)
      @plain.watch(inbox, pid)
    }
    :unwatch => {
      @tuned.unwatch(inbox, pid)
      @plain.unwatch(inbox, pid)
    }
    :give => if pid.slot > 0 {
      owner = @pid()
      @tuned.give(pid, owner)
      @plain.give(pid, owner)
    }
    :free => {
      @tuned.free(pid)
      @plain.free(pid)
    }
    :dismiss => {
      reason = @dice.value()
      @tuned.dismiss(pid, reason)
      @plain.dismiss(pid, reason)
    }
    :advance => {
      elapsed = @dice.below(6) * 500us
      @tuned.advance(elapsed)
      @plain.advance(elapsed)
    }
    :next_timeout => expect @tuned.next_timeout() == @plain.next_timeout()
    :make => if @dice.below(4) == 0 {
      @open_inbox()
    } else {
      expect @tuned.new_ref() == @plain.new_ref()
    }
    :read => @read(inbox, @dice.below(30))
    :run => for _ in 0..@dice.below(12) { expect @tuned.run_turn() == @plain.run_turn() }
  }

  audit(@tuned)
  expect @tuned.steps == @plain.steps and @tuned.process_count == @plain.process_count
  expect @tuned.is_alive(pid) == @plain.is_alive(pid)
  expect @tuned.owner_of(pid) == @plain.owner_of(pid)
  expect @tuned.mail_count(pid) == @plain.mail_count(pid)
}

// Words are released by hand, so this checks that each was, and just once.
fn Twins.finish(edit self) {
  for inbox in copy @inboxes { @read(inbox, 200) }
  for pid in @plain.pids() {
    expect @tuned.mail_count(pid) == @plain.mail_count(pid)
    @tuned.kill(pid, :int(0))
    @plain.kill(pid, :int(0))
  }

  expect not @tuned.scheduler.holds_values()
}

fn compare(seed: Int, age: u32 = 0) {
  var dice = Dice { rng: random.new(seed), is_narrow: seed % 3 == 0 }
  budget = dice.one_of([1, 2, 5, 7, 13, 30, 61, 200])
  var twins = Twins { dice, tuned: Runtime.new(budget), plain: plain.Runtime.new(budget), age }
  for _ in 0..2 { twins.open_inbox() }
  if age > 0 { twins.age_slots() }
  for _ in 0..3 { twins.add_program() }
  for _ in 0..5 { twins.spawn() }
  acts = Act.all.flat_map(act => List.filled(act.weight, act))
  for _ in 0..172 { twins.act(twins.dice.one_of(acts)) }
  twins.finish()
}

test "the runtime does just what the plain one does" (seed: u32) { compare(seed) }

// A busy slot gets this far in minutes.
test "both runtimes agree on pids that are too old to fit in a word" (seed: u32) {
  compare(seed, age: (1 << 28) - seed % 2)
}

test "both runtimes agree on a fixed set of programs" {
  set_time_limit(120s)
  for seed in 0..500 { compare(seed) }
}

fn compare_gatherers(seed: Int, is_narrow: Bool) {
  var dice = Dice { rng: random.new(seed), is_narrow }
  budget = dice.one_of([1, 7, 61, 200])
  var twins = Twins { dice, tuned: Runtime.new(budget), plain: plain.Runtime.new(budget) }
  for _ in 0..8 { twins.open_inbox() }
  code = random_gatherer(seed, is_narrow)
  pid = twins.tuned.spawn(code.finish())
  expect twins.plain.spawn(Program { code: Frozen.of(code.assemble()) }) == pid
  for round in 0..30 {
    for _ in 0..if round % 15 == 0 { 50 } else { twins.dice.below(3) } {
      twins.send(pid, twins.dice.tagged())
    }

    if round % 4 == 3 {
      (victim, reason) = (twins.inboxes[1 + round / 4], twins.dice.tagged())
      twins.tuned.kill(victim, reason)
      twins.plain.kill(victim, reason)
    }

    for _ in 0..=100 / budget { expect twins.tuned.run_turn() == twins.plain.run_turn() }
    twins.act(:advance)
    twins.read(twins.inboxes[0], 100)
  }

  twins.finish()
}

test "both runtimes agree on searches of a long mailbox for one ref after another" (seed: u32) {
  compare_gatherers(seed, is_narrow: false)
}

test "both runtimes agree on searches of a long mailbox whose mail mostly shares refs" (seed: u32) {
  compare_gatherers(seed, is_narrow: true)
}

test "both runtimes agree on inboxes that all watch each other" (seed: u32) {
  dice = Dice { rng: random.new(seed) }
  var twins = Twins { dice, tuned: Runtime.new(), plain: plain.Runtime.new() }
  for _ in 0..8 { twins.open_inbox() }
  for _ in 0..8 {
    for _ in 0..40 { twins.act(twins.dice.one_of([Act.watch, :watch, :unwatch])) }
    twins.act(:kill)
    twins.open_inbox()
    twins.act(:read)
  }

  twins.finish()
}

test "both runtimes agree on inboxes that own and watch each other" (seed: u32) {
  dice = Dice { rng: random.new(seed) }
  var twins = Twins { dice, tuned: Runtime.new(), plain: plain.Runtime.new() }
  for _ in 0..8 {
    while twins.plain.process_count < 8 { twins.open_inbox() }
    alive = twins.plain.pids()
    for _ in 0..20 {
      (a, b) = (twins.dice.one_of(alive), twins.dice.one_of(alive))
      if a.slot > 0 and twins.dice.below(2) == 0 {
        twins.tuned.give(a, b)
        twins.plain.give(a, b)
      } else {
        twins.tuned.watch(a, b)
        twins.plain.watch(a, b)
      }
    }

    for _ in 0..7 {
      twins.act(twins.dice.one_of([Act.give, :free, :kill, :dismiss, :send, :read]))
    }
  }

  twins.finish()
}

test "both runtimes tell watchers in the same order, even of a process that watched itself" {
  var code = Builder.new(), tuned = Runtime.new(), original = plain.Runtime.new()
  (inbox, first, next) = (tuned.open_inbox(), Pid { slot: 1, generation: 0 }, code.label())
  code.watch(:value(:pid(first)))
  code.select([:notice(:any, :any, next)])
  code.place(next)
  code.send(:value(:pid(original.open_inbox())), :own_pid)
  program = code.finish()
  for _ in 0..4 { expect tuned.spawn(program) == original.spawn(program) }
  var twins = Twins { dice: Dice { rng: random.new(0) }, tuned, plain: original, inboxes: [inbox] }
  for _ in 0..2 {
    twins.tuned.run()
    twins.plain.run()
    twins.tuned.kill(first, :int(0))
    twins.plain.kill(first, :int(0))
  }

  expect twins.tuned.mail_count(inbox) == 3
  twins.finish()
}
