# actors
A bytecode runtime for many tiny processes that share nothing. You build each program by calls, and
the processes take turns on a budget of steps. A process waits for a message of a certain shape and
leaves the others for later. It can watch another to hear of its death, and own others so that they
end with it. The package uses no threads, clock or I/O, so the same calls always give the same run.

Add it to your project with `stet add PATH_TO_THIS_FOLDER local/actors`, and then:

```stet
import local/actors { Builder, Runtime, Value }

fn main() {
  // A process that answers ("double", caller, n) with 2n.
  var code = Builder.new()
  (caller, n) = (code.register(), code.register())
  top = code.here()
  code.receive(:tuple([:text("double"), :bind(caller), :bind(n)]))
  code.send(:get(caller), :multiply(:get(n), :int(2)))
  code.jump(top)

  var runtime = Runtime.new()
  doubler = runtime.spawn(code.finish())
  inbox = runtime.open_inbox()
  runtime.send(doubler, Value.of_text("this stays in the mailbox"))
  runtime.send(doubler, Value.of_items([Value.of_text("double"), :pid(inbox), :int(21)]))
  runtime.run()
  if runtime.read(inbox) is some(:message(answer)) { Console.print("{answer}") }  // 42
}
```

demo/main.stet goes on to a tagged request, a crash and its notice. Build it with
`stet build demo/main.stet -o tmp/demo`, and run `tmp/demo`.

## Building a program
A value is an integer, a text, bytes, a pid, a ref (a unique tag) or a tuple of values.

| `Builder` call | What it does |
|-|-|
| `register`, `parameter` | Adds a variable, which starts as 0 or as the next argument |
| `set` | Stores an expression: `:get`, `:int`, `:text`, `:value`, `:tuple`, `:own_pid`, `:new_ref`, `:add`, `:subtract`, `:multiply`, `:divide` or `:remainder` |
| `label`, `place`, `here`, `jump`, `jump_if` | Loops and conditions |
| `branch` | Jumps by a value's pattern: `:any`, `:bind`, `:same`, `:int`, `:text`, `:value` or `:tuple` |
| `send` | Sends a message, and never waits |
| `receive` | Takes the oldest message that matches a pattern |
| `select`, `select_within` | The same for several `:message` and `:notice` clauses, and with a time limit |
| `spawn`, `spawn_copy` | Starts another program, or this one. With `watch: true` it's watched from its start, and with `owned: true` it's owned |
| `watch`, `unwatch` | Asks for one notice of a process's death, or takes that back |
| `give`, `free` | Gives any process to a new owner, or frees it from its owner |
| `dismiss` | Ends all that any process owns, with a reason, and lets it carry on |
| `exit`, `kill` | Ends this process, or any, with a reason. All that it owns ends too |
| `finish` | Returns the `Program`, or fails with a `BuildError` |

A notice's reason is the one given to `exit`, `kill` or `dismiss`, or else one of the texts
`normal`, `overflow`, `division_by_zero`, `not_an_int` and `not_a_pid`. It's `no_process` if the
process was dead before it was watched, and `("owner_died", reason)` if it ended with its owner.

## Running it
| `Runtime` call | What it does |
|-|-|
| `new(budget = 2000)` | Sets how many steps are in a turn |
| `spawn`, `send`, `kill`, `give`, `free`, `dismiss`, `new_ref` | As in a program |
| `open_inbox`, `read`, `watch`, `unwatch` | An inbox is a pid whose mail the host reads. `kill` closes it |
| `run`, `run_turn` | Runs until all are waiting, or for one turn. Use `run_turn` if a process might never stop |
| `advance`, `next_timeout` | Lets time pass, and says how long the host may sleep |
| `is_alive`, `owner_of`, `mail_count`, `process_count`, `steps` | Looks on |

Nothing limits mailboxes, values or the number of processes, so a program can use up the host's
memory. A process can also make a value that's too deep or too large for the host's `==`, or to look
up in a Map or a Set. That can overflow the host's stack, or stall it: 30 instructions make one that
takes seconds, and each more doubles that. So take what it sends apart with `items()` and patterns.
An expression or a pattern that's nested hundreds of thousands deep overflows the stack too.

## Owning
A process has one owner or none, and inboxes can own and be owned. When it dies, in any way, all
that it owns dies with it at once, at any depth. Owning brings no notices, and a death doesn't harm
the dead process's owner. Here's a supervised service with helpers, from demo/supervised.stet:

```stet
import local/actors { Builder, Program, Runtime, Value }

// Starts two busy helpers, and then divides 100 by each number that it's sent.
fn service() -> Program {
  var helper = Builder.new(), code = Builder.new()
  helper.jump(helper.here())
  (program, n) = (helper.finish(), code.register())
  for _ in 0..2 { code.spawn(code.register(), program, owned: true) }
  top = code.here()
  code.receive(:bind(n))
  code.set(n, :divide(:int(100), :get(n)))
  code.jump(top)
  code.finish()
}

// Tells its parameter each new service's pid. By the time of a notice, the helpers have ended too.
fn supervisor() -> Program {
  var code = Builder.new()
  (out, child) = (code.parameter(), code.register())
  start = code.here()
  code.spawn(child, service(), watch: true, owned: true)
  code.send(:get(out), :get(child))
  code.select([:notice(:same(child), :any, start)])
  code.finish()
}

fn main() {
  var runtime = Runtime.new()
  inbox = runtime.open_inbox()
  runtime.give(runtime.spawn(supervisor(), [:pid(inbox)]), inbox)
  for _ in 0..3 {
    for _ in 0..10 { runtime.run_turn() }
    Console.print("{runtime.process_count} alive")  // It's 5 each time.
    if runtime.read(inbox) is some(:message(:pid(pid))) { runtime.send(pid, :int(0)) }
  }

  runtime.kill(inbox, Value.of_text("shutdown"))
  Console.print("{runtime.process_count} alive")  // 0
}
```

- **Reasons.** The first to die keeps its own. Each of the others has `("owner_died", that reason)`,
  however deep it is.
- **Order.** A watcher hears of each process before that one's owner, and of the first to die last.
  Among those with one owner, the one that it got most recently comes first, with all that it owns.
- **Giving.** `give(pid, owner)` and `free(pid)` only need the pids, and the process keeps all that
  it owns. Nothing changes if it's dead, or already has that owner. If the new owner is dead, the
  process and all that it owns end at once, with `("owner_died", "no_process")`.
- **Dismissing.** `dismiss(pid, reason)` ends all that a process owns at once, and only needs its
  pid, as in `code.dismiss(:own_pid, :text("cancel"))`. Those that it owns directly have that
  reason, and those further down have `("owner_died", reason)`. Watchers hear of them in the order
  above. The process keeps its mail, watches, time limit and owner. Nothing happens if it's dead.
- **Rings.** Two processes that own each other live and die together. So one in a ring ends if its
  helpers are dismissed, since its owner is among them, unless it's freed first. A process may own
  itself, and then survives a dismissal.

## What's quick
A step is one instruction, one piece of mail that's looked at, or one part of a comparison, so a
long search is spread over turns. A receive passes over these without looking at them:
- **Mail that's older than a ref that it needs.** Tag a request with `:new_ref`, and match the reply
  with `:same(tag)`.
- **Newer mail that doesn't hold that ref,** so replies can be gathered in any order. Once searches
  for refs have turned down more mail than a mailbox has, it's indexed as they go on. That costs a
  few steps for each piece of mail, however many replies are behind it.
- **Mail that holds that ref, but differs in another part that the clause compares.** So requests
  can share a ref, and be told apart by a number, a text or a second ref. Once searches have turned
  down as much mail again, it's indexed by those parts too. That costs a few more steps for each
  piece of mail, once for each shape of clause that needs it.
- **All but the notice that it names,** as in `:notice(:same(server), …)`. Any other `:notice`
  clause passes the messages that were there when the mailbox last had no notices, and any that are
  indexed.
- **Mail that it has already turned down,** notices included, while it waits, and also when a loop
  comes back to it with the same values in its `:same` registers.

A `select` looks at the mail that any of its clauses needs. So **a clause with no ref looks at each
piece of mail once, and again whenever its key changes.** `:text("stop")` costs little in a loop,
though each copy of it in a program searches for itself. But a second clause such as
`("cancel", :same(number))` makes each call search all the mail, even if the call has a fresh ref.
Give that clause a ref too.

**A `:same` key that takes more than about 16 steps to compare counts as changed every time.** Each
of its parts takes a step. A text or bytes of over 256 bytes takes one more for each 256, rounding
up. So 16 small parts keep a loop's place, and so does one text of 4 KB, but six texts of 300 bytes
don't. Keep keys small, or give a large one as a `:value`.

The index covers every message that holds just one ref, however large it is, and every message of up
to 32 parts, whatever refs it holds. Each item of a tuple is a part, at any depth, but the items of
one that holds no more than one ref aren't counted. **A larger message with several refs may be
looked at for each reply.** Each `:same` or `:value` key is only looked up by its newest ref and its
outermost 32 parts, and a text or bytes by the size and the first 256 bytes. A mailbox with no
more than a few dozen pieces of mail is searched without an index. And where the mail that a search
has to look at is close together, it looks at what's between too, since that's quicker than jumping.

test/gathering.stet gathers 100,000 scrambled replies in 700,000 steps, and 1,000 from behind a
million newer calls in 2 million. Each takes about 0.1 s. In test/searches.stet, 100,000 that share
one ref take 1.2 million steps and about 0.3 s.

Starting, giving or freeing an owned process is as quick in a large or deep family as in a small
one. A family ends within one step, in time that's in proportion to its processes, mail and watches.
test/families.stet ends one of two million, a million deep, in about 0.3 s. A dismissal also
takes one step, and time in proportion to what it ends: about 0.1 s for two million that only wait.

test/server.stet is a busy server: 100,000 supervised conversations at once answer 10 million
requests, each by a call to a service, while another process makes a million calls from behind a
million unrelated messages. It takes about 10 s and 55 MB on one core of a slow, shared machine,
counting the host's own work. test/scale.stet times some smaller jobs. package.counts is a profile of
that server, to be taken again after the busiest code changes:
`stet build test/server.stet -o tmp/server --profile --for-package -- tmp/server 2`.

Values that need no allocation inside the runtime are integers of up to 63 bits, texts of up to 7
bytes, pids, refs, and tuples of up to 8 of those. A tuple inside another is slower. So is a program
with over 256 registers. A receive takes a little time for each register that it may have to clear.
`finish` takes about 0.1 s if 10,000 registers hold values at once, and 15 s if 100,000 do.

## What an idle process keeps
A waiting process takes about 80 bytes, and 8 more for each register that it needs at once. It holds
its mail, and no text, bytes or tuple in a register that no path through its program reads again.
One that has had a queue of mail may keep a few hundred bytes more, or about 1 KB if it had notices,
however many patterns its program has. A mailbox gives the rest back as it empties.
Once owners are used, any process may take 16 bytes more, however many it owns or has owned. Watches
give their room back as they end too, apart from a few hundred bytes.

These are the limits:
- **Registers.** Only a program's first 64 share their room. Each later one takes 8 bytes in every
  process, whether it's needed or not. A register may also keep a number or a pid that doesn't fit
  in a word, which takes 16 bytes more.
- **Unread mail.** While a process has some, it keeps its place for each clause that has passed over
  mail. That takes about 100 bytes, and a copy of each of the clause's last `:same` keys, even if
  the program has finished with it. Each is about 4 KB at most, since a key that always counts as
  changed isn't kept.
- **An index** takes 16 to 32 bytes for each ref in the mail, and as much again for each shape of
  clause that a piece is indexed by.
- **The runtime** reuses the memory of its processes and small values, but only gives it back when
  it's dropped.

## What's proved, and what's only tested
Each rule below is proved of a single operation inside the runtime, such as one receive, one
delivery or one death. No proof covers a whole run, or says that a call ends or can't panic.

**The rules share these gaps, which are only tested:**
- That each statement of your program, and each call by the host, asks for the right operation, with
  the right pids, values and patterns.
- That a message still holds what was sent when it's received or read. The proofs follow where each
  message is, and take its contents for granted.
- That a waiting process is woken when its mail comes.
- That a notice has the right reason.
- That a pid is never given to a second process.

**The oldest match.** A receive takes nothing but the oldest mail that matches, goes to the first
clause that it matches, and leaves the rest in order. It only waits if nothing matches. That holds
when it passes over mail as in "What's quick", and when a comparison is spread over turns. The proof
assumes that what a process remembers of its searches is still right when a receive starts or
resumes, and that's only tested.

**Time limits.** A receive only gives up if its limit is 0 or less, or its process is marked as out
of time. Its search only gives up if nothing matches in the mail that's marked as in time. Setting
and clearing those marks is only tested, so it isn't proved that a receive never gives up early.

**Each sender's order.**
- A message goes once to the end of its receiver's mail, and to nobody else. One for a dead process
  goes to nobody. No two processes share a mailbox.
- Whatever a process does in its turn, each other that survives keeps all its mail, in order.
- The host's messages arrive in order, and before any later run, `read`, `kill`, `spawn` or
  `advance`. That they arrive before a later `watch`, `give` or `dismiss` is only tested.

**Exactly one notice.**
- A death adds one notice to each live watcher's mail, behind all that's there, even if it watched
  twice. Nobody else gets one, and the dead process takes no more steps.
- Those watches end, and the survivors' other watches go on.
- A watch or an unwatch changes no other watch. An unwatch removes that process's notice, and no
  other mail.
- Watching, unwatching or killing a dead process never acts on one that was started later.

**Owners.**
- No process outlives its owner. A new process never inherits a dead one's owner, or what it owned.
- A death ends all that the process owns, at any depth or in a ring, and no others. Giving a process
  to a dead owner ends it in the same way. The survivors keep their owners.
- Any other give or free changes just that process's owner. A give changes nothing if the process is
  dead, or already has that owner.

**Dismissals.**
- A dismissal ends all that the process owns, at any depth, and no others. Nothing changes if the
  process is dead.
- The process itself only ends if its own owner is among those that end, as in a ring.
- The survivors keep their owners, their mail and their watches of the living. That they keep their
  time limits is only tested.

**Notices when several end at once,** by a death or a dismissal.
- Each survivor gets a notice of each death that it was watching for. One that was watching for none
  of them gets no mail.
- It hears of each process before that one's owner. Of two with the same owner, it hears first of
  the one that the owner got more recently. After a death, it always hears last of the first to die.
- Two things about that order are only tested: that the notices of a process and all that it owns
  come together, and the order when a dismissal goes round a ring.

**Small values.** The runtime packs a pid, a ref, a short text or an integer of up to 63 bits into
one word. Each comes back as it went in, and two are equal just when their words are. Each step of
arithmetic on those words gives the exact result, or else leaves the job to slower code. That a
whole expression comes out right is only tested, as is packing, copying and freeing larger values.

**Only tested** is everything else:
- What the proofs assume. After each call by the host on random programs, an audit checks that no
  stored value is lost or held twice, that what each process remembers of its searches is right, and
  that none waits with mail that it hasn't looked at (core/scheduler.fakes). The builder's clauses
  are checked in core/wishes.tests.
- That a receive only clears registers that won't be read again (core/twins.tests), and that a
  waiting process holds no other value, apart from the limits above (the same audit).
- That the runtime does just what the simpler one in core/plain/ does, step for step. They're
  compared on random programs (core/twins.tests).
- That a match sets the right registers, and that receives, watches and time limits work together.
  Random programs are compared with a plain model, which searches a list from the start
  (tests/model.tests).
- That over a whole run each sender's messages arrive in order, and are followed by exactly one
  notice, among processes that are preempted, killed and dismissed at random (tests/crowd.tests).
- That a family's mail and time limits go with it, and that the host's counts are then right
  (core/twins.tests, tests/owning.tests and test/families.stet).
- That a time limit runs out when it should, however far the clock has gone (tests/timeouts.tests).
- The budget, the taking of turns, crashes and the builder.
- The speed, by counting steps (tests/requests.tests, tests/gathering.tests, tests/shared_refs.tests
  and tests/loops.tests) and at full size (test/).
- What idle processes keep (tests/memory.tests, test/idle.stet and slow/supervisors.sh), and that an
  owner's memory doesn't grow with the children that it has outlived (test/families.stet).

**Checked at run time,** by a panic, are positions in lists, that a mailbox is empty before it's
reused, that it never holds two notices of one death, and that a notice is still about the same
process when it's taken. So are the host's own mistakes: it's a panic to `advance` by a negative
time, or to give a running process's pid to a call that takes an inbox.
