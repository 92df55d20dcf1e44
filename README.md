# actors
A bytecode runtime for many tiny processes that share nothing. You build each program by calls, and
the processes take turns on a budget of steps. A process waits for a message of a certain shape and
leaves the others for later. It can watch another to hear of its death, and own others so that they
end with it. The package uses no threads, clock or I/O, so the same calls always give the same run.

Add it to your project with `stet add PATH_TO_THIS_FOLDER local/actors`, and then:

```stet
import local/actors { Builder, Runtime, Value }

fn main() {
  // A process that answers ("double", caller, n) with 2n.
  var code = Builder.new()
  (caller, n) = (code.register(), code.register())
  top = code.here()
  code.receive(:tuple([:text("double"), :bind(caller), :bind(n)]))
  code.send(:get(caller), :multiply(:get(n), :int(2)))
  code.jump(top)

  var runtime = Runtime.new()
  doubler = runtime.spawn(code.finish())
  inbox = runtime.open_inbox()
  runtime.send(doubler, Value.of_text("this stays in the mailbox"))
  runtime.send(doubler, Value.of_items([Value.of_text("double"), :pid(inbox), :int(21)]))
  runtime.run()
  if runtime.read(inbox) is some(:message(answer)) { Console.print("{answer}") }  // 42
}
```

demo/main.stet goes on to a tagged request, a crash and its notice. Build it with
`stet build demo/main.stet -o tmp/demo`, and run `tmp/demo`.

## Building a program
A value is an integer, a text, bytes, a pid, a ref (a unique tag) or a tuple of values.

| `Builder` call | What it does |
|-|-|
| `register`, `parameter` | Adds a variable, which starts as 0 or as the next argument |
| `set` | Stores an expression: `:get`, `:int`, `:text`, `:value`, `:tuple`, `:own_pid`, `:new_ref`, `:add`, `:subtract`, `:multiply`, `:divide` or `:remainder` |
| `label`, `place`, `here`, `jump`, `jump_if` | Loops and conditions |
| `branch` | Jumps by a value's pattern: `:any`, `:bind`, `:same`, `:int`, `:text`, `:value` or `:tuple` |
| `send` | Sends a message, and never waits |
| `receive` | Takes the oldest message that matches a pattern |
| `select`, `select_within` | The same for several `:message` and `:notice` clauses, and with a time limit |
| `spawn`, `spawn_copy` | Starts another program, or this one. With `watch: true` it's watched from its start, and with `owned: true` it's owned |
| `watch`, `unwatch` | Asks for one notice of a process's death, or takes that back |
| `give`, `free` | Gives any process to a new owner, or frees it from its owner |
| `dismiss` | Ends all that any process owns, with a reason, and lets it carry on |
| `exit`, `kill` | Ends this process, or any, with a reason. All that it owns ends too |
| `finish` | Returns the `Program`, or fails with a `BuildError` |

A notice's reason is the one given to `exit`, `kill` or `dismiss`, or else one of the texts
`normal`, `overflow`, `division_by_zero`, `not_an_int` and `not_a_pid`. It's `no_process` if the
process was dead before it was watched, and `("owner_died", reason)` if it ended with its owner.

## Running it
| `Runtime` call | What it does |
|-|-|
| `new(budget = 2000)` | Sets how many steps are in a turn |
| `spawn`, `send`, `kill`, `give`, `free`, `dismiss`, `new_ref` | As in a program |
| `open_inbox`, `read`, `watch`, `unwatch` | An inbox is a pid whose mail the host reads. `kill` closes it |
| `run`, `run_turn` | Runs until all are waiting, or for one turn. Use `run_turn` if a process might never stop |
| `advance`, `next_timeout` | Lets time pass, and says how long the host may sleep |
| `is_alive`, `owner_of`, `mail_count`, `process_count`, `steps` | Looks on |

Nothing limits mailboxes, values or the number of processes, so a program can use up the host's
memory. A process can also make a value that's too deep or too large for the host's `==`, so take
what it sends apart with `items()` and patterns. An expression or a pattern that's nested hundreds
of thousands deep overflows the stack too.

## Owning
A process has one owner or none, and inboxes can own and be owned. When it dies, in any way, all
that it owns dies with it at once, at any depth. Owning brings no notices, and a death doesn't harm
the dead process's owner. Here's a supervised service with helpers, from demo/supervised.stet:

```stet
import local/actors { Builder, Program, Runtime, Value }

// Starts two busy helpers, and then divides 100 by each number that it's sent.
fn service() -> Program {
  var helper = Builder.new(), code = Builder.new()
  helper.jump(helper.here())
  (program, n) = (helper.finish(), code.register())
  for _ in 0..2 { code.spawn(code.register(), program, owned: true) }
  top = code.here()
  code.receive(:bind(n))
  code.set(n, :divide(:int(100), :get(n)))
  code.jump(top)
  code.finish()
}

// Tells its parameter each new service's pid. By the time of a notice, the helpers have ended too.
fn supervisor() -> Program {
  var code = Builder.new()
  (out, child) = (code.parameter(), code.register())
  start = code.here()
  code.spawn(child, service(), watch: true, owned: true)
  code.send(:get(out), :get(child))
  code.select([:notice(:same(child), :any, start)])
  code.finish()
}

fn main() {
  var runtime = Runtime.new()
  inbox = runtime.open_inbox()
  runtime.give(runtime.spawn(supervisor(), [:pid(inbox)]), inbox)
  for _ in 0..3 {
    for _ in 0..10 { runtime.run_turn() }
    Console.print("{runtime.process_count} alive")  // It's 5 each time.
    if runtime.read(inbox) is some(:message(:pid(pid))) { runtime.send(pid, :int(0)) }
  }

  runtime.kill(inbox, Value.of_text("shutdown"))
  Console.print("{runtime.process_count} alive")  // 0
}
```

- **Reasons.** The first to die keeps its own. Each of the others has `("owner_died", that reason)`,
  however deep it is.
- **Order.** A watcher hears of each process before that one's owner, and of the first to die last.
  Among those with one owner, the one that it got most recently comes first, with all that it owns.
- **Giving.** `give(pid, owner)` and `free(pid)` only need the pids, and the process keeps all that
  it owns. Nothing changes if it's dead, or already has that owner. If the new owner is dead, the
  process and all that it owns end at once, with `("owner_died", "no_process")`.
- **Dismissing.** `dismiss(pid, reason)` ends all that a process owns at once, and only needs its
  pid, as in `code.dismiss(:own_pid, :text("cancel"))`. Those that it owns directly have that
  reason, and those further down have `("owner_died", reason)`. Watchers hear of them in the order
  above. The process keeps its mail, watches, time limit and owner. Nothing happens if it's dead.
- **Rings.** Two processes that own each other live and die together. So one in a ring ends if its
  helpers are dismissed, since its owner is among them, unless it's freed first. A process may own
  itself, and then survives a dismissal.

## What's quick
A step is one instruction, one piece of mail that's looked at, or one part of a comparison, so a long
search is spread over turns. A receive passes over these without looking at them:
- **Mail that's older than a ref that it needs.** Tag a request with `:new_ref`, and match the reply
  with `:same(tag)`.
- **Newer mail that doesn't hold that ref,** so replies can be gathered in any order. Once searches
  for refs have turned down more mail than a mailbox has, it's indexed as they go on. That costs a
  few steps for each piece of mail, however many replies are behind it.
- **All but the notice that it names,** as in `:notice(:same(server), …)`. Any other `:notice`
  clause passes the messages that were there when the mailbox last had no notices, and any that are
  indexed.
- **Mail that it has already turned down,** while it waits, and also when a loop comes back to it
  with the same values in its `:same` registers. A value of more than about 16 parts or 4 KB counts
  as changed every time, so keep keys small, or give a large one as a `:value`.

A `select` looks at the mail that any of its clauses needs. So a clause with no ref, such as
`:text("stop")`, looks at each piece of mail once, and again whenever its key changes.

The index covers every message that holds just one ref, however large it is, and every message of up
to 32 parts, whatever refs it holds. Each item of a tuple is a part, at any depth, but the items of
one that holds no more than one ref aren't counted. **A larger message with several refs may be
looked at for each reply.** A key that large is only looked up by its newest ref. A mailbox with no
more than a few dozen pieces of mail is searched without an index. And where the mail that a search
has to look at is close together, it looks at what's between too, since that's quicker than jumping.

test/gathering.stet gathers 100,000 scrambled replies in 700,000 steps, and 1,000 from behind a
million newer calls in 2 million. Each takes about 0.1 s.

Starting, giving or freeing an owned process is as quick in a large or deep family as in a small
one. A family ends within one step, in time that's in proportion to its processes, mail and watches.
test/families.stet ends one of two million, a million deep, in about 0.3 s. A dismissal also
takes one step, and time in proportion to what it ends: about 0.1 s for two million that only wait.

test/server.stet is a busy server: 100,000 supervised conversations at once answer 10 million
requests, each by a call to a service, while another process makes a million calls from behind a
million unrelated messages. It takes about 10 s and 55 MB on one core of a slow, shared machine,
counting the host's own work. test/scale.stet times some smaller jobs. package.counts is a profile of
that server, to be taken again after the busiest code changes:
`stet build test/server.stet -o tmp/server --profile --for-package -- tmp/server 2`.

Values that need no allocation inside the runtime are integers of up to 63 bits, texts of up to 7
bytes, pids, refs, and tuples of up to 8 of those. A tuple inside another is slower. So is a program
with over 256 registers. A waiting process takes about 80 bytes, and 8 more for each register that it
needs at once. One that has had a queue of mail may keep a few hundred more, or about 1 KB if it had
notices. An index takes 16 to 32 bytes for each ref. A mailbox gives the rest back as it empties.
Once owners are used, any process may take 16 bytes more, however many it owns or has owned.
The runtime reuses the memory of its processes and small values, but only gives it back when it's
dropped, and a list of watchers keeps its room until the process that they watch dies.

## What's proved, and what's only tested
The proofs are about calls that return. None says that a call can't panic. SPEC.md's three rules are
proved of each receive, delivery and death, and there's no one theorem about a whole run.

**Proved of every mailbox:**
- The links between its holes stay sound. New mail goes after all the rest, and removing a letter
  takes just that one. Closing the holes keeps the order, and stepping from one letter to the next
  misses none and changes none.
- The jump to a ref passes no letter that holds it, however deep. Each notice's recorded position is
  right, and the jump to the notices passes none. A bookmark that passes no match still passes none
  after letters come, go and move. An index that's right stays right, and a jump by it passes no
  match. These go by what each letter held when it came. That it doesn't change in the store is only
  tested.
- No two processes share a mailbox, and one in the pool has no mail, bookmark or unfinished search.

**The oldest match.** It's proved that a receive takes nothing but the oldest letter that matches,
goes to the first clause that it matches, and leaves the others in order. It only waits if nothing
matches, and only goes on without a letter once its time has run out. Its search only times out if
nothing matches in the mail that's marked as in time, and the bookmarks that it sets pass no match.
The proof goes down to the comparison of values, even one that's spread over turns. It takes these
for granted as a receive starts or resumes, and they're only tested:
- Letters and registers are well laid out in the store, and no letter has changed since it came.
- The bookmarks and the index are still right, as the last receive left them.
- A bookmark's copies of registers hold what those did when it was set, and the clause is the same.
- A paused search resumes with the same clauses and registers, and has lost no mail meanwhile.
- The builder gives each clause its own number, and the probe and pinned values of its pattern.

**Each sender's order.** It's proved that a delivery puts a message once at the end of its
receiver's mail, and changes nobody else's. One for a dead process changes nobody's. The host's
messages are delivered in order, and before any run, read, kill, spawn or passing of time. Whatever
a process does in its turn, each other that outlives the turn keeps all its mail, in order. That a
`send` instruction makes one delivery, of the right value to the right pid, is only tested.

**Exactly one notice.** It's proved that a death adds just one notice of it to each live watcher's
mail, behind all that's there, and adds nothing to anyone else's. Those watches end, and the other
processes' other watches go on. A dead process takes no more steps. A process's list of watchers
always agrees with their own listings, so nobody is in it twice, and a watch or an unwatch changes
no other watch. An unwatch removes its target's notice, and no other mail. A watch, an unwatch or a
kill of a dead process never acts on the one that took its place. The notice's reason is only
tested, and so is that a `watch` instruction names the right process.

**Owners.** It's proved that no process outlives its owner, and that a dead process leaves no owner
and nothing owned to the one that takes its place. A death ends that process and all that it owns,
at any depth or in a ring, and no others, and so does giving it to a dead owner. The survivors keep
their owners. Any other give or free changes just that process's owner, and a give changes nothing
if the process is dead or already has that owner.
Each surviving watcher gets a notice of each of those deaths that it was watching for: each before
its owner's, the more recent of an owner's first, and that of the first to die last. That each comes
together with all that it owns is proved of the list that they're ended from, and only tested of the
notices. The reasons are only tested, and so is that `spawn`, `give` and `free` instructions name
the right processes.

**Dismissals.** It's proved that a dismissal ends all that the process owns, at any depth, and no
others. The process itself only ends if its owner, another process, does. Nothing changes if it's
dead. The survivors keep their owners, their mail and their watches of the living. Each gets a
notice of each death that it was watching for, and one that was watching for none gets no mail. If
the process survives, each notice comes before its owner's, and the more recent of an owner's first.
That a branch's notices come together is only tested, and so are the order in a ring, the reasons,
that the time limit is kept, and that a `dismiss` instruction names the right process.

**Words.** It's proved that an integer, a short text, a pid or a ref comes back from its word as it
went in, and that two such words are equal just when their values are. A boxed value's word stands
for it when it's made. Arithmetic on words gives the exact result, or else declines, and it only
declines what isn't an integer, a divisor that isn't positive, or what needs more than 63 bits.
Packing a tuple into a block is only tested, as are copying and releasing words, and how the
shortcuts are chosen, joined and run.

**Only tested** is everything else:
- What the proofs take for granted. After each act of the host on random programs, an audit checks
  that each stored value has just one owner, that no bookmark or paused search has passed a match,
  that each index lists just what its letters hold, and that no process waits with mail that it
  hasn't looked at (core/scheduler.fakes). The builder's clauses are checked in core/wishes.tests.
- That the runtime does just what the untuned one in core/plain/ does, step for step, and leaks no
  value. They're compared on random programs (core/twins.tests).
- That a match sets the right registers, and that receives, watches and time limits work together.
  Random programs are compared with a plain model, which searches a list from the start
  (tests/model.tests).
- That over a whole run each sender's messages arrive in order, and are followed by exactly one
  notice, among processes that are preempted, killed and dismissed at random (tests/crowd.tests).
- That a family's mail and time limits go with it, and that the host's counts are then right
  (core/twins.tests, tests/owning.tests and test/families.stet).
- That a time limit runs out when it should, however far the clock has gone (tests/timeouts.tests).
- The budget, the taking of turns, crashes, the builder, and that a pid is never reused.
- The speed, by counting steps (tests/requests.tests and tests/gathering.tests) and at full size
  (test/), that mailboxes give their memory back (tests/memory.tests), and that an owner's memory
  doesn't grow with the children that it has outlived (test/families.stet).

**Checked at run time** are positions in lists, that a mailbox is empty when it goes back to the
pool, that it never holds two notices of one death, and that a notice is still about the same
process when it's taken. So are the host's own mistakes: it's a panic to `advance` by a negative
time, or to give a running process's pid to a call that takes an inbox.
