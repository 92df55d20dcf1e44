# actors
This package lets you write each conversation in a server as its own tiny process, which shares
nothing with the rest. A process waits for a message of a certain shape, and leaves the others for
later. It can watch another process to hear of its death, and own others so that they end with it.

You build each process's program by calls to a `Builder`. Your own code, which is called the host,
then runs the processes in a `Runtime`, and reads what they send to its inboxes. The package uses no
threads, clock or I/O, so the same calls always give the same run.

## A request, its reply and a crash
A client tags its request with a fresh ref, which is a value that no older message holds. Then it
waits for the reply that has that tag, or for the notice that the server has died. That stays quick
even behind a million unrelated messages.

Add the package to your project with `stet add PATH_TO_THIS_FOLDER local/actors`. Save this program
as src/main.stet, and run it with `stet run src/main.stet`. It's also in demo/main.stet.

```stet
import local/actors { Builder, Program, Runtime, Value }

// Answers (caller, tag, divisor) with (tag, 100 / divisor).
fn server() -> Program {
  var code = Builder.new()
  (caller, tag, divisor) = (code.register(), code.register(), code.register())
  top = code.here()
  code.receive(:tuple([:bind(caller), :bind(tag), :bind(divisor)]))
  code.send(:get(caller), :tuple([:get(tag), :divide(:int(100), :get(divisor))]))
  code.jump(top)
  code.finish()
}

// Tries the divisors 2, 1, 0 and so on until the server dies, and reports to its parameter.
fn client() -> Program {
  var code = Builder.new()
  out = code.parameter()
  (child, tag, divisor, x) = (code.register(), code.register(), code.register(), code.register())
  (ask, answered, died) = (code.label(), code.label(), code.label())
  code.spawn(child, server(), watch: true)
  code.set(divisor, :int(2))

  // Only the reply can hold the new tag, so older mail isn't even looked at.
  code.place(ask)
  code.set(tag, :new_ref)
  code.send(:get(child), :tuple([:own_pid, :get(tag), :get(divisor)]))
  code.select([
    :message(:tuple([:same(tag), :bind(x)]), answered),
    :notice(:same(child), :bind(x), died),
  ])

  code.place(answered)
  code.send(:get(out), :tuple([:text("answer"), :get(x)]))
  code.set(divisor, :subtract(:get(divisor), :int(1)))
  code.jump(ask)

  code.place(died)
  code.send(:get(out), :tuple([:text("the server died"), :get(x)]))
  code.receive(:bind(x))
  code.send(:get(out), :tuple([:text("still in the mailbox"), :get(x)]))
  code.finish()
}

fn main() {
  var runtime = Runtime.new()
  inbox = runtime.open_inbox()
  pid = runtime.spawn(client(), [:pid(inbox)])
  runtime.watch(inbox, pid)
  runtime.send(pid, Value.of_text("hello"))
  runtime.run()

  while runtime.read(inbox) is some(mail) {
    match mail {
      :message(value) => Console.print("{value}")
      :notice(_, reason) => Console.print("the client ended: {reason}")
    }
  }
}
```

The third request divides by zero, which crashes the server. So it prints:

```text
("answer", 50)
("answer", 100)
("the server died", "division_by_zero")
("still in the mailbox", "hello")
the client ended: "normal"
```

## What's proved, and what's only tested
Each of these is proved of one operation inside the runtime, such as one receive, one delivery or
one death. No proof covers a whole run, or says that a call ends or can't panic.

- **The oldest match.** A receive takes nothing but the oldest mail that matches, goes to the first
  clause that it matches, and leaves the rest in order. It only waits if nothing matches. The proof
  assumes that what the process remembers of earlier searches is still right.
- **Time limits.** A receive only gives up if its limit is 0 or less, or its process is marked as
  out of time. Its search only gives up if nothing matches in the mail that's marked as in time.
- **Each sender's order.** A message goes once to the end of its receiver's mail, and to nobody
  else. One for a dead process goes to nobody. Whatever a process does in its turn, each other that
  survives keeps all its mail, in order. The host's messages arrive in order, and before any later
  run, `read`, `kill`, `spawn` or `advance`.
- **Exactly one notice.** A death adds one notice to each live watcher's mail, behind all that's
  there, and ends those watches. Nobody else gets one, and the dead process takes no more steps. A
  watch or an unwatch changes no other watch, and an unwatch removes just that process's notice.
  Watching, unwatching or killing a dead process never acts on one that was started later.
- **Owners.** No process outlives its owner, and a new one never inherits a dead one's owner or what
  it owned. A death ends all that the process owns, at any depth, and no others. So does giving it
  to a dead owner. Any other give or free changes nothing but that process's owner.
- **Dismissals.** A dismissal ends all that the process owns, at any depth, and no others. The
  process itself only ends if its own owner is among them.
- **Several deaths at once.** The survivors keep their owners, their mail and their watches of the
  living, and each gets a notice of each death that it was watching for. After a death, it hears
  last of the first to die. It hears of each other process before that one's owner, and of an
  owner's more recent processes before its earlier ones. That order is also proved for a dismissal,
  if the process survives it.
- **Small values.** A pid, a ref, a short text or an integer that's packed into one word comes back
  as it went in, and two are equal just when their words are. Each step of arithmetic on those words
  is exact, or else leaves the job to slower code.

Everything else is only tested, including these:
- That each statement of your program, and each call by the host, asks for the right operation, with
  the right pids, values and patterns, and that a match sets the right registers.
- That a message still holds what was sent, that a notice has the right reason, and that larger
  values and whole expressions come out right.
- That a waiting process is woken by its mail, that what it remembers of its searches stays right,
  and that a pid is never given to a second process.
- That a time limit runs out when it should and never early, and that survivors keep theirs.
- That the host's messages arrive before a later `watch`, `give` or `dismiss`.
- That the notices of a process and all that it owns come together, and their order when the process
  doesn't survive its own dismissal.
- The budget, the taking of turns, crashes, the builder, and all of speed and memory.

The tests compare the runtime with a simpler one in core/plain/, step for step, on random programs,
and audit what the proofs assume after each call. Positions in lists are checked at run time, by a
panic. So is it that a mailbox is empty before it's reused, that it never holds two notices of one
death, and that a notice is still about the same process when it's taken.

## Building a program
A value is an integer, a text, bytes, a pid, a ref or a tuple of values.

| `Builder` call | What it does |
|-|-|
| `register`, `parameter` | Adds a variable, which starts as 0 or as the next argument |
| `set` | Stores an expression: `:get`, `:int`, `:text`, `:value`, `:tuple`, `:own_pid`, `:new_ref`, `:add`, `:subtract`, `:multiply`, `:divide` or `:remainder` |
| `label`, `place`, `here`, `jump`, `jump_if` | Loops and conditions |
| `branch` | Jumps by a value's pattern: `:any`, `:bind`, `:same`, `:int`, `:text`, `:value` or `:tuple` |
| `send` | Sends a message, and never waits |
| `receive` | Takes the oldest message that matches a pattern |
| `select`, `select_within` | The same for several `:message` and `:notice` clauses, and with a time limit |
| `spawn`, `spawn_copy` | Starts another program, or this one. With `watch: true` it's watched from its start, and with `owned: true` it's owned |
| `watch`, `unwatch` | Asks for one notice of a process's death, or takes that back |
| `give`, `free` | Gives any process to a new owner, or frees it from its owner |
| `dismiss` | Ends all that any process owns, with a reason, and lets it carry on |
| `exit`, `kill` | Ends this process, or any, with a reason. All that it owns ends too |
| `finish` | Returns the `Program`, or fails with a `BuildError` |

A notice's reason is the one given to `exit`, `kill` or `dismiss`, or else one of the texts
`normal`, `overflow`, `division_by_zero`, `not_an_int` and `not_a_pid`. It's `no_process` if the
process was dead before it was watched.

## Running it
Processes take turns on a budget of steps. A step is one instruction, one piece of mail that's
looked at, or one part of a comparison, so a long search is spread over turns.

| `Runtime` call | What it does |
|-|-|
| `new(budget = 2000)` | Sets how many steps are in a turn |
| `spawn`, `send`, `kill`, `give`, `free`, `dismiss`, `new_ref` | As in a program |
| `open_inbox`, `read`, `watch`, `unwatch` | An inbox is a pid whose mail the host reads. `kill` closes it |
| `run`, `run_turn` | Runs until all are waiting, or for one turn. Use `run_turn` if a process might never stop |
| `advance`, `next_timeout` | Lets time pass, and says how long the host may sleep |
| `is_alive`, `owner_of`, `mail_count`, `process_count`, `steps` | Looks on |

It's a panic to `advance` by a negative time, or to give a running process's pid to a call that
takes an inbox.

## Owning
A process has one owner or none, and inboxes can own and be owned. When it dies, in any way, all
that it owns dies with it at once, at any depth. Owning brings no notices, and a death doesn't harm
the dead process's owner. demo/supervised.stet shows a supervised service with helpers.

- **Reasons.** The first to die keeps its own. Each of the others has `("owner_died", that reason)`,
  however deep it is.
- **Order.** A watcher hears of each process before that one's owner, and of the first to die last.
  Among those with one owner, the one that it got most recently comes first, with all that it owns.
- **Giving.** `give(pid, owner)` and `free(pid)` only need the pids, and the process keeps all that
  it owns. Nothing changes if it's dead, or already has that owner. If the new owner is dead, the
  process and all that it owns end at once, with `("owner_died", "no_process")`.
- **Dismissing.** `dismiss(pid, reason)` ends all that a process owns at once, and only needs its
  pid, as in `code.dismiss(:own_pid, :text("cancel"))`. Its helpers, which are those that it owns
  directly, have that reason, and those further down have `("owner_died", reason)`. The process
  keeps its mail, watches, time limit and owner. Nothing happens if it's dead.
- **Rings.** Processes that own each other in a ring live and die together. So one ends if its
  helpers are dismissed, unless it's freed first. It then ends with its older helpers, in the order
  of the family of the helper that leads round the ring. Those helpers still have the given reason,
  and the process has `("owner_died", reason)`.
- **Owning itself.** A process may own itself, but isn't its own helper. It survives a dismissal,
  and still owns itself.

## What's quick
A receive passes over most of the mail that it can't want, so you can leave mail unread:
- **A clause that names a ref** skips older mail at once. It soon skips newer mail too, if that
  lacks the ref or differs in another part that the clause compares. So replies can be gathered in
  any order, and requests can share a ref and be told apart by a number, a text or a second ref.
- **A clause that names a process,** as in `:notice(:same(server), …)`, goes straight to that one's
  notice.
- **Any clause** skips the mail that it has already turned down, while it waits, and when a loop
  comes back to it with the same values in its `:same` registers.

Starting, giving or freeing a process is as quick in a large or deep family as in a small one. These
figures are from one core of a slow, shared machine:

| Job | Cost | Script |
|-|-|-|
| 100,000 conversations at once answer 10 million requests, each by a call | 10 s and 55 MB | test/server.stet |
| Gathering 100,000 scrambled replies | 700,000 steps, 0.1 s | test/gathering.stet |
| Gathering 1,000 from behind a million newer calls | 2 million steps, 0.1 s | test/gathering.stet |
| Gathering 100,000 that share one ref | 1.2 million steps, 0.3 s | test/searches.stet |
| Ending a family of two million, a million deep | 0.3 s | test/families.stet |
| Dismissing two million that only wait | 0.1 s | test/families.stet |

## Limits
### What can harm the host
- Nothing limits mailboxes, values or the number of processes, so a program can use up the host's
  memory.
- A process can make a value that's too deep or too large for the host's `==`, or to look up in a
  Map or a Set. Two tuples that are a million deep overflow the stack. 30 instructions make a value
  that takes seconds, and each more doubles that. So take what a process sends apart with `items()`
  and patterns.
- An expression or a pattern that's nested hundreds of thousands deep overflows the stack too.
- Some work is done within one step, however large: freeing a value, closing a mailbox's holes,
  dropping its index, giving back the room of watches, telling a dead process's watchers, ending a
  family, and a dismissal. Each is in proportion to the work that built it up.

### Values
- Integers have 64 bits.
- A time limit that's longer than a Duration can be, about 36,000 years, is cut to that.
- A value is printed only up to its first 200 parts.

### Searches
A clause's key is what its `:same` and `:value` parts compare with.
- **A clause with no ref looks at each piece of mail once, and again whenever its key changes.** A
  `select` looks at the mail that any of its clauses needs. `:text("stop")` costs little in a loop,
  though each copy of it in a program searches for itself. But `("cancel", :same(number))` makes
  each call search all the mail, even if the call has a fresh ref. Give that clause a ref too.
- **A `:same` key that takes more than about 16 steps to compare counts as changed every time.**
  Each of its parts takes a step. A text or bytes of over 256 bytes takes one more for each 256,
  rounding up. So 16 small parts keep a loop's place, and so does one text of 4 KB, but six texts of
  300 bytes don't. Keep keys small, or give a large one as a `:value`.
- **Newer mail is only skipped once it's indexed.** That begins when searches for refs have turned
  down more mail than the mailbox has, and costs a few steps for each piece. Once they've turned
  down as much again, it's indexed by the other parts too, which costs a few more for each shape of
  clause. A mailbox of up to a few dozen pieces has no index. Where the mail that a search needs is
  close together, it looks at what's between too.
- **A message with several refs in more than 32 parts may be looked at for each reply.** Each item
  of a tuple is a part, at any depth, but the items of one that holds no more than one ref aren't
  counted.
- **So may mail that only differs from a key deep inside.** A key is only looked up by its newest
  ref and its outermost 32 parts, and a text or bytes by the size and the first 256 bytes.
- **A `:notice` clause that names no process** only skips the messages that were there when the
  mailbox last had no notices, and any that are indexed.

### Speed
- Values need no allocation if they're integers of up to 63 bits, texts of up to 7 bytes, pids,
  refs, or tuples of up to 8 of those. A tuple inside another is slower.
- A program with over 256 registers is slower, and a receive takes a little time for each register
  that it may have to clear.
- `finish` takes about 0.1 s if 10,000 registers hold values at once, and 15 s if 100,000 do.

### Memory
A waiting process takes about 80 bytes, and 8 more for each register that it needs at once. It holds
its mail, and no text, bytes or tuple in a register that no path through its program reads again.
These come on top:
- **Registers.** Only a program's first 64 share their room. Each later one takes 8 bytes in every
  process, whether it's needed or not. A register may also keep a number or a pid that doesn't fit
  in a word, which takes 16 bytes more.
- **An emptied mailbox** may keep a few hundred bytes, or about 1 KB if it had notices, however many
  patterns the program has.
- **Unread mail.** While a process has some, it keeps its place for each clause that has passed over
  mail. That takes about 100 bytes, and a copy of each of the clause's last `:same` keys, even if
  the program has finished with it. Each copy is about 4 KB at most.
- **An index** takes 16 to 32 bytes for each ref in the mail, and as much again for each shape of
  clause that a piece is indexed by.
- **Owners and watches.** Once owners are used, any process may take 16 bytes more, however many it
  owns or has owned. Watches that have ended may leave a few hundred bytes.
- **The runtime** reuses the memory of its processes and small values, but only gives it back when
  it's dropped.

## Working on the package
The code is in core/, with its own tests beside it. NOTES.md has the rules that must always hold,
and core/rules.stet is the guide to the terms that the claims use.

tests/ has small tests of the public calls, test/ has full-size scripts that `stet test --scripts`
runs, and slow/ has a script that takes over a minute and is run by hand.

package.counts is a profile of the busy server. Take it again after the busiest code changes, with
`stet build test/server.stet -o tmp/server --profile --for-package -- tmp/server 2`.
