# actors
A bytecode runtime for many tiny processes that share nothing. You build each program by calls, and
the processes take turns on a budget of steps. A process waits for a message of a certain shape and
leaves the others for later, and it can watch another to hear of its death. The package uses no
threads, clock or I/O, so the same calls always give the same run.

Add it to your project with `stet add PATH_TO_THIS_FOLDER local/actors`, and then:

```stet
import local/actors { Builder, Runtime, Value }

fn main() {
  // A process that answers ("double", caller, n) with 2n.
  var code = Builder.new()
  (caller, n) = (code.register(), code.register())
  top = code.here()
  code.receive(:tuple([:text("double"), :bind(caller), :bind(n)]))
  code.send(:get(caller), :multiply(:get(n), :int(2)))
  code.jump(top)

  var runtime = Runtime.new()
  doubler = runtime.spawn(code.finish())
  inbox = runtime.open_inbox()
  runtime.send(doubler, Value.of_text("this stays in the mailbox"))
  runtime.send(doubler, Value.of_items([Value.of_text("double"), :pid(inbox), :int(21)]))
  runtime.run()
  if runtime.read(inbox) is some(:message(answer)) { Console.print("{answer}") }  // 42
}
```

demo/main.stet goes on to a tagged request, a crash and its notice. Build it with
`stet build demo/main.stet -o tmp/demo`, and run `tmp/demo`.

## Building a program
A value is an integer, a text, bytes, a pid, a ref (a unique tag) or a tuple of values.

| `Builder` call | What it does |
|-|-|
| `register`, `parameter` | Adds a variable, which starts as 0 or as the next argument |
| `set` | Stores an expression: `:get`, `:int`, `:text`, `:value`, `:tuple`, `:own_pid`, `:new_ref`, `:add`, `:subtract`, `:multiply`, `:divide` or `:remainder` |
| `label`, `place`, `here`, `jump`, `jump_if` | Loops and conditions |
| `branch` | Jumps by a value's pattern: `:any`, `:bind`, `:same`, `:int`, `:text`, `:value` or `:tuple` |
| `send` | Sends a message, and never waits |
| `receive` | Takes the oldest message that matches a pattern |
| `select`, `select_within` | The same for several `:message` and `:notice` clauses, and with a time limit |
| `spawn`, `spawn_copy` | Starts another program, or this one. With `watch: true`, it's watched from its start |
| `watch`, `unwatch` | Asks for one notice of a process's death, or takes that back |
| `exit`, `kill` | Ends this process, or any, with a reason |
| `finish` | Returns the `Program`, or fails with a `BuildError` |

A notice's reason is the one given to `exit` or `kill`, or else one of the texts `normal`,
`overflow`, `division_by_zero`, `not_an_int` and `not_a_pid`. It's `no_process` if the process was
dead before it was watched.

## Running it
| `Runtime` call | What it does |
|-|-|
| `new(budget = 2000)` | Sets how many steps are in a turn |
| `spawn`, `send`, `kill`, `new_ref` | As in a program |
| `open_inbox`, `read`, `watch`, `unwatch` | An inbox is a pid whose mail the host reads. `kill` closes it |
| `run`, `run_turn` | Runs until all are waiting, or for one turn. Use `run_turn` if a process might never stop |
| `advance`, `next_timeout` | Lets time pass, and says how long the host may sleep |
| `is_alive`, `mail_count`, `process_count`, `steps` | Looks on |

Nothing limits mailboxes, values or the number of processes, so a program can use up the host's
memory. A process can also make a value that's too deep or too large for the host's `==`, so take
what it sends apart with `items()` and patterns.

## What's quick
A step is one instruction, one piece of mail that's looked at, or one part of a comparison, so a long
search is spread over turns. A receive passes over these without looking at them:
- **Mail that's older than a ref that it needs.** Tag a request with `:new_ref`, and match the reply
  with `:same(tag)`.
- **All but the notice that it names,** as in `:notice(:same(server), …)`.
- **Mail that it has already turned down,** while it waits, and also when a loop comes back to it
  with the same values in its `:same` registers.

A `select` starts from the earliest place that any of its clauses needs.

test/server.stet is a busy server: 100,000 supervised conversations at once answer 10 million
requests, each by a call to a service, while another process makes a million calls from behind a
million unrelated messages. It takes about 10 s and 55 MB on one core of a slow, shared machine,
counting the host's own work. test/scale.stet times some smaller jobs. package.counts is a profile of
that server, to be taken again after the busiest code changes:
`stet build test/server.stet -o tmp/server --profile --for-package -- tmp/server 2`.

Values that need no allocation inside the runtime are integers of up to 63 bits, texts of up to 7
bytes, pids, refs, and tuples of up to 8 of those. A tuple inside another is slower. So is a program
with over 256 registers. A waiting process takes about 80 bytes, and 8 more for each register that it
needs at once. The runtime reuses the memory of its processes and small values, but only gives it
back when it's dropped.

## What's proved, and what's only tested
**Proved:**
- In a mailbox's list, new mail goes after all the rest.
- Stepping from one piece to the next never misses one, provided that the links between the list's
  holes are sound. That they stay sound is only tested.
- The newest ref that's recorded for a `Value` is at least as new as any inside it, however deep.

**Only tested** is everything else:
- That taking one piece of mail removes just that one and leaves the others in order, and that the
  jump to a ref passes no mail that holds it (core/mailbox.tests, and the mailbox's tested claims).
- That the runtime does just what the untuned one in core/plain/ does, step for step, and leaks no
  value. They're compared on random programs (core/twins.tests).
- That a receive takes the oldest match, and that watches and time limits work as described. Random
  programs are compared with a plain model, which searches a list from the start (tests/model.tests).
- That each sender's messages arrive in order, and are followed by exactly one notice, among
  processes that are preempted and killed at random (tests/crowd.tests).
- The budget, the taking of turns, crashes, the builder, and that a pid is never reused.
- The speed, by counting steps (tests/requests.tests) and at full size (test/).

**Checked at run time** are indexes, and the host's own mistakes. It's a panic to `advance` by a
negative time, or to give a running process's pid to a call that takes an inbox.
