# Reviews

## 2027-01-07, of commit 28ab53f
I read all of core/, and called the built library from a program outside it. I tried gathering
replies with several kinds of tag, calls behind a million messages with each kind of second clause,
notices that no clause takes, rings, very deep values and patterns, very long programs, and 100,000
idle processes. I also ran the comparisons with the plain runtime and the plain model on 30,000 new
seeds. I found no wrong answer, lost mail or doubled notice. The bugs are all in time or memory.
The budget is 2,000 unless it's given.

### Bugs, worst first
1. **Gathering is quadratic when the requests share one fresh ref.**
   - *Input:* A process makes one `:new_ref`, and starts 100,000 workers with it. Worker i answers
     `("reply", tag, i, i)` after (7919 i mod 1009) + 1 ms. Once all have answered, the process
     receives `:tuple([:text("reply"), :same(tag), :same(i), :bind(x)])` for each i, highest first.
   - *Right:* Rule 4 in NOTES.md says that gathering never takes the product of the requests and the
     mail. Neither of its two limits applies, since each message has one ref and the clause needs
     it. With a ref for each worker, the same job takes 900,000 steps and 0.1 s.
   - *Seen:* The right sum, after 2.5 billion steps and 48 s. For 10,000 it's 25 million steps.
   - *Likewise:* A process has a million unread `("data", session, n)`, where `session` is a ref. It
     makes 1,000 calls with fresh tags, and call i also selects on `("cancel", session, i)`. That
     takes a billion steps and 15 s. Without the i, it's a million steps and 11 ms.
2. **An idle process keeps memory for every pattern in its program.**
   - *Input:* A program has a `branch` of 1,000 cases, which never runs. After that in its text, it
     receives "go", and then takes any message in a loop. Start 100,000 of it, one at a time. Send
     each ten integers and then "go", and run until it waits with an empty mailbox.
   - *Right:* README.md says that one that has had a queue of mail "may keep a few hundred more"
     bytes, and that a mailbox gives the rest back. With no cases, the whole job takes 47 MB.
   - *Seen:* 3.1 GB, which is 31 KB for each idle process. With 100 cases it's 353 MB.
3. **A notice that a loop has turned down makes it search its old mail again on every pass.**
   - *Input:* A process watches a helper, which ends with "normal". It loops on a `select` of
     `("work", x)` and `:notice(:same(helper), :tuple([:text("error"), :any]), …)`. After the
     notice it gets a million `("data", n)`, and then a million `("work", n)`.
   - *Right:* README.md says that a loop passes over mail that it has already turned down, and that
     a clause with no ref looks at each piece once. If the helper is still alive, or the clause has
     `:any` for the pid, it takes 4 million steps and 0.06 s.
   - *Seen:* The right count, after 2 billion steps and 14 s. Each receive costs a whole turn. With
     a budget of a million, just 1,000 "work" messages take a billion steps and 7.5 s.
4. **A process with many variables pays for all of them, and not just those that it needs at once.**
   - *Input:* A program has 200 registers. It sets each to `:own_pid`, tests it once and never uses
     it again, and then waits. Start 100,000 of it.
   - *Right:* README.md says about 80 bytes, "and 8 more for each register that it needs at once".
     With 60 such registers, the whole job takes no more than 13 MB.
   - *Seen:* 164 MB. It's 59 MB with 64 registers, and 777 MB with 1,000.

### Known gaps, for the owner to decide
README.md or NOTES.md names each of these. I tried them, and each could hurt a user.
- **Should a process in a ring survive dismissing its helpers?** A and B own each other, and the
  host dismisses A's helpers with "x". A ends too, with `("owner_died", "x")`, though the ticket
  says that it carries on. This is the open question in NOTES.md.
- **Should a process be able to stop a host that uses `==`?** On two tuples that are a million deep,
  the host stops with a stack overflow. Comparing two values that each took 30 instructions to
  build, by pairing a register with itself, takes 8.5 s, and each more instruction doubles the work.
- **Should a second clause be able to make a fresh request slow?** 1,000 calls behind a million
  messages take 13,000 steps. Adding the clause `("cancel", :same(call_number))` makes that a
  billion steps and 6 s. So does a clause whose key never changes but has 20 parts, in 11 s.
- **Should messages with many refs be searched for each reply?** 1,000 replies behind 100,000 newer
  messages take 200,000 steps if each of those has 32 refs, and 100 million if it has 33.
