# Reviews

## 2027-01-07, of commit 28ab53f
I read all of core/, and called the built library from a program outside it. I tried gathering
replies with several kinds of tag, calls behind a million messages with each kind of second clause,
notices that no clause takes, rings, very deep values and patterns, very long programs, and 100,000
idle processes. I also ran the comparisons with the plain runtime and the plain model on 30,000 new
seeds. I found no wrong answer, lost mail or doubled notice. The bugs are all in time or memory.
The budget is 2,000 unless it's given.

### Bugs, worst first
1. **Gathering is quadratic when the requests share one fresh ref.**
   - *Input:* A process makes one `:new_ref`, and starts 100,000 workers with it. Worker i answers
     `("reply", tag, i, i)` after (7919 i mod 1009) + 1 ms. Once all have answered, the process
     receives `:tuple([:text("reply"), :same(tag), :same(i), :bind(x)])` for each i, highest first.
   - *Right:* Rule 4 in NOTES.md says that gathering never takes the product of the requests and the
     mail. Neither of its two limits applies, since each message has one ref and the clause needs
     it. With a ref for each worker, the same job takes 900,000 steps and 0.1 s.
   - *Seen:* The right sum, after 2.5 billion steps and 48 s. For 10,000 it's 25 million steps.
   - *Likewise:* A process has a million unread `("data", session, n)`, where `session` is a ref. It
     makes 1,000 calls with fresh tags, and call i also selects on `("cancel", session, i)`. That
     takes a billion steps and 15 s. Without the i, it's a million steps and 11 ms.
2. **An idle process keeps memory for every pattern in its program.**
   - *Input:* A program has a `branch` of 1,000 cases, which never runs. After that in its text, it
     receives "go", and then takes any message in a loop. Start 100,000 of it, one at a time. Send
     each ten integers and then "go", and run until it waits with an empty mailbox.
   - *Right:* README.md says that one that has had a queue of mail "may keep a few hundred more"
     bytes, and that a mailbox gives the rest back. With no cases, the whole job takes 47 MB.
   - *Seen:* 3.1 GB, which is 31 KB for each idle process. With 100 cases it's 353 MB.
3. **A notice that a loop has turned down makes it search its old mail again on every pass.**
   - *Input:* A process watches a helper, which ends with "normal". It loops on a `select` of
     `("work", x)` and `:notice(:same(helper), :tuple([:text("error"), :any]), …)`. After the
     notice it gets a million `("data", n)`, and then a million `("work", n)`.
   - *Right:* README.md says that a loop passes over mail that it has already turned down, and that
     a clause with no ref looks at each piece once. If the helper is still alive, or the clause has
     `:any` for the pid, it takes 4 million steps and 0.06 s.
   - *Seen:* The right count, after 2 billion steps and 14 s. Each receive costs a whole turn. With
     a budget of a million, just 1,000 "work" messages take a billion steps and 7.5 s.
4. **A process with many variables pays for all of them, and not just those that it needs at once.**
   - *Input:* A program has 200 registers. It sets each to `:own_pid`, tests it once and never uses
     it again, and then waits. Start 100,000 of it.
   - *Right:* README.md says about 80 bytes, "and 8 more for each register that it needs at once".
     With 60 such registers, the whole job takes no more than 13 MB.
   - *Seen:* 164 MB. It's 59 MB with 64 registers, and 777 MB with 1,000.

### Known gaps, for the owner to decide
README.md or NOTES.md names each of these. I tried them, and each could hurt a user.
- **Should a process in a ring survive dismissing its helpers?** A and B own each other, and the
  host dismisses A's helpers with "x". A ends too, with `("owner_died", "x")`, though the ticket
  says that it carries on. This is the open question in NOTES.md.
- **Should a process be able to stop a host that uses `==`?** On two tuples that are a million deep,
  the host stops with a stack overflow. Comparing two values that each took 30 instructions to
  build, by pairing a register with itself, takes 8.5 s, and each more instruction doubles the work.
- **Should a second clause be able to make a fresh request slow?** 1,000 calls behind a million
  messages take 13,000 steps. Adding the clause `("cancel", :same(call_number))` makes that a
  billion steps and 6 s. So does a clause whose key never changes but has 20 parts, in 11 s.
- **Should messages with many refs be searched for each reply?** 1,000 replies behind 100,000 newer
  messages take 200,000 steps if each of those has 32 refs, and 100 million if it has 33.

## 2027-01-07, second review, of commit a7238bd
The code is as it was above, so those four bugs are still open. I read it again, and called the
built library from a program outside it, on what that review doesn't mention. These all held:
- Owning, rings, dismissing and watching among inboxes, against a new model of the rules in
  NOTES.md, on 50,000 runs of 300 calls.
- A million time limits, each set again and then run out to the millisecond.
- A million watchers of two, two watchers of a million, and 1,500 of 1,500.
- 270 million children in turn, which takes one slot's pids past those that fit in a word.
- Deep comparisons at a budget of 1, and deep values that pass between the host's tasks.

I found no wrong answer, lost mail or doubled notice. There are four more bugs in time or memory.
The budget is 2,000 unless it's given.

### Bugs, worst first
1. **A supervisor keeps memory for its dead children, if another watched them too.**
   - *Input:* A supervisor starts 50,000 children with `watch: true` and `owned: true`, and loops
     on `:notice(:any, :any, …)`. One inbox watches each child too, as a logger might. All but 10
     of the children end, and every notice is read. Do that for 1,000 supervisors, one at a time.
   - *Right:* Rule 9 in NOTES.md says that an owner keeps no memory for those that have died.
     README.md only excepts the list of a live process's watchers. If the inbox doesn't watch, the
     whole job takes 13 MB, and if all the children end, it takes 24 MB.
   - *Seen:* 1.6 GB with 11,002 alive, which is 1.6 MB for each idle supervisor. With 10,000
     supervisors that each start 1,000 and keep 2, it's 340 MB against 16 MB.
2. **An idle process keeps the last key that it searched for, even after it clears the register.**
   - *Input:* A process receives `("req", :bind(x))` and then `("ack", :same(x))`, sets x to 0, and
     takes any message in a loop. Start 10,000, one at a time. Send each `("req", b)`, ten integers
     and `("ack", b)`, where b is its own 100 KB of bytes, and run until its mailbox is empty.
   - *Right:* No register or mail holds b, and README.md says that a process that has had a queue
     "may keep a few hundred more" bytes. With two integers in place of ten, the job takes 2 MB.
   - *Seen:* 987 MB, which is all of every b.
3. **Gathering isn't in proportion to the mail when each request is known by a pair of refs.**
   - *Input:* The host makes 1,000 refs for rows and 1,000 for columns, and sends a process each of
     the million `(row, column)` pairs once, shuffled. The process receives
     `:tuple([:same(row), :same(column)])` for each pair, a row at a time.
   - *Right:* Rule 4 says that gathering takes time in proportion to the requests plus the mail.
     Neither of its limits applies, since each message has two parts and the clause needs both
     refs. If each pair's second ref is its own, the job takes 7 million steps and 2 s.
   - *Seen:* It ends, after 109 million steps and 56 s. That's 109 steps for each reply, against 37
     for 300 by 300, and 17 for 100 by 100. It's akin to bug 1 above, but the key is all refs.
4. **A loop loses its place for a key that's well within both limits.**
   - *Input:* A process loops on `("work", :same(key))`, where the key never changes, and is a tuple
     of six texts of 300 bytes. It has a million integers, and then 10,000 `("work", key)`.
   - *Right:* README.md and rule 4 say that a key only counts as changed above about 16 parts or
     4 KB. This has 6 parts and 1.8 KB. With five such texts it takes 1.2 million steps and 17 ms,
     and 16 texts of 256 bytes keep their place too.
   - *Seen:* 10 billion steps and 20 s, since each receive searches all the integers again.

### For the owner to decide
- **Should one unread message make an idle process keep a value that it has finished with?** A
  process loops on `("req", :bind(x))`, and tests x once. 10,000 of them that have each had one
  request of 100 KB take 2 MB. If each also has one stray message, such as a late reply, they take
  986 MB, and about the same with a budget of 1 or 2. README.md counts only the registers that a
  process "needs at once", but it doesn't say when a value is let go.
- **Should a process be able to stall a host that looks a value up in a Set?** NOTES.md says that a
  Value can be a key, and warns only of `==`. One `has`, in a Set of 100 integers, takes 5 s for a
  value that was made by pairing a register with itself 29 times. Each more pairing doubles that.
