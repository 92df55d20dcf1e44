# Notes

## Open questions
None.

## Rules that must always hold
1. A receive takes the oldest message that matches, and leaves the others in their order.
2. Messages from one sender arrive in the order sent. None is doubled, and none is lost while its
   receiver lives.
3. A watcher gets exactly one notice of a death, after the dead process's last message, even if it
   asked twice. When a family ends, it hears of each process before that one's owner, and of the
   first to die last, in a ring too. Among those with one owner, the one that it got most recently
   comes first, with all that it owns.
4. Waiting for the reply to a fresh request stays quick behind a million unrelated messages, whether
   they came before or after it, and a waiting process never looks at the same message twice. A
   loop passes over the mail that it has already turned down, notices included.
   Gathering replies takes time in proportion to the requests plus the mail, never to their product,
   whether each request has its own ref, or they share one and differ by a number. These are the
   limits:
   - A message with several refs in more than 32 parts may be searched for each reply.
   - So may those that have the clause's refs, and only differ from its key after the key's first 32
     parts, or after the first 256 bytes of a text or of bytes.
   - A clause with no ref searches the mail again whenever its key changes, and a key that takes
     more than about 16 steps to compare counts as changed each time.
5. No process can hog the runtime, however full its mailbox is: a turn ends when its budget is
   spent, and every process that's ready gets a turn before any gets another.
6. A process that goes wrong ends only itself and what it owns. It can't change another's data or
   panic the host, unless the host compares or looks up a value that's too deep or too large for it.
7. A message for a dead process never reaches one that was started later.
8. No process outlives its owner, and ownership ends no others. A later process is never taken for
   a dead one's owner, or for something that it owned.
9. Starting, giving or freeing an owned process is no slower for a large or deep family, and an
   owner keeps no memory for those that have died or left it, whoever else watched them. Ending a
   family takes time in proportion to its processes, mail and watches, and no depth overflows the
   stack. So does a dismissal, counting only what it ends.
10. After a dismissal, none of the process's helpers is alive, at any depth. Each that it owned
    directly ends as a family of its own under rule 3, the most recent first. The process carries on
    with its mail, watches and time limit, unless its own owner was among them. So one in a ring
    ends, and one that only owns itself survives.
11. An idle process's memory depends on what it still needs, and not on what it has finished with.
    It holds no value that its program can't read again, and what it keeps with an empty mailbox
    doesn't grow with its program's size. README.md gives the limits.

## Other rules
- Notices aren't messages. Only a `:notice` clause takes one, so a catch-all can't swallow a death,
  and no process can forge one.
- Of two clauses that match the oldest matching mail, the first is taken.
- Watching a process twice gives one notice, and one `unwatch` ends both. A watch ends when its
  notice is received. Watching the dead process again after that is a new watch, with a notice of
  its own.
- A `:same` key that takes more than about 16 steps to compare counts as changed each time, since
  doing that within one step could hog the runtime. So a loop doesn't keep its place for that
  clause.
- The host's `==` on Values is the language's own, so a Value can be a key in a Map or a Set. It
  overflows the stack on two tuples that are a million deep, which a process can send, and either
  it or a lookup takes as long as the value has parts, however many of those are shared.
- A message or a kill for a dead process does nothing, and nobody is told.
- Any process can kill any other whose pid it has. Nothing can catch a kill.
- Giving a process to its present owner doesn't make it that owner's most recent. Freeing it and
  giving it back does.
- A `give` crashes with `not_a_pid` if either value isn't a pid, even if the other is a dead one.
- The first reason in a family is wrapped once, whatever it is, and so is a dismissal's. So if a
  process exits with `("owner_died", "x")`, those that it owns have
  `("owner_died", ("owner_died", "x"))`.
- A process that owns itself isn't its own helper. It survives a dismissal, and still owns itself.
- When a dismissal reaches the helper that leads round a ring, that one's family includes the
  process and its older helpers. They're heard of in that family's order, with that helper last. The
  older helpers still have the given reason, and the process has `("owner_died", that reason)`.
- An inbox that dies with its owner loses its unread mail, as it does when it's killed.
- `unwatch` also removes a notice that has arrived but hasn't been received.
- The order in which a death's several watchers are told is repeatable, but isn't promised.
- A time limit counts from when its receive begins. Mail that arrived before it ran out is still
  taken, however late the process gets its turn, and mail that arrived after is left.
- A time limit that's longer than a Duration can be, about 36,000 years, is cut to that.
- Integers have 64 bits. Division rounds toward zero, and overflow is a crash.
- Some work is done within one step, however large: freeing a value, closing a mailbox's holes,
  dropping its index, giving back the room of watches, telling a dead process's watchers, ending a
  family, and a dismissal. Each is in proportion to the work that built it up.
- A pid or a ref means something only in the runtime that made it, and a register or a label only in
  its builder. A stray one is taken for the one that has its number, if there is one.
- A value is printed only up to its first 200 parts.
