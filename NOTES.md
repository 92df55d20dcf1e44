# Notes

## Open questions
None.

## Rules that must always hold
Rules 4, 6 and 11 hold within the limits that README.md lists.

1. A receive takes the oldest message that matches, and leaves the others in their order.
2. Messages from one sender arrive in the order sent. None is doubled, and none is lost while its
   receiver lives.
3. A watcher gets exactly one notice of a death, after the dead process's last message, however
   often it asked. Its watch lasts until it receives that notice, or until one `unwatch`, which also
   removes a notice that has arrived. Watching again after that is a new watch, with a notice of its
   own.
4. Waiting for the reply to a fresh request stays quick behind a million unrelated messages, whether
   they came before or after it, and a waiting process never looks at the same message twice. A
   loop passes over the mail that it has already turned down, notices included. Gathering replies
   takes time in proportion to the requests plus the mail, never to their product, whether each
   request has its own ref, or they share one and differ by a number.
5. No process can hog the runtime, however full its mailbox is: a turn ends when its budget is
   spent, and every process that's ready gets a turn before any gets another.
6. A process that goes wrong ends only itself and what it owns. It can't change another's data or
   panic the host.
7. A later process is never taken for a dead one. It gets none of that one's messages, and is never
   taken for its owner, or for something that it owned.
8. No process outlives its owner, and ownership ends no others. When a family of any shape ends, a
   watcher hears of the first to die last, and of each other process before that one's owner. Among
   those with one owner, the one that it got most recently comes first, with all that it owns.
9. Starting, giving or freeing an owned process is no slower for a large or deep family. Ending a
   family takes time in proportion to its processes, mail and watches, and no depth overflows the
   stack. So does a dismissal, counting only what it ends.
10. After a dismissal, none of the process's helpers is alive, at any depth. Each that it owned
    directly ends as a family of its own under rule 8, the most recent first. The process carries on
    with its mail, watches and time limit, unless its own owner was among those helpers.
11. An idle process's memory depends on what it still needs, and not on what it has finished with.
    It holds no value that its program can't read again, and what it keeps with an empty mailbox
    doesn't grow with its program's size. An owner keeps no memory for those that have died or left
    it, whoever else watched them.

## Other rules
- Notices aren't messages. Only a `:notice` clause takes one, so a catch-all can't swallow a death,
  and no process can forge one.
- Nobody is told when a message or a kill is for a dead process.
- Any process can kill any other whose pid it has. Nothing can catch a kill.
- Freeing a process and giving it back makes it its owner's most recent.
- A `give` crashes with `not_a_pid` if either value isn't a pid, even if the other is a dead one.
- The first reason in a family is wrapped once, whatever it is, and so is a dismissal's. So if a
  process exits with `("owner_died", "x")`, those that it owns have
  `("owner_died", ("owner_died", "x"))`.
- An inbox loses its unread mail when it's killed, or dies with its owner.
- The order in which a death's several watchers are told is repeatable, but isn't promised.
- A time limit counts from when its receive begins. Mail that arrived before it ran out is still
  taken, however late the process gets its turn, and mail that arrived after is left.
- Division rounds toward zero.
- A pid or a ref means something only in the runtime that made it, and a register or a label only in
  its builder. A stray one is taken for the one that has its number, if there is one.
