# Notes

## Open questions
- **Does watching the same process twice give one notice or two?** SPEC.md says that a watcher gets
  exactly one, so a second watch changes nothing, and one `unwatch` ends both. (Erlang would give
  two.) A watch ends when its notice is received. Watching the dead process again after that is a
  new watch, and gets a notice of its own.

## Rules that must always hold
1. A receive takes the oldest message that matches, and leaves the others in their order.
2. Messages from one sender arrive in the order sent. None is doubled, and none is lost while its
   receiver lives.
3. A watcher gets exactly one notice of a death, after the dead process's last message.
4. Waiting for the reply to a fresh request stays quick behind a million unrelated messages, and a
   waiting process never looks at the same message twice.
5. No process can hog the runtime: a turn ends when its budget is spent, and every process that's
   ready gets a turn before any gets another.
6. A process that goes wrong ends only itself. It can't change another's data or panic the host.
7. A message for a dead process never reaches one that was started later.
