// Who watches whom, and what happens when a process dies.

part of runtime

// A watch lasts until its notice is received, so that watching again meanwhile adds no second one.
// `notified` has the notice's arrival number in the watcher's mailbox.
type Watch = alive | notified(Int)

// A process's watchers are exactly those whose watch on it is `:alive`.
type Watches { watchers: Set<Pid> = Set(), watched: Map<Pid, Watch> = Map() }

// Has an inbox watch a process, as `Builder.watch` has a process do.
pub fn Runtime.watch(edit self, inbox: Pid, target: Pid) {
  if @is_open(inbox) { @add_watch(inbox, target) }
}

// Ends an inbox's watch, as `Builder.unwatch` ends a process's.
pub fn Runtime.unwatch(edit self, inbox: Pid, target: Pid) {
  if @is_open(inbox) { @remove_watch(inbox, target) }
}

fn Runtime.add_watch(edit self, watcher: Pid, target: Pid) {
  if @processes[watcher.slot].edit_watches().watched.has(target) { return }
  if @is_alive(target) {
    @processes[watcher.slot].edit_watches().watched[target] = :alive
    @processes[target.slot].edit_watches().watchers.add(watcher)
  } else {
    @notify(watcher, target, Letter.notice(target, Value.of_text("no_process")))
  }
}

// This may remove a letter, so the watcher mustn't be in the middle of a receive.
fn Runtime.remove_watch(edit self, watcher: Pid, target: Pid) {
  edit watches = @processes[watcher.slot].watches else return
  watch = watches.watched.swap_remove(target) else return
  match watch {
    :alive => @processes[target.slot].edit_watches().watchers.swap_remove(watcher)
    :notified(arrival) => {
      edit mailbox = @processes[watcher.slot].mailbox
      _ = mailbox.remove(mailbox.position_of(arrival))
    }
  }
}

// Every send is delivered at once, so the notices come after all that the process has sent.
fn Runtime.end(edit self, pid: Pid, take reason: Value) {
  watches = @vacate_slot(pid).watches else return

  // A process may have been watching itself.
  for target, watch in watches.watched {
    if watch == :alive and target != pid {
      @processes[target.slot].edit_watches().watchers.swap_remove(pid)
    }
  }

  notice = Letter.notice(pid, reason)
  for watcher in watches.watchers {
    if watcher != pid { @notify(watcher, pid, notice) }
  }
}

fn Runtime.notify(edit self, watcher: Pid, dead: Pid, take notice: Letter) {
  arrival = @processes[watcher.slot].mailbox.next_arrival
  @processes[watcher.slot].edit_watches().watched[dead] = :notified(arrival)
  @deliver(watcher, notice)
}

fn Process.notice_position(self, dead: Pid) -> Size? {
  watches = try @watches
  :notified(arrival) = try watches.watched.get(dead) else return none
  @mailbox.position_of(arrival)
}

// Takes a letter out of the mailbox. If it's a notice, that ends its watch.
fn Process.accept(edit self, position: Size) -> Letter {
  letter = @mailbox.remove(position)
  if letter.kind == :notice { @edit_watches().watched.swap_remove(letter.death().0) }
  letter
}

// Most processes have nothing to do with watches, so theirs are made when first needed.
fn Process.edit_watches(edit self) -> edit Watches {
  if @watches is none { @watches = Box.of(Watches {}) }
  edit watches = @watches else panic("it has just been set")
  watches.value
}
