// Gets mail to processes, and from inboxes to the host.
//
// Most processes never have more than one message waiting, and keep it in their own record. They
// borrow a mailbox from the pool only while they need more.

part of scheduler

// The host's messages wait in an outbox while their receivers are fetched into the cache. It's
// flushed when it has this many, and before any other call that could tell.
const outbox_size = 64

type Parcel { to: Pid, message: Word }
  claim not @message.is_link()

internal fn Scheduler.send(edit self, to: Pid, message: Value) {
  claim @outbox.last()?.to == to
  claim every pid: Pid {
    if @is_alive(pid) {
      @all_mail(pid)
        == (old self).all_mail(pid)
          + if pid == to { [@outbox[@outbox.size - 1].message] } else { [] }
    }
  }

  @processes.prefetch(to.slot)
  if @outbox.size == outbox_size { @deliver_outbox() }
  @outbox.push(Parcel { to, message: @store.word_of(message) })
}

// A host's call that starts or ends a process, or touches mail or the queue, has to do this first.
internal inline fn Scheduler.flush(edit self) {
  if not @outbox.is_empty() { @deliver_outbox() }
}

fn Scheduler.deliver_outbox(edit self) {
  claim @outbox.is_empty() and @keeps_lives(old self)
  claim every pid: Pid {
    if @is_alive(pid) { @mail(pid.slot) == (old self).all_mail(pid) }
  }

  var parcels = @outbox.take()
  for parcel in parcels {
    process = @processes.get(parcel.to.slot) else continue
    if process.mailbox != no_mailbox { @mailboxes.prefetch(process.mailbox) }
  }

  for done, parcel in parcels {
    invariant every pid: Pid {
      if @is_alive(pid) {
        @mail(pid.slot) == (old self).mail(pid.slot) + messages_for(pid, parcels[..done])
      }
    }

    @deliver(parcel.to, parcel.message)
  }

  parcels.clear()
  @outbox = parcels
}

internal fn Scheduler.read(edit self, inbox: u32) -> Mail? {
  spec before = (old self).mail(inbox)

  proved require @outbox.is_empty()
  claim (result is none) == before.is_empty()
  claim @mail(inbox) == before[min(1, before.size)..] and @keeps_other_mail(old self, inbox)

  edit process = @processes[inbox]
  letter = if process.mailbox == no_mailbox {
    if process.letter == nothing { return none }
    replace(edit process.letter, nothing)
  } else {
    edit mailbox = @mailboxes[process.mailbox]
    if mailbox.size == 0 { return none }
    mailbox.remove(mailbox.first, @store)
  }

  value = @store.into_value(letter)
  if not letter.is_notice() { return :message(value) }
  [:pid(dead), reason] = value.items() else panic("a notice has a pid and a reason")
  :notice(dead, reason)
}

internal fn Scheduler.mail_count(self, pid: Pid) -> Size {
  process = @processes[pid.slot]
  queued = if process.mailbox == no_mailbox { 0 } else { @mailboxes[process.mailbox].size }
  queued + Int(process.letter != nothing) + @outbox.count(parcel => parcel.to == pid)
}

inline fn Scheduler.deliver(edit self, to: Pid, message: Word) {
  // It goes once to the end of its receiver's mail, and to nobody else.
  claim @keeps_lives(old self) and @keeps_other_mail(old self, to.slot)
  claim if not @is_alive(to) { @keeps_mail(old self) }
  claim if @is_alive(to) and not message.is_link() {
    @mail(to.slot) == (old self).mail(to.slot) + [message]
  }

  if not @is_alive(to) { return @store.release(message) }
  edit process = @processes[to.slot]
  if process.mailbox == no_mailbox and process.letter == nothing {
    process.letter = message
  } else {
    @enqueue(to.slot, message)
  }

  @wake(to)
}

fn Scheduler.enqueue(edit self, slot: u32, message: Word) {
  claim @keeps_lives(old self) and @keeps_other_mail(old self, slot)
  claim @mail(slot) == (old self).mail(slot) + [message]

  @mailboxes[@need_mailbox(slot)].push(message, @store)
}

fn Scheduler.notify(edit self, watcher: Pid, dead: Pid, reason: Word) {
  claim @was_told(old self, watcher.slot, dead)
  claim @has_newer_notice(old self, watcher.slot, dead)
  claim every slot: u32 { @keeps_notices(old self, slot) }
  claim @keeps_lives(old self)
    and @keeps_other_mail(old self, watcher.slot)
    and @keeps_watches(old self)
  claim every other: u32 {
    other == watcher.slot or @last_notice(other) == (old self).last_notice(other)
  }

  notice = @store.new_notice(:pid(dead), reason)
  @mailboxes[@need_mailbox(watcher.slot)].push(notice, @store)

  // Nobody else has this mailbox. The step keeps the proof quick.
  prove @keeps_other_mail(old self, watcher.slot)
  @wake(watcher)
}

inline fn Scheduler.has_notices(self, slot: u32) -> Bool {
  mailbox = @processes[slot].mailbox
  mailbox != no_mailbox and not @mailboxes[mailbox].notices.is_empty()
}

inline fn Scheduler.notice_position(self, slot: u32, dead: Pid) -> Size? {
  if @has_notices(slot) { @mailboxes[@processes[slot].mailbox].notices.get(dead) } else { none }
}

inline fn Scheduler.need_mailbox(edit self, slot: u32) -> u32 {
  mailbox = @processes[slot].mailbox
  if mailbox == no_mailbox { @borrow_mailbox(slot) } else { mailbox }
}

fn Scheduler.borrow_mailbox(edit self, slot: u32) -> u32 {
  claim @keeps_watches(old self)
  claim every other: u32 { @keeps_notices(old self, other) }
  claim every other: u32 {
    other == slot or @last_notice(other) == (old self).last_notice(other)
  }

  proved require slot >= @processes.size or @processes[slot].mailbox == no_mailbox
  claim @keeps_mail(old self) and @keeps_lives(old self)
  claim slot < @processes.size and result == @processes[slot].mailbox and result != no_mailbox
  claim identical(@store, old @store) and identical(@chooser, old @chooser)
  claim @mailboxes[result].searched_to == 0
    and identical(@mailboxes[result].bookmarks, Bookmarks.new())
  claim if (old self).mail(slot).all(letter => @store.is_sound(letter)) {
    @mailboxes[result].is_intact(@store)
  }

  edit process = @processes[slot]
  process.mailbox = @vacant_mailboxes.pop() else {
    @mailboxes.push(Mailbox.new())
    u32(@mailboxes.size) - 1
  }

  edit mailbox = @mailboxes[process.mailbox]
  mailbox.set_marks_refs(process.program?.code.pins_values else (process.state != :inbox))
  if process.letter != nothing { mailbox.push(replace(edit process.letter, nothing), @store) }
  process.mailbox
}

// The mailbox has to be empty. A process keeps one that's likely to fill again, but not its
// searches.
inline fn Scheduler.put_away_mailbox(edit self, slot: u32) {
  claim @keeps_mail(old self) and @keeps_lives(old self)

  edit mailbox = @mailboxes[@processes[slot].mailbox]
  if mailbox.is_busy { mailbox.clean(edit @store) } else { @return_mailbox(slot) }
}

// The mailbox has to be empty.
fn Scheduler.return_mailbox(edit self, slot: u32) {
  claim @keeps_mail(old self) and @keeps_lives(old self)
  claim slot < @processes.size and @processes[slot].mailbox == no_mailbox

  mailbox = replace(edit @processes[slot].mailbox, no_mailbox)
  @mailboxes[mailbox].clean(edit @store)
  @vacant_mailboxes.push(mailbox)
}

fn Scheduler.discard_mail(edit self, slot: u32) {
  @store.release(@processes[slot].letter)
  if @processes[slot].mailbox == no_mailbox { return }
  replace(edit @mailboxes[@processes[slot].mailbox], Mailbox.new()).discard(edit @store)
  @return_mailbox(slot)
}
