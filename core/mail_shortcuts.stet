// Runs the shortcuts that make tuples, send, receive and watch. Each returns false or none if it
// has changed nothing, and the interpreter has to run the instruction.

part of scheduler

// What a receive's shortcut did.
type Taken = entered(Address) | nothing_yet | needs_search

// Like `fetch`, it empties a spent register, which `moved_by` in leftovers.stet counts on.
inline fn Scheduler.get(edit self, edit frame: [Word], code: Code, source: Source) -> Word {
  word = source.peek(frame)
  if word.is_owner() { @get_owner(edit frame, code, source, word) } else { word }
}

inline fn Scheduler.get_owner(
  edit self,
  edit frame: [Word],
  code: Code,
  source: Source,
  word: Word,
) -> Word {
  if not source.is_spent { return @copy_owner(code, source, word) }
  frame[source.register] = Word(0)
  word
}

fn Scheduler.copy_owner(edit self, code: Code, source: Source, word: Word) -> Word {
  if source.mask == 0 {
    @store.word_of(code.constants[word.index()])
  } else {
    @store.duplicate(word)
  }
}

inline fn Scheduler.pack(edit self, edit frame: [Word], code: Code, sources: [Source]) -> Word {
  block = @store.new_block(sources.size)
  for index, source in sources {
    var item = source.peek(frame)
    if item.is_owner() {
      item = @store.into_item(@get_owner(edit frame, code, source, item))
    }

    @store.cells[block + index] = item
  }

  Word.of_tuple(block, sources.size)
}

// Takes the oldest letter, if it matches. A search would have started there, and set no bookmark.
inline fn Scheduler.take_oldest(edit self, slot: u32, edit frame: [Word], cases: [Case]) -> Taken {
  spec before = (old self).mail(slot)

  claim @keeps_lives(old self) and @keeps_other_mail(old self, slot)
  claim if result == :nothing_yet { before.is_empty() }
  claim if result is :entered(target)
      and before.first() is some(oldest)
      and can_match(cases, oldest, old frame, old @store) {
    leads_to(target, cases, oldest, old frame, old @store)
  }

  claim if result is :entered(_) {
    before.size > 0 and @mail(slot) == before[1..]
  } else {
    @mail(slot) == before
  }

  edit process = @processes[slot]
  if process.alarm == :rang { return :needs_search }
  var letter = process.letter
  if process.mailbox != no_mailbox {
    mailbox = @mailboxes[process.mailbox]
    if mailbox.size == 0 {
      @put_away_mailbox(slot)
      return :nothing_yet
    }

    if mailbox.was_passed_over { return :needs_search }
    letter = mailbox.slots[mailbox.first]
  } else if letter == nothing {
    return :nothing_yet
  }

  :case(index) = choose_at_a_glance(cases, letter, frame, @store) else return :needs_search
  process.alarm = :off
  if process.mailbox == no_mailbox {
    process.letter = nothing
  } else {
    edit mailbox = @mailboxes[process.mailbox]
    _ = mailbox.remove(mailbox.first, @store)
  }

  :entered(enter(cases[index], letter, edit frame, edit @store))
}

inline fn Scheduler.start_waiting(edit self, slot: u32, frame: [Word], receive: Receive) {
  claim @keeps_lives(old self) and @keeps_mail(old self)

  edit process = @processes[slot]
  if process.alarm == :off and receive.limit is some(limit) {
    @timers.set_alarm(edit process, slot, Duration.from_ms(limit.peek(frame).int()))
  }
}

inline fn Scheduler.watch_quickly(edit self, slot: u32, target: Word) -> Bool {
  claim if result {
    @is_alive(target.pid())
      and @has_listing(slot, target.pid().slot)
      and @changes_one_listing(old self, slot, target.pid().slot)
  } else {
    @keeps_watches(old self)
  }

  claim @keeps_lives(old self) and @keeps_mail(old self)

  if not target.is_pid() or not @is_alive(target.pid()) or @has_notices(slot) { return false }
  process = @processes[slot]
  if process.newest_listing.target != no_slot or process.has_older_listings { return false }
  if @watches.watchers[target.pid().slot] is not :many(_) { return false }
  @list(slot, target.pid().slot)
  true
}

inline fn Scheduler.unwatch_quickly(edit self, slot: u32, target: Word) -> Bool {
  claim if result {
    @is_alive(target.pid())
      and not @has_listing(slot, target.pid().slot)
      and @changes_one_listing(old self, slot, target.pid().slot)
  } else {
    @keeps_watches(old self)
  }

  claim @keeps_lives(old self) and @keeps_mail(old self)

  if not target.is_pid() or @processes[slot].newest_listing.target != target.pid().slot {
    return false
  }

  if not @is_alive(target.pid()) { return false }
  @unlist(slot, target.pid().slot)
  true
}
