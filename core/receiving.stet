// Runs a receive that has to search its process's mailbox.

part of scheduler

// Each letter that's looked at costs a step, and the caller has paid for the first. If the search
// doesn't finish, the next call carries on from the same place.
fn Scheduler.receive(
  edit self,
  slot: u32,
  edit frame: [Word],
  code: Code,
  here: Address,
  cases: [Case],
  limit: Duration?,
  edit fuel: Int,
) -> Next {
  spec is_sound = (old self).can_receive(slot, old frame, code, cases)
  spec before = (old self).mail(slot)
  spec oldest = oldest_match(before, cases, old frame, old @store)

  // It takes nothing but the oldest match, and only waits if there's none.
  claim if is_sound and @mail(slot) != before {
    oldest is some(at)
      and @mail(slot) == before.without(at)
      and result is :go_to(target)
      and leads_to(target, cases, before[at], old frame, old @store)
  }

  claim if is_sound and result == :wait { oldest is none }

  // If it takes nothing, it stays at this instruction until its time has run out.
  claim if is_sound and @mail(slot) == before and result is :go_to(next) and next != here {
    next == here + 1 and (old self).is_out_of_time(slot, limit)
  }

  claim @keeps_lives(old self) and @keeps_other_mail(old self, slot)

  if @processes[slot].alarm == :off and limit is some(time) and time <= 0s { @ring(slot) }
  edit mailbox = @mailboxes[@need_mailbox(slot)]
  edit process = @processes[slot]
  is_late = process.alarm == :rang

  // These steps put the search's claims in terms of the process's mail, and keep the proof quick.
  prove letters(mailbox.slots) == before and identical(@store, old @store)
  prove if is_sound {
    can_search(mailbox, @chooser, slot, frame, code, cases, @store)
  } by {
    cases (old @processes)[slot].mailbox == no_mailbox
  }

  outcome = take_match(
    edit mailbox,
    edit @chooser,
    slot,
    frame,
    code,
    cases,
    is_late,
    edit @store,
    edit fuel,
  )

  // So does this one.
  prove if is_sound and outcome is :taken(_, index) {
    oldest is some(at)
      and letters(mailbox.slots) == before.without(at)
      and index < cases.size
      and leads_to(cases[index].target, cases, before[at], old frame, old @store)
  }

  if outcome is :taken(..) | :timed_out {
    process.alarm = :off
  } else if process.alarm == :off and limit is some(time) {
    // No time passes during a turn, so a receive that ends in its first needs no alarm.
    @timers.set_alarm(edit process, slot, time)
  }

  if mailbox.size == 0 { @put_away_mailbox(slot) }
  match outcome {
    :taken(letter, index) => :go_to(enter(cases[index], letter, edit frame, edit @store))
    :timed_out => :go_to(here + 1)
    :out_of_steps => :go_to(here)
    :nothing_yet => :wait
  }
}
