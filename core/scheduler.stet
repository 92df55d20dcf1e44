// The table of processes, and the queue of those that are ready.

part delivery, ending, interpreter, mail_shortcuts, owning, receiving, timeouts, turns, watching
part rules, rules/endings, rules/mail, rules/notices, rules/receives, rules/watches
part proofs/ending

import ./bookmarks { Bookmarks }
import ./bytecode { Address, Case, Code, Operand, Program, Register, Relation }
import ./candidates { pid_of }
import ./choosing { Choice, Chooser, can_match, choose_at_a_glance }
import ./deadlines { Deadlines, no_deadline }
import ./families { Families, a_branch_is_below, a_family_of_one, none_is_left_below }
import ./frames { Frames, window_size }
import ./mailbox { Mailbox, have_own_numbers, letters }
import ./probes { enter }
import ./ready_queue { ReadyQueue }
import ./room { Room }
import ./runtime { Budget, Mail }
import ./search { can_search, oldest_match, take_match }
import ./shortcuts { Receive, Source, max_steps }
import ./store { Store, max_block_size, subject }
import ./values { Pid, Ref, Value }
import ./wishes { is_well_formed }
import ./words { Word, nothing }

// A slot that reaches this generation is never used again, since starting over would revive pids.
const last_generation: u32 = 0xffff_ffff

const no_slot: u32 = 0xffff_ffff
const no_mailbox: u32 = 0xffff_ffff

// A process is ready while it's in the queue or having its turn.
type State = vacant | inbox | ready | waiting

// One slot of the table. Its generation counts the processes that have died in it. It's just 64
// bytes, so that it takes one line of the cache.
type Process {
  generation: u32 = 0,
  state: State = :vacant,
  program: Program? = none,
  next: Address = 0,
  frame: Size = 0,

  // If it has a mailbox, all its mail is there.
  letter: Word = nothing,
  mailbox: u32 = no_mailbox,

  // Of two alarms with the same deadline, the one with the lower serial number rings first.
  alarm: Alarm = :off,
  deadline: Int = 0,
  alarm_serial: Int = 0,
  is_unfiled: Bool = false,
  newest_listing: Listing = Listing {},
  has_older_listings: Bool = false,
}

internal type Scheduler {
  processes: List<Process> = [],
  vacant_slots: List<u32> = [],
  ready: ReadyQueue = ReadyQueue.new(),
  outbox: List<Parcel> = [],
  mailboxes: List<Mailbox> = [],
  vacant_mailboxes: List<u32> = [],
  store: Store = Store.new(),
  chooser: Chooser = Chooser.new(),
  timers: Timers = Timers {},
  watches: Watches = Watches {},
  families: Families = Families.new(),
  refs_made: Int = 0,
  internal readonly process_count: Size = 0,
}
  // No two processes share a mailbox, and those in the pool are clean.
  claim @processes.size <= no_slot
    and @mailboxes.size <= no_mailbox
    and loans_are_sound(@processes, @mailboxes.size)
  claim pool_is_sound(@vacant_mailboxes, @processes)
  claim every vacant in @vacant_mailboxes {
    vacant < @mailboxes.size and @mailboxes[vacant].is_clean()
  }

  // A process's list of watchers agrees with their own listings. So nobody is in one list twice.
  claim @watches.watchers.size == @processes.size and records_are_sound(@processes, @watches.older)
  claim lists_have_listings(@watches, @processes)
  claim listings_are_in_lists(@watches, @processes)

  // No process outlives its owner, and a vacant slot leaves no ties to the next process in it.
  claim every slot: u32 {
    if @families.owner(slot) is some(owner) {
      is_occupied(@processes, slot) and is_occupied(@processes, owner)
    }
  }

  // Only a give, a free, an owned spawn or a death changes who owns whom.
  claim every method except [
    give,
    free,
    kill,
    dismiss,
    end,
    end_family,
    run,
    take_turn,
    step,
    interpret,
  ] { identical(@families, old @families) }

  // Only a read, a receive, an unwatch or a death takes mail away.
  claim every method except [
    read,
    receive,
    take_oldest,
    remove_watch,
    discard_mail,
    run,
    take_turn,
    take_shortcuts,
    step,
    interpret,
  ] { @spares_mail(old self, no_slot) }

  // Only a watch, an unwatch or a death changes who watches whom.
  claim every method except [
    add_watch,
    remove_watch,
    watch_quickly,
    unwatch_quickly,
    list,
    unlist,
    kill,
    give,
    dismiss,
    end,
    end_family,
    end_alone,
    leave_lists,
    take_watchers,
    run,
    take_turn,
    take_shortcuts,
    step,
    interpret,
  ] {
    every watcher: Pid {
      every target: u32 {
        @is_watching(watcher, target) == (old self).is_watching(watcher, target)
      }
    }
  }

internal fn Scheduler.new() -> Scheduler { Scheduler {} }

internal fn Scheduler.open_inbox(edit self) -> Pid {
  proved require @outbox.is_empty()

  @occupy_slot(:inbox)
}

internal fn Scheduler.new_ref(edit self) -> Ref {
  @refs_made += 1
  Ref { serial: @refs_made }
}

internal fn Scheduler.spawn(
  edit self,
  edit frames: Frames,
  program: Program,
  arguments: [Value],
) -> Pid {
  proved require @outbox.is_empty()

  pid = @start(edit frames, program)
  for index, parameter in program.code.parameters {
    frames.words[@processes[pid.slot].frame + parameter.index] = @store.word_of(arguments[index])
  }

  pid
}

// Whether any value is still held. Once every process has ended, that would be a leak.
internal fn Scheduler.holds_values(self) -> Bool { not @store.is_empty() or not @chooser.is_idle() }

internal inline fn Scheduler.is_alive(self, pid: Pid) -> Bool {
  process = @processes.get(pid.slot) else return false
  process.generation == pid.generation and process.state != :vacant
}

// The host can't take mail from a process, since that could upset a receive that's under way.
internal fn Scheduler.is_open(self, inbox: Pid) -> Bool {
  if not @is_alive(inbox) { return false }
  if @processes[inbox.slot].state != :inbox { panic("the pid has to come from open_inbox") }
  true
}

// The caller has to set the parameters.
fn Scheduler.start(edit self, edit frames: Frames, program: Program) -> Pid {
  claim every pid: Pid {
    if (old self).is_alive(pid) { @is_alive(pid) }
  }

  claim @keeps_mail(old self)
    and every slot: u32 { @generation(slot) == (old self).generation(slot) }

  pid = @occupy_slot(:ready)
  edit process = @processes[pid.slot]
  process.frame = frames.add(program.code.register_count)
  process.program = program
  @ready.push(pid)
  pid
}

fn Scheduler.occupy_slot(edit self, state: State) -> Pid {
  proved require state != :vacant

  slot = @vacant_slots.pop() else {
    @processes.push(Process {})
    @watches.watchers.push(:nobody)
    (u32.of(@processes.size) else panic("memory runs out before 2^32 processes")) - 1
  }

  @processes[slot].state = state
  @process_count += 1
  @pid_in(slot)
}

fn Scheduler.pid_in(self, slot: u32) -> Pid {
  Pid { slot, generation: @processes[slot].generation }
}

inline fn Scheduler.wake(edit self, pid: Pid) {
  claim @keeps_watches(old self)
    and every slot: u32 { @last_notice(slot) == (old self).last_notice(slot) }
  claim @keeps_lives(old self) and @keeps_mail(old self)
  claim every slot: u32 { @keeps_notices(old self, slot) }

  if @processes[pid.slot].state != :waiting { return }
  @processes[pid.slot].state = :ready
  @ready.push(pid)
}
