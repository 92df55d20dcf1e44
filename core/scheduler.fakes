// An audit of the whole state, for tests to run between the host's calls. It checks what the proofs
// take for granted, so a slip is found when it's made, even if no later call would show it.

import ./bookmarks { held_words, recall }
import ./bytecode { Op, Pattern }
import ./comparison { is_quickly_equal }
import ./mail_index { audit_index }
import ./store { audit_store }

pub fn audit_scheduler(scheduler: Scheduler, frames: Frames) {
  var held = scheduler.outbox.map(parcel => parcel.message)
  vacant_slots = Set.of(scheduler.vacant_slots)
  for slot, process in scheduler.processes {
    registers = frames.words[process.frame..][..process.program?.code.register_count else 0]
    expect not registers.any(word => word.is_notice()) and not process.letter.is_notice()
    held.extend(registers)
    if process.letter != nothing { held.push(process.letter) }
    if process.state == :waiting { expect process.letter == nothing and process.alarm != :rang }
    if process.state == :waiting { scheduler.audit_needs(process, registers) }
    if process.state != :ready { expect not scheduler.chooser.is_paused(u32(slot)) }
    if scheduler.mailboxes.get(process.mailbox) is some(mailbox) {
      held.extend(mailbox.slots.filter(word => not word.is_link()))
      held.extend(held_words(mailbox.bookmarks))
      audit_index(mailbox.index, mailbox.slots, scheduler.store)
      scheduler.audit_searches(process, mailbox, registers)
    }

    for tied in [scheduler.families.owner(u32(slot)), scheduler.families.newest(u32(slot))] {
      if tied is some(other) {
        expect process.state != :vacant and scheduler.processes[other].state != :vacant
      }
    }

    if process.state == :vacant {
      expect process.letter == nothing and process.mailbox == no_mailbox
      expect scheduler.watches.watchers[slot] is :nobody and vacant_slots.has(u32(slot))
    } else if scheduler.watches.watchers[slot] is :many(crowd) {
      expect crowd.slots.all(watcher => scheduler.processes[watcher].state != :vacant)
    }
  }

  expect scheduler.process_count == scheduler.processes.count(process => process.state != :vacant)
  expect scheduler.process_count + scheduler.vacant_slots.size == scheduler.processes.size
  lent = scheduler.processes.count(process => process.mailbox != no_mailbox)
  expect lent + scheduler.vacant_mailboxes.size == scheduler.mailboxes.size
  audit_store(scheduler.store, held)
}

// Apart from its mail, a waiting process holds no text, bytes or tuple that can't be of use again.
fn Scheduler.audit_needs(self, process: Process, registers: [Word]) {
  program = process.program else panic("a waiting process has a program")
  for index, word in registers {
    if word.is_owner() and @store.value_of(word) is not :int(_) | :pid(_) {
      expect can_read(program.code.ops, process.next, Register { index: u32(index) })
    }
  }

  mailbox = @mailboxes.get(process.mailbox) else return
  for key in held_words(mailbox.bookmarks).map(word => @store.value_of(word)) {
    expect mailbox.size > 0 and is_quickly_equal(key, key)
  }
}

// Whether some way on from an instruction reads the register before it sets it.
fn can_read(ops: [Op], from: Address, register: Register) -> Bool {
  var seen = Set<Address>(), ahead: List<Address> = [from]
  while ahead.pop() is some(at) {
    if seen.has(at) { continue }
    seen.add(at)
    var op = copy ops[at], is_read = false
    op.edit_operands((edit operand) => if operand.source() == register { is_read = true })
    if is_read or op.cases().any(case => has_part(case.pattern, :same(register))) { return true }
    for case in op.cases() {
      if not has_part(case.pattern, :bind(register)) { ahead.push(case.target) }
    }

    if op is :jump(target) | :jump_if(_, _, _, target) { ahead.push(target) }
    if op is not :jump(_) | :receive(_) | :exit(_) and op.result() != register {
      ahead.push(at + 1)
    }
  }

  false
}

fn has_part(pattern: Pattern, part: Pattern) -> Bool {
  pattern == part or (pattern is :tuple(parts) and parts.any(inner => has_part(inner, part)))
}

// Whatever a process remembers of its searches has to be true of its mail as that now is.
fn Scheduler.audit_searches(self, process: Process, mailbox: Mailbox, registers: [Word]) {
  program = process.program else return
  for op in program.code.ops {
    for case in op.cases() {
      var pinned = copy registers
      position = recall(mailbox.bookmarks, case, edit pinned)
      @expect_no_match(case, mailbox.slots[..position], pinned)
    }
  }

  if process.state == :waiting { expect mailbox.searched_to == mailbox.end() }
  if process.alarm != :rang { expect mailbox.end_in_time == 0 }
  if program.code.ops[process.next] is :receive(cases) | :receive_within(cases, _) {
    for case in cases {
      @expect_no_match(case, mailbox.slots[..mailbox.searched_to], registers)
    }
  } else {
    expect mailbox.searched_to == 0
  }
}

fn Scheduler.expect_no_match(self, case: Case, slots: [Word], registers: [Word]) {
  for letter in slots {
    if letter.is_link() or letter.is_notice() != (case.kind == :notice) { continue }
    expect not @is_match(case.pattern, @store.value_of(letter), registers)
  }
}

// Values that are too large to compare quickly count as different.
fn Scheduler.is_match(self, pattern: Pattern, value: Value, registers: [Word]) -> Bool {
  match pattern {
    :any | :bind(_) => true
    :same(register) => is_quickly_equal(@store.value_of(registers[register.index]), value)
    :int(number) => value == :int(number)
    :text(text) => value == Value.of_text(text)
    :value(expected) => value == expected
    :tuple(parts) => {
      if value is not :tuple(_) or value.items().size != parts.size { return false }
      every at, part in parts { @is_match(part, value.items()[at], registers) }
    }
  }
}

// Makes the vacant slots look as if this many processes had died in each.
pub fn age_vacant_slots(edit scheduler: Scheduler, generation: u32) {
  for slot in scheduler.vacant_slots { scheduler.processes[slot].generation = generation }
}
