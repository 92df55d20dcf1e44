// Gives processes their turns, and runs them by their shortcuts.

part of scheduler

// Gives turns to the processes that are ready, and returns how many steps they took.
internal fn Scheduler.run(
  edit self,
  edit frames: Frames,
  budget: Budget,
  is_just_one: Bool,
) -> Int {
  proved require @outbox.is_empty()

  var steps = 0
  while @ready.pop() is some(pid) {
    @look_ahead(frames)

    // A process that's killed stays in the queue until it gets here.
    if not @is_alive(pid) { continue }
    steps += budget - @take_turn(pid, edit frames, budget)
    if is_just_one { break }
  }

  steps
}

// Fetches into the cache what the next few turns will need. Each stage reads what an earlier turn's
// has fetched.
inline fn Scheduler.look_ahead(self, frames: Frames) {
  @processes.prefetch(@ready.upcoming(8) else return)
  later = @processes[@ready.upcoming(4) else return]
  frames.prefetch(later.frame)
  if later.mailbox != no_mailbox { @mailboxes.prefetch(later.mailbox) }
  if later.letter.is_block() { @store.cells.prefetch(later.letter.index()) }
  sooner = @processes[@ready.upcoming(2) else return]
  if sooner.mailbox != no_mailbox { @mailboxes[sooner.mailbox].prefetch() }
}

// Returns how much of the budget is left.
inline fn Scheduler.take_turn(edit self, pid: Pid, edit frames: Frames, budget: Budget) -> Int {
  // A dead process never runs, so it can't send anything after its notices.
  proved require @is_alive(pid)

  // Whatever a process does, another that outlives its turn keeps all its mail, in order.
  claim @spares_mail(old self, pid.slot)

  // Moving the program out and back is quicker than copying it.
  program = @processes[pid.slot].program.take() else panic("a ready process has a program")
  var at: Size = @processes[pid.slot].next, fuel: Int = budget
  loop {
    invariant @is_alive(pid) and @spares_mail(old self, pid.slot)

    start = @processes[pid.slot].frame
    edit frame = frames.words[start..start + window_size]
    if @take_shortcuts(pid, program.code.value, edit frame, edit at, edit fuel) {
      @processes[pid.slot].state = :waiting
      break
    }

    if fuel == 0 {
      @ready.push(pid)
      break
    }

    // A process that ends needs its program, for the size of its frame.
    if @processes[pid.slot].program is none { @processes[pid.slot].program = program }

    // This is a copy, so that `fuel` can stay in one of the processor's registers.
    var left = fuel - 1
    next = @step(pid, edit frames, program, u32(at), edit left)
    fuel = left
    match next {
      :go_to(address) => at = address
      :wait => {
        @processes[pid.slot].state = :waiting
        break
      }
      :dead => return fuel
    }
  }

  @processes[pid.slot].next = u32(at)
  @processes[pid.slot].program = program
  fuel
}

// Returns true if the process has to wait. Otherwise it stops at the first instruction that the
// interpreter has to run, or when the fuel is nearly out.
inline fn Scheduler.take_shortcuts(
  edit self,
  pid: Pid,
  code: Code,
  edit frame: [Word],
  edit at: Size,
  edit fuel: Int,
) -> Bool {
  proved require @is_alive(pid)
  require frame.size == window_size
  claim @keeps_lives(old self) and @only_adds_mail(old self, pid.slot)

  shortcuts = code.shortcuts[..]
  while fuel >= max_steps {
    invariant @keeps_lives(old self) and @only_adds_mail(old self, pid.slot)

    match shortcuts[at] {
      :interpret => return false
      :move(to, from) => @store.assign(edit frame[to], @get(edit frame, code, from))
      :add(to, a, b) => if not put(edit frame[to], frame[a].plus(frame[b])) { return false }
      :subtract(to, a, b) => if not put(edit frame[to], frame[a].minus(frame[b])) { return false }
      :multiply(to, a, b) => {
        if not frame[b].is_int() { return false }
        if not put(edit frame[to], frame[a].times(frame[b].int())) { return false }
      }
      :divide(to, a, b) => if not put(
        edit frame[to],
        frame[a].over(frame[b].divisor() else return false),
      ) {
        return false
      }
      :remainder(to, a, b) => if not put(
        edit frame[to],
        frame[a].remainder(frame[b].divisor() else return false),
      ) {
        return false
      }
      :add_constant(to, a, c) => if not put(edit frame[to], frame[a].plus_int(c)) { return false }
      :divide_by(to, a, m) => if not put(edit frame[to], frame[a].over(m)) { return false }
      :divide_into(to, c, b) => if not put(
        edit frame[to],
        c.over(frame[b].divisor() else return false),
      ) {
        return false
      }
      :remainder_by(to, a, m) => if not put(edit frame[to], frame[a].remainder(m)) { return false }
      :linear(to, a, factor, c, steps) => {
        if not put(edit frame[to], frame[a].linear(factor, c)) { return false }
        skip(edit at, edit fuel, steps)
        continue
      }
      :linear_remainder(to, a, factor, c, m, steps) => {
        if not put(edit frame[to], (frame[a].linear(factor, c) else return false) % m) {
          return false
        }

        skip(edit at, edit fuel, steps)
        continue
      }
      :scaled_sum(to, a, factor, b) => {
        if not frame[b].is_int() { return false }
        if not put(edit frame[to], frame[a].linear(factor, frame[b])) { return false }
        skip(edit at, edit fuel, 2)
        continue
      }
      :scaled_sum_remainder(to, a, factor, b, m, steps) => {
        if not frame[b].is_int() { return false }
        if not put(edit frame[to], (frame[a].linear(factor, frame[b]) else return false) % m) {
          return false
        }

        skip(edit at, edit fuel, steps)
        continue
      }
      :jump(target) => {
        branch(edit at, edit fuel, 1, true, target)
        continue
      }
      :jump_if_is(a, range, target) => {
        branch(edit at, edit fuel, 1, range.has(frame[a]), target)
        continue
      }
      :jump_if_in(a, range, target) => {
        if not frame[a].is_int() { return false }
        branch(edit at, edit fuel, 1, range.has(frame[a]), target)
        continue
      }
      :jump_if_equal(a, b, answer, target) => {
        if frame[a].is_owner() { return false }
        branch(edit at, edit fuel, 1, (frame[a] == frame[b]) == answer, target)
        continue
      }
      :jump_if_less(a, b, answer, target) => {
        if not (frame[a] | frame[b]).is_int() { return false }
        branch(edit at, edit fuel, 1, (frame[a] < frame[b]) == answer, target)
        continue
      }
      :jump_if_remainder(a, m, range, target) => {
        branch(edit at, edit fuel, 2, range.has(frame[a].remainder(m) else return false), target)
        continue
      }
      :count(a, c, range, target) => {
        sum = frame[a].plus_int(c) else return false
        frame[a] = sum
        branch(edit at, edit fuel, 2, range.has(sum), target)
        continue
      }
      :branch(subject, is_spent, cases) => {
        word = frame[subject]
        if (choose_at_a_glance(cases, word, frame, @store) else return false) is :case(index) {
          letter = if is_spent {
            replace(edit frame[subject], Word(0))
          } else {
            @store.duplicate(word)
          }

          branch(edit at, edit fuel, 1, true, enter(cases[index], letter, edit frame, edit @store))
          continue
        }
      }
      :tuple(to, items) => @store.assign(edit frame[to], @pack(edit frame, code, items))
      :own_pid(to) => @store.assign(edit frame[to], Word.of_pid(pid) else return false)
      :new_ref(to) => @store.assign(edit frame[to], Word.of_ref(@new_ref()))
      :send((to, message)) => {
        receiver = to.peek(frame)
        if not receiver.is_pid() { return false }
        @deliver(receiver.pid(), @get(edit frame, code, message))
      }
      :send_tuple(send) => {
        receiver = send.to.peek(frame)
        if not receiver.is_pid() { return false }
        @deliver(receiver.pid(), @pack(edit frame, code, send.items))
        @store.assign(edit frame[send.made], Word(0))
        skip(edit at, edit fuel, 2)
        continue
      }
      :receive(receive) => {
        if receive.limit is some(limit) and limit.peek(frame).divisor() is none { return false }
        for register in receive.leftovers { @store.assign(edit frame[register], Word(0)) }
        match @take_oldest(pid.slot, edit frame, receive.cases) {
          :entered(target) => branch(edit at, edit fuel, 1, true, target)
          :nothing_yet => {
            @start_waiting(pid.slot, frame, receive.value)
            fuel -= 1
            return true
          }
          :needs_search => return false
        }

        continue
      }
      :watch(target) => if not @watch_quickly(pid.slot, target.peek(frame)) { return false }
      :unwatch(target) => if not @unwatch_quickly(pid.slot, target.peek(frame)) { return false }
    }

    skip(edit at, edit fuel, 1)
  }

  false
}

// Returns false if there's no result, or the register's old word would have to be released.
inline fn put(edit register: Word, result: Word?) -> Bool {
  word = result else return false
  if register.is_owner() { return false }
  register = word
  true
}

inline fn skip(edit at: Size, edit fuel: Int, steps: u8) {
  at += steps
  fuel -= steps
}

inline fn branch(edit at: Size, edit fuel: Int, steps: u8, is_taken: Bool, target: Address) {
  skip(edit at, edit fuel, steps)
  if is_taken { at = target }
}
