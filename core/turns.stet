// Gives processes their turns, and runs them by their shortcuts.

part of scheduler

// Gives turns to the processes that are ready, and returns how many steps they took.
internal fn Scheduler.run(
  edit self,
  edit frames: Frames,
  budget: Budget,
  is_just_one: Bool,
) -> Int {
  hint.no_inline()
  var steps = 0
  while @ready.pop_front() is some(pid) {
    // A process that's killed stays in the queue until it gets here.
    if not @is_alive(pid) { continue }
    steps += budget - @take_turn(pid, edit frames, budget)
    if is_just_one { break }
  }

  steps
}

// Returns how much of the budget is left.
inline fn Scheduler.take_turn(edit self, pid: Pid, edit frames: Frames, budget: Budget) -> Int {
  program = copy @processes[pid.slot].program else panic("a ready process has a program")
  var at: Size = @processes[pid.slot].next, fuel: Int = budget
  loop {
    start = @processes[pid.slot].frame
    @take_shortcuts(
      pid,
      program.code.value,
      edit frames.words[start..start + window_size],
      edit at,
      edit fuel,
    )
    if fuel == 0 {
      @ready.push_back(pid)
      break
    }

    // This is a copy, so that `fuel` can stay in one of the processor's registers.
    var left = fuel - 1
    next = @step(pid, edit frames, program, u32(at), edit left)
    fuel = left
    match next {
      :go_to(address) => at = address
      :wait => {
        @processes[pid.slot].state = :waiting
        break
      }
      :dead => return fuel
    }
  }

  @processes[pid.slot].next = u32(at)
  fuel
}

// Stops at the first instruction that the interpreter has to run, or when the fuel is nearly out.
inline fn Scheduler.take_shortcuts(
  edit self,
  pid: Pid,
  code: Code,
  edit frame: [Word],
  edit at: Size,
  edit fuel: Int,
) {
  require frame.size == window_size

  shortcuts = code.shortcuts[..]
  while fuel >= max_steps {
    match shortcuts[at] {
      :interpret => return
      :load(to, word) => if not put(edit frame[to], word) { return }
      :move(to, from) => {
        if frame[to].is_owner() { return }
        frame[to] = replace(edit frame[from], Word(0))
      }
      :duplicate(to, from) => {
        if frame[from].is_owner() { return }
        if not put(edit frame[to], frame[from]) { return }
      }
      :add(to, a, b) => if not put(edit frame[to], frame[a].plus(frame[b])) { return }
      :subtract(to, a, b) => if not put(edit frame[to], frame[a].minus(frame[b])) { return }
      :multiply(to, a, b) => {
        if not frame[b].is_int() { return }
        if not put(edit frame[to], frame[a].times(frame[b].int())) { return }
      }
      :divide(to, a, b) => if not put(
        edit frame[to],
        frame[a].over(frame[b].divisor() else return),
      ) {
        return
      }
      :remainder(to, a, b) => if not put(
        edit frame[to],
        frame[a].remainder(frame[b].divisor() else return),
      ) {
        return
      }
      :add_constant(to, a, c) => if not put(edit frame[to], frame[a].plus_int(c)) { return }
      :divide_by(to, a, m) => if not put(edit frame[to], frame[a].over(m)) { return }
      :divide_into(to, c, b) => if not put(edit frame[to], c.over(frame[b].divisor() else return)) {
        return
      }
      :remainder_by(to, a, m) => if not put(edit frame[to], frame[a].remainder(m)) { return }
      :linear(to, a, factor, c, steps) => {
        if not put(edit frame[to], frame[a].linear(factor, c)) { return }
        skip(edit at, edit fuel, steps)
        continue
      }
      :linear_remainder(to, a, factor, c, m, steps) => {
        if not put(edit frame[to], (frame[a].linear(factor, c) else return) % m) { return }
        skip(edit at, edit fuel, steps)
        continue
      }
      :scaled_sum(to, a, factor, b) => {
        if not frame[b].is_int() { return }
        if not put(edit frame[to], frame[a].linear(factor, frame[b])) { return }
        skip(edit at, edit fuel, 2)
        continue
      }
      :scaled_sum_remainder(to, a, factor, b, m, steps) => {
        if not frame[b].is_int() { return }
        if not put(edit frame[to], (frame[a].linear(factor, frame[b]) else return) % m) { return }
        skip(edit at, edit fuel, steps)
        continue
      }
      :jump(target) => {
        branch(edit at, edit fuel, 1, true, target)
        continue
      }
      :jump_if_is(a, range, target) => {
        branch(edit at, edit fuel, 1, range.has(frame[a]), target)
        continue
      }
      :jump_if_in(a, range, target) => {
        if not frame[a].is_int() { return }
        branch(edit at, edit fuel, 1, range.has(frame[a]), target)
        continue
      }
      :jump_if_equal(a, b, answer, target) => {
        if frame[a].is_owner() { return }
        branch(edit at, edit fuel, 1, (frame[a] == frame[b]) == answer, target)
        continue
      }
      :jump_if_less(a, b, answer, target) => {
        if not (frame[a] | frame[b]).is_int() { return }
        branch(edit at, edit fuel, 1, (frame[a] < frame[b]) == answer, target)
        continue
      }
      :jump_if_remainder(a, m, range, target) => {
        branch(edit at, edit fuel, 2, range.has(frame[a].remainder(m) else return), target)
        continue
      }
      :count(a, c, range, target) => {
        sum = frame[a].plus_int(c) else return
        frame[a] = sum
        branch(edit at, edit fuel, 2, range.has(sum), target)
        continue
      }
    }

    skip(edit at, edit fuel, 1)
  }
}

// Returns false if there's no result, or the register's old word would have to be released.
inline fn put(edit register: Word, result: Word?) -> Bool {
  word = result else return false
  if register.is_owner() { return false }
  register = word
  true
}

inline fn skip(edit at: Size, edit fuel: Int, steps: u8) {
  at += steps
  fuel -= steps
}

inline fn branch(edit at: Size, edit fuel: Int, steps: u8, is_taken: Bool, target: Address) {
  skip(edit at, edit fuel, steps)
  if is_taken { at = target }
}
