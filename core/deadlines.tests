test "revising finds the earliest deadline, however they've changed" (changes: List<(u8, u8?)>) {
  var deadlines = Deadlines.new(), model = List.filled(256, no_deadline)
  for (slot, deadline) in changes {
    model[slot] = no_deadline
    if deadline is some(time) {
      model[slot] = time
      deadlines.add(slot, time)
    }

    loop {
      bound = deadlines.bound()
      expect model.all(time => bound <= time)
      if deadlines.revise_first(at => model[at]) == bound { break }
    }

    expect model.min() == deadlines.bound()
  }
}
