import ./builder { Builder }

fn Scheduler.run_all(edit self) { _ = @run(2000, is_just_one: false) }

// No other test could get this far, so it starts just short of the limit.
test "a slot is retired before its generation can wrap around" {
  var scheduler = Scheduler.new()
  scheduler.vacate_slot(scheduler.open_inbox())
  scheduler.processes[0].generation = last_generation - 1
  expect scheduler.start(Builder.new().finish(), []).slot == 0
  scheduler.run_all()
  expect scheduler.open_inbox().slot == 1
}

test "the timers of receives that ended in time don't pile up" {
  var code = Builder.new(), scheduler = Scheduler.new()
  code.select_within([:message(:any, code.here())], milliseconds: :int(1000))
  program = code.finish()
  (busy, quiet) = (scheduler.start(program, []), scheduler.start(program, []))
  for _ in 0..1000 {
    scheduler.send(busy, :int(0))
    scheduler.run_all()
    expect scheduler.timers.unfiled.size <= 2
  }

  scheduler.advance(1s)
  scheduler.run_all()
  expect not scheduler.is_alive(busy) and not scheduler.is_alive(quiet)
}
