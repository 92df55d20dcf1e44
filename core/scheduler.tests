import ./builder { Builder }

// No other test could get this far, so it starts just short of the limit.
test "a slot is retired before its generation can wrap around" {
  var scheduler = Scheduler.new(), frames = Frames.new()
  scheduler.vacate_slot(edit frames, scheduler.open_inbox())
  scheduler.processes[0].generation = last_generation - 1
  expect scheduler.spawn(edit frames, Builder.new().finish(), []).slot == 0
  _ = scheduler.run(edit frames, 2000, is_just_one: false)
  expect scheduler.open_inbox().slot == 1
}

test "the timers of receives that ended in time don't pile up" {
  var code = Builder.new(), scheduler = Scheduler.new(), frames = Frames.new()
  code.select_within([:message(:any, code.here())], milliseconds: :int(1000))
  program = code.finish()
  (busy, quiet) =
    (scheduler.spawn(edit frames, program, []), scheduler.spawn(edit frames, program, []))
  for _ in 0..1000 {
    scheduler.deliver(busy, Word(0))
    _ = scheduler.run(edit frames, 2000, is_just_one: false)
    expect scheduler.timers.unfiled.size <= 2
  }

  scheduler.advance(1s)
  _ = scheduler.run(edit frames, 2000, is_just_one: false)
  expect not scheduler.is_alive(busy) and not scheduler.is_alive(quiet)
}
