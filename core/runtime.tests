import ./builder { Builder }

// No other test could get this far, so it starts just short of the limit.
test "a slot is retired before its generation can wrap around" {
  var runtime = Runtime.new()
  runtime.kill(runtime.open_inbox(), :int(0))
  runtime.processes[0].generation = last_generation - 1
  expect runtime.spawn(Builder.new().finish()).slot == 0
  runtime.run()
  expect runtime.open_inbox().slot == 1
}

test "the timers of receives that ended in time don't pile up" {
  var code = Builder.new(), runtime = Runtime.new()
  code.select_within([:message(:any, code.here())], milliseconds: :int(1000))
  program = code.finish()
  (busy, quiet) = (runtime.spawn(program), runtime.spawn(program))
  for _ in 0..1000 {
    runtime.send(busy, :int(0))
    runtime.run()
    expect runtime.timers.unfiled.size <= 2
  }

  runtime.advance(1s)
  runtime.run()
  expect not runtime.is_alive(busy) and not runtime.is_alive(quiet)
}
