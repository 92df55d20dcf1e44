import ./builder { Builder }

// No other test could get this far, so it starts just short of the limit.
test "a slot is retired before its generation can wrap around" {
  var runtime = Runtime.new()
  runtime.processes.push(Process { generation: last_generation - 1 })
  runtime.vacant_slots.push(0)
  expect runtime.spawn(Builder.new().finish()).slot == 0
  runtime.run()
  expect runtime.open_inbox().slot == 1
}
