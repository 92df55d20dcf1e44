test "a jump goes to where its label was placed, and a program ends with an exit" {
  var code = Builder.new()
  top = code.here()
  end = code.label()
  code.jump(end)
  code.jump(top)
  code.place(end)
  program = code.finish()
  expect program.code.ops is [:jump(2), :jump(0), :exit(:constant(0))]
  expect program.code.constants is [:text("normal")]
}

test "statements share their temporaries, so that processes stay small" {
  var code = Builder.new()
  for _ in 0..100 { code.send(:own_pid, :tuple([:int(1), :int(2)])) }
  expect code.finish().code.register_count == 2
}

test "a label that's jumped to has to be placed, and only once" {
  var code = Builder.new()
  label = code.label()
  expect (copy code).finish().code.ops.size == 1
  code.jump(label)
  expect (copy code).finish() fails :label_not_placed
  code.place(label)
  code.place(label)
  expect code.finish() fails :label_placed_twice
}

fn built(statements: fn(edit Builder)) -> Program {
  var code = Builder.new()
  statements(edit code)
  code.finish()
}

test "a register or a label that the builder doesn't have is refused" {
  var other = Builder.new()
  register = other.register()
  label = other.label()
  expect built((edit code) => code.set(register, :int(1))) fails :unknown_register
  expect built((edit code) => code.exit(:get(register))) fails :unknown_register
  expect built((edit code) => code.branch(:int(1), [
    (:tuple([:bind(register)]), code.here()),
  ])) fails :unknown_register
  expect built((edit code) => code.jump(label)) fails :unknown_label
  expect built((edit code) => code.place(label)) fails :unknown_label
}
