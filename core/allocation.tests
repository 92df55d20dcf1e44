import ./builder { Builder }

test "registers that are never live together share a place" {
  var code = Builder.new()
  total = code.register()
  for _ in 0..20 {
    x = code.register()
    code.receive(:bind(x))
    code.set(total, :add(:get(total), :get(x)))
  }

  expect code.finish().code.register_count == 2
}

test "only a value's last read moves it, and a loop may read it again" {
  var code = Builder.new()
  (out, x) = (code.parameter(), code.register())
  top = code.here()
  code.receive(:bind(x))
  code.send(:get(out), :tuple([:get(x), :get(x)]))
  code.jump(top)
  expect code.finish().code.ops
    is [_, :tuple(_, [:register(_), :spent(_)]), :send(:register(_), :spent(_)), ..]
}

test "a pattern doesn't store what's never read" {
  var code = Builder.new()
  (unread, reason) = (code.register(), code.register())
  code.receive(:tuple([:bind(unread), :bind(reason)]))
  code.exit(:get(reason))
  expect code.finish().code.ops[0].cases()[0].pattern is :tuple([:any, :bind(_)])
}
