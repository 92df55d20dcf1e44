// Neighboring instructions are joined into one shortcut. These are the pairs that only look as if
// they could be, which random programs seldom have.

import actors { Expr }
import ./helpers { output }

test "a tuple that's sent can still be read afterward" {
  lines = output((edit code, out) => {
    x = code.register()
    code.set(x, :tuple([:int(1)]))
    for _ in 0..2 { code.send(out, :get(x)) }
  })

  expect lines == ["(1)", "(1)"]
}

test "a tuple isn't sent to the pid that it replaced" {
  lines = output((edit code, out) => {
    x = code.register()
    code.set(x, out)
    code.send(:get(x), :int(0))
    code.set(x, :tuple([:int(1)]))
    code.send(:get(x), :get(x))
  })

  expect lines == ["0"]
}

test "a remainder that's tested can still be read afterward" {
  lines = output((edit code, out) => {
    (x, next) = (code.register(), code.label())
    code.set(x, :int(7))
    code.set(x, :remainder(:get(x), :int(4)))
    code.jump_if(:get(x), :less, :int(0), next)
    code.place(next)
    code.send(out, :get(x))
  })

  expect lines == ["3"]
}

test "a product can be added to itself, or read again after a sum" {
  lines = output((edit code, out) => {
    (x, sum) = (code.register(), code.register())
    code.set(x, :int(5))
    code.set(x, :multiply(:get(x), :int(3)))
    code.set(x, :add(:get(x), :get(x)))
    code.set(x, :multiply(:get(x), :int(2)))
    code.set(sum, :add(:get(x), :int(1)))
    code.send(out, :tuple([:get(x), :get(sum)]))
  })

  expect lines == ["(60, 61)"]
}

test "adding a text is a crash, even inside a remainder" {
  lines = output((edit code, out) => {
    (x, text) = (code.register(), code.register())
    code.set(text, :text("a"))
    code.send(out, :get(text))
    left = each(Expr.get(x), :multiply(:get(x), :int(3)))
    code.send(out, :remainder(:add(left, :get(text)), :int(5)))
  })

  expect lines == [`"a"`]
}
