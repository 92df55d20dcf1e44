import actors { Expr, Pattern, Register, Value }
import ./helpers { output }

// Returns the index of the case that a value matches, if any, and a register that started as
// (1, (2)).
fn outcome(subject: Expr, patterns: fn(Register) -> List<Pattern>) -> Text {
  lines = output((edit code, out) => {
    x = code.register()
    code.set(x, nested(2))
    cases = patterns(x).map(pattern => (pattern, code.label()))
    code.branch(subject, cases)
    code.send(out, :tuple([:text("none"), :get(x)]))
    for index, (_, label) in cases {
      code.exit(:int(0))
      code.place(label)
      code.send(out, :tuple([:int(index), :get(x)]))
    }
  })

  lines.join(" ")
}

fn nested(inner: Int) -> Expr { :tuple([:int(1), :tuple([:int(inner)])]) }

test "a branch takes the first case that matches" {
  expect outcome(:int(5), x => [:text("5"), :int(4), :bind(x), :any]) == "(2, 5)"
  expect outcome(:text("a"), _ => [:text("ab"), :text("a")]) == "(1, (1, (2)))"
}

test "a tuple matches only a tuple of its own size" {
  expect outcome(:int(0), _ => [:tuple([])]) == `("none", (1, (2)))`
  expect outcome(nested(7), x => [:tuple([:any]), :tuple([:any, :tuple([:bind(x)])])]) == "(1, 7)"
}

test "a pattern that fails partway sets no register" {
  expect outcome(nested(7), x => [:tuple([:bind(x), :int(0)])]) == `("none", (1, (2)))`
}

test "a register is compared as it was before the match" {
  subject = Expr.tuple([:int(9), nested(2)])
  expect outcome(subject, x => [:tuple([:bind(x), :same(x)])]) == "(0, 9)"
}

test "a long comparison that fails goes on to the next case" {
  other = Value.of_items([:int(1), Value.of_items([:int(3)])])
  expect outcome(nested(3), x => [:same(x), :same(x), :value(other)]) == "(2, (1, (2)))"
}

test "a value can be taken apart into the register that holds it" {
  lines = output((edit code, out) => {
    (list, head, found) = (code.register(), code.register(), code.label())
    code.set(list, :tuple([:tuple([]), :int(8)]))
    code.branch(:get(list), [(:tuple([:bind(list), :bind(head)]), found)])
    code.place(found)
    code.send(out, :tuple([:get(head), :get(list)]))
  })

  expect lines == ["(8, ())"]
}
