// A small alphabet, so that two values are often equal or nearly so.
type Shape = zero | one | word | long_text(Flaw) | long_bytes(Flaw) | empty | pair(Shape, Shape)
type Flaw = perfect | first | edge | last | longer

fn long(flaw: Flaw) -> List<u8> {
  var bytes = List.filled(2 * bytes_per_step + 1, u8('a'))
  match flaw {
    :perfect => {}
    :first => bytes[0] = 'b'
    :edge => bytes[bytes_per_step] = 'b'
    :last => bytes[2 * bytes_per_step] = 'b'
    :longer => bytes.push('a')
  }

  bytes
}

fn value_of(shape: Shape) -> Value {
  match shape {
    :zero => :int(0)
    :one => :int(1)
    :word => Value.of_text("a")
    :long_text(flaw) => Value.of_text(long(flaw).into_text_lossy())
    :long_bytes(flaw) => Value.of_bytes(long(flaw))
    :empty => Value.of_items([])
    :pair(a, b) => Value.of_items([value_of(a), value_of(b)])
  }
}

// Compares with no fuel to spare, so that it's paused after every step.
fn is_equal(left: Value, right: Value) -> Bool {
  if glance(left, right) != :unsure { return glance(left, right) == :same }
  var comparison = Comparison.new(), fuel = 0
  comparison.add_if_unsure(left, right)
  loop {
    if comparison.advance(edit fuel) is some(answer) { return answer }
  }
}

test "a comparison in steps agrees with ==" (a: Shape, b: Shape, common: Shape) {
  expect is_equal(value_of(a), value_of(a))
  expect is_equal(value_of(a), value_of(b)) == (a == b)
  expect is_equal(value_of(:pair(common, a)), value_of(:pair(common, b))) == (a == b)
  expect is_equal(value_of(:pair(a, common)), value_of(:pair(b, common))) == (a == b)
}

test "long texts and bytes are told apart wherever they differ" {
  (a, b) = (each(Flaw.all), each(Flaw.all))
  expect is_equal(value_of(:long_text(a)), value_of(:long_text(b))) == (a == b)
  expect is_equal(value_of(:long_bytes(a)), value_of(:long_bytes(b))) == (a == b)
  expect not is_equal(value_of(:long_text(a)), value_of(:long_bytes(b)))
}
