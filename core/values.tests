test "each kind of value is shown" {
  value = Value.of_items([
    :int(-3),
    Value.of_text("hi"),
    Value.of_bytes([1, 2]),
    :pid(Pid { slot: 4, generation: 1 }),
    :ref(Ref { serial: 7 }),
    Value.of_items([]),
  ])

  expect "{value}" == `(-3, "hi", <2 bytes>, <4.1>, #7, ())`
}

test "only a tuple has items" {
  expect Value.of_items([:int(1), Value.of_text("a")]).items() is [:int(1), :text("a")]
  expect Value.int(1).items().is_empty()
}

test "a value that's deep and doubles at each level is cut short, and can be dropped" {
  var value = Value.int(0)
  for _ in 0..200_000 { value = Value.of_items([value, value]) }
  expect "{value}" == "(".repeat(200) + "...)" + ", ...)".repeat(199)
}

fn ref(serial: Int) -> Value { :ref(Ref { serial }) }

test "a value's refs are listed, however they're nested" {
  expect Value.int(1).refs() == some([]) and ref(3).refs() == some([3])
  expect Value.of_items([ref(2), :int(0), Value.of_items([ref(5), ref(1)])]).refs()
    == some([2, 5, 1])
}

test "a part that holds just one ref is listed however large it is" {
  var huge = ref(7)
  for _ in 0..60 { huge = Value.of_items([huge, :int(0), huge]) }
  expect huge.refs() == some([7]) and Value.of_items([ref(9), huge]).refs() == some([9, 7])
}

test "several refs are listed in up to 32 parts, and no more" {
  count = each(32, 33)
  flat = Value.of_items(List.filled_by(count, index => ref(index + 1)))
  var deep = Value.of_items([ref(1), ref(2)])
  for _ in 2..count { deep = Value.of_items([deep]) }
  expect (flat.refs() is not none, deep.refs() is not none) == (count == 32, count == 32)
}
