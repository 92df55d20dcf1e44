test "each kind of value is shown" {
  value = Value.of_items([
    :int(-3),
    Value.of_text("hi"),
    Value.of_bytes([1, 2]),
    :pid(Pid { slot: 4, generation: 1 }),
    :ref(Ref { serial: 7 }),
    Value.of_items([]),
  ])

  expect "{value}" == `(-3, "hi", <2 bytes>, <4.1>, #7, ())`
}

test "only a tuple has items" {
  expect Value.of_items([:int(1), Value.of_text("a")]).items() is [:int(1), :text("a")]
  expect Value.int(1).items().is_empty()
}

test "a value that's deep and doubles at each level is cut short, and can be dropped" {
  var value = Value.int(0)
  for _ in 0..200_000 { value = Value.of_items([value, value]) }
  expect "{value}" == "(".repeat(200) + "...)" + ", ...)".repeat(199)
}
