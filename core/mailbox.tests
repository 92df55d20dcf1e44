import ./mail_index { audit_index }

// The positions of the letters, oldest first.
fn positions(edit mailbox: Mailbox) -> List<Size> {
  var found = List<Size>(), at = mailbox.seek(0)
  while at < mailbox.end() {
    found.push(at)
    at = mailbox.seek(at + 1)
  }

  found
}

type Burst = u8 where it < 12
type Depth = u8 where it < 4

type Step =
  | push(Burst)
  | push_ref(Burst, Depth)
  | push_notice
  | remove(u8, Burst)
  | seek(u8)
  | miss(u8)

test "a mailbox behaves like a plain list" (steps: List<Step>) {
  var mailbox = Mailbox.new(), store = Store.new(), model = List<Word>(), sent = 0
  for step in steps {
    // Seeking shortens the links between holes, so the test looks at a copy.
    var probe = copy mailbox
    sent += 1
    match step {
      :push(count) => for _ in 0..count {
        model.push(store.word_of(:int(sent)))
        mailbox.push(model[model.size - 1], store)
        sent += 1
      }
      :push_ref(number, depth) => {
        var value = Value.ref(Ref { serial: number + 1 })
        for _ in 0..depth { value = Value.of_items([:int(sent), value]) }
        model.push(store.word_of(value))
        mailbox.push(model[model.size - 1], store)
      }
      :push_notice => {
        model.push(store.new_notice(:pid(Pid { slot: u32(sent), generation: 0 }), Word(0)))
        mailbox.push(model[model.size - 1], store)
      }
      :remove(pick, count) => for _ in 0..min(Int(count), model.size) {
        probe = copy mailbox
        index = Int(pick) % model.size
        expect mailbox.remove(positions(edit probe)[index], store) == model.remove(index)
      }
      :seek(pick) => {
        from = Int(pick) % (mailbox.end() + 1)
        expected = positions(edit probe).first_where(at => at >= from) else mailbox.end()
        expect mailbox.seek(from) == expected
      }
      :miss(count) => for _ in 0..count {
        // A miss is at a letter that the index lacks, and adds no more than one.
        next = mailbox.seek(mailbox.index.end)
        if next == mailbox.end() { break }
        mailbox.count_miss(store)
        expect mailbox.index.end <= next + 1
      }
    }

    probe = copy mailbox
    expect positions(edit probe).map(at => mailbox.slots[at]) == model
    expect mailbox.size == model.size and mailbox.end() <= 2 * model.size
    expect mailbox.first == probe.seek(0)
    audit_index(mailbox.index, mailbox.slots, store)
    for at, letter in mailbox.slots {
      if letter.is_notice() { expect mailbox.notices.get(store.subject_of(letter)) == at }

      if letter.is_link() { continue }
      var innermost = store.value_of(letter)
      while copy innermost.items().last() is some(item) { innermost = item }
      if innermost is :ref(ref) {
        expect mailbox.earliest_with_ref(ref.serial) is some(from) and from <= at
        expect mailbox.index.next_with_ref(ref.serial, at) == at
      }
    }
  }
}

test "a run of holes is crossed in one step the second time" {
  var mailbox = Mailbox.new(), store = Store.new()
  for number in 0..100 { mailbox.push(store.word_of(:int(number)), store) }
  for position in 1..40 { _ = mailbox.remove(position, store) }
  expect mailbox.seek(1) == 40
  expect mailbox.slots[1..40].all(slot => slot == Word.of_link(40))
}
