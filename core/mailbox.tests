fn numbered(number: Int) -> Word { Word(2 * number) }

// The positions of the letters, oldest first.
fn positions(edit mailbox: Mailbox) -> List<Size> {
  var found = List<Size>(), at = mailbox.seek(0)
  while at < mailbox.end() {
    found.push(at)
    at = mailbox.seek(at + 1)
  }

  found
}

type Burst = u8 where it < 12
type Step = push(Burst) | remove(u8) | seek(u8)

test "a mailbox behaves like a plain list" (steps: List<Step>) {
  var mailbox = Mailbox.new(), model = List<Word>(), sent = 0
  for step in steps {
    // Seeking shortens the links between holes, so the test looks at a copy.
    var probe = copy mailbox
    before = positions(edit probe)
    match step {
      :push(count) => for _ in 0..count {
        mailbox.push(numbered(sent), 0)
        model.push(numbered(sent))
        sent += 1
      }
      :remove(pick) => if not model.is_empty() {
        index = Int(pick) % model.size
        expect mailbox.remove(before[index]) == model.remove(index)
      }
      :seek(pick) => {
        from = Int(pick) % (mailbox.end() + 1)
        expect mailbox.seek(from) == (before.first_where(at => at >= from) else mailbox.end())
      }
    }

    probe = copy mailbox
    expect positions(edit probe).map(at => copy mailbox.letter(at)) == model
    expect model.all(letter => { mailbox.letter(mailbox.position_of(letter.int())) == letter })

    expect mailbox.size == model.size and mailbox.end() <= 2 * model.size
  }
}

test "a run of holes is crossed in one step the second time" {
  var mailbox = Mailbox.new()
  for number in 0..100 { mailbox.push(numbered(number), 0) }
  for position in 1..40 { _ = mailbox.remove(position) }
  expect mailbox.seek(1) == 40
  expect mailbox.slots[1..40].all(slot => slot.content == :hole(40))
}
