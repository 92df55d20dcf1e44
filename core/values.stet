// What registers and messages hold. No value can be changed, so a send passes on a counted pointer
// and copies nothing, and yet no process can see what another does.

// How many values `text` shows. A process can make a tuple of 2^n parts in n steps.
const max_shown = 200

// How many parts `refs` looks at. That's enough for 16 values, paired off in any way.
const max_listed = 32

pub type Value =
  | int(Int)
  | text(Frozen<Text>)
  | bytes(Frozen<List<u8>>)
  | pid(Pid)
  | ref(Ref)
  | tuple(Frozen<Tuple>)

// The address of a process, in the runtime that made it. It's never given to a second process.
pub type Pid { internal slot: u32, internal generation: u32 }

// A tag that's different from every other that its runtime has made. Later ones have higher serial
// numbers, and the first has 1.
pub type Ref { internal serial: Int }

pub type Tuple { items: List<Value>, newest_ref: Int, has_several_refs: Bool }
  claim every item in @items { item.newest_ref() <= @newest_ref }
  claim @newest_ref == newest_ref_among(@items)
  claim if @has_several_refs { @newest_ref > 0 }
  claim @has_several_refs == any item in @items { item.has_other_refs(@newest_ref) }

pub Pid is Equal
pub Ref is Equal
pub Tuple is Equal

pub fn Value.of_text(take text: Text) -> Value { :text(Frozen.of(text)) }

pub fn Value.of_bytes(take bytes: List<u8>) -> Value { :bytes(Frozen.of(bytes)) }

// Makes a tuple.
pub fn Value.of_items(take items: List<Value>) -> Value {
  claim result is :tuple(_) and result.items() == items

  var newest_ref = 0
  for item in items { newest_ref = max(newest_ref, item.newest_ref()) }

  has_several_refs = newest_ref > 0 and items.any(item => item.has_other_refs(newest_ref))
  :tuple(Frozen.of(Tuple { items, newest_ref, has_several_refs }))
}

// A tuple's items. Any other value has none.
pub fn Value.items(self) -> [Value] {
  :tuple(tuple) = self else return []
  tuple.items
}

// The highest serial number of any ref in the value, however deep, or 0 if it has none.
internal inline fn Value.newest_ref(self) -> Int {
  match self {
    :ref(ref) => ref.serial
    :tuple(tuple) => tuple.newest_ref
    :int(_) | :text(_) | :bytes(_) | :pid(_) => 0
  }
}

// Returns the serial numbers of the refs in the value, perhaps with repeats, or none if that would
// take too long. A part that holds no more than one ref counts as one part, however large it is.
internal fn Value.refs(self) -> List<Int>? {
  claim if result is none { @newest_ref() > 0 }
  claim if result is some(serials) {
    every serial: Int { serials.has(serial) == @holds_serial(serial) }
  }

  var serials = List<Int>(), room = max_listed
  if list_refs(self, edit serials, edit room) { serials } else { none }
}

// Returns false if it runs out of room.
fn list_refs(value: Value, edit serials: List<Int>, edit room: Int) -> Bool {
  claim result or value.has_several_refs()
  claim if result {
    every serial: Int {
      serials.has(serial) == ((old serials).has(serial) or value.holds_serial(serial))
    }
  }

  if not value.has_several_refs() {
    proof the_newest_ref_is_held(value)
    prove every serial: Int {
      if value.holds_serial(serial) { serial == value.newest_ref() }
    } by {
      a_lone_ref_is_the_newest(value, serial)
    }

    if value.newest_ref() > 0 { serials.push(value.newest_ref()) }
    return true
  }

  room -= value.items().size
  if room < 0 { return false }
  for done, item in value.items() {
    invariant every serial: Int {
      serials.has(serial)
        == ((old serials).has(serial)
          or any at in 0..done { value.items()[at].holds_serial(serial) })
    }

    if not list_refs(item, edit serials, edit room) { return false }
  }

  true
}

inline fn Value.has_several_refs(self) -> Bool { self is :tuple(tuple) and tuple.has_several_refs }

// Whether an item holds a ref that isn't the newest in its tuple.
inline fn Value.has_other_refs(self, newest_ref: Int) -> Bool {
  @has_several_refs() or 0 < @newest_ref() < newest_ref
}

pub Pid is Shown {
  fn text(self) -> Text { "<{@slot}.{@generation}>" }
}

pub Ref is Shown {
  fn text(self) -> Text { "#{@serial}" }
}

// This is for people to read. A large value is cut short with "...".
pub Value is Shown {
  fn text(self) -> Text {
    var out = "", room = max_shown
    show(self, edit out, edit room)
    out
  }
}

fn show(value: Value, edit out: Text, edit room: Int) {
  room -= 1
  match value {
    :int(number) => out.add("{number}")
    :text(text) => out.add("\"{text.value}\"")
    :bytes(bytes) => out.add("<{bytes.size.with_noun("byte", "bytes")}>")
    :pid(pid) => out.add("{pid}")
    :ref(ref) => out.add("{ref}")
    :tuple(_) => {
      out.add("(")
      for index, item in value.items() {
        if index > 0 { out.add(", ") }
        if room <= 0 {
          out.add("...")
          break
        }

        show(item, edit out, edit room)
      }

      out.add(")")
    }
  }
}

internal spec fn newest_ref_among(items: [Value]) -> Int {
  claim result >= 0 and every item in items { item.newest_ref() <= result }
  claim result == 0 or any item in items { item.newest_ref() == result }

  last = items.last() else return 0
  max(newest_ref_among(items[..items.size - 1]), last.newest_ref())
}

// Whether a ref is anywhere in a value.
internal spec fn Value.holds(self, wanted: Ref) -> Bool {
  match self {
    :ref(ref) => ref == wanted
    :tuple(tuple) => any item in tuple.items { item.holds(wanted) }
    else => false
  }
}

// Every ref that a runtime makes has a positive serial number.
internal spec fn Value.holds_serial(self, serial: Int) -> Bool {
  serial > 0 and @holds(Ref { serial })
}

internal proof fn the_newest_ref_is_held(value: Value) {
  claim if value.newest_ref() > 0 { value.holds_serial(value.newest_ref()) }

  if value is :tuple(tuple) {
    prove every item in tuple.items {
      if item.newest_ref() > 0 { item.holds_serial(item.newest_ref()) }
    } by {
      the_newest_ref_is_held(item)
    }
  }
}

proof fn a_lone_ref_is_the_newest(value: Value, serial: Int) {
  claim if value.holds_serial(serial) and not value.has_several_refs() {
    serial == value.newest_ref()
  }

  if value is :tuple(tuple) {
    prove every item in tuple.items {
      if item.holds_serial(serial) and not item.has_several_refs() { serial == item.newest_ref() }
    } by {
      a_lone_ref_is_the_newest(item, serial)
    }
  }
}

// The mailbox's claims speak of `newest_ref`, and this says that it overlooks no ref.
internal proof fn newest_ref_covers_all(value: Value, ref: Ref) {
  claim if value.holds(ref) { ref.serial <= value.newest_ref() }

  if value is :tuple(tuple) {
    prove every item in tuple.items {
      if item.holds(ref) { ref.serial <= item.newest_ref() }
    } by {
      newest_ref_covers_all(item, ref)
    }
  }
}
