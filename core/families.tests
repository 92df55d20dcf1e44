const slot_count = 7

type Slot = u32 where it < slot_count
type Change = give(Slot, Slot) | free(Slot) | break_up(Slot)

// Pairs of a slot and its owner, in the order given.
type Model { pairs: List<(u32, u32)> = [] }

fn Model.free(edit self, slot: u32) { @pairs.retain(((owned, _)) => owned != slot) }

fn Model.owned_by(self, owner: u32, first: u32) -> List<u32> {
  @pairs.reversed()
    .filter(pair => pair.1 == owner and pair.0 != first)
    .flat_map(((owned, _)) => @owned_by(owned, first) + [owned])
}

test "a family breaks up from the newest, and each goes before its owner" {
  var families = Families.new()
  for (slot, owner) in [(1, 0), (2, 0), (3, 1), (4, 1), (0, 3), (6, 5)] {
    families.give(u32(slot), u32(owner))
  }

  expect families.break_up(0) == [2, 4, 3, 1]
  expect families.owner(0) is none and families.owner(6) == 5
}

test "the links agree with a plain list of who owns whom" (changes: List<Change>) {
  var families = Families.new(), model = Model {}
  for change in changes + List.filled_by(slot_count, slot => Change.break_up(u32(slot))) {
    match change {
      :give(slot, owner) => {
        families.give(slot, owner)
        if not model.pairs.has((slot, owner)) {
          model.free(slot)
          model.pairs.push((slot, owner))
        }
      }
      :free(slot) => {
        families.free(slot)
        model.free(slot)
      }
      :break_up(first) => {
        members = model.owned_by(first, first)
        expect families.break_up(first) == members
        for slot in members + [first] { model.free(slot) }
      }
    }

    for slot in 0..slot_count {
      expect families.owner(u32(slot)) == model.pairs.first_where(pair => pair.0 == slot)?.1
      expect families.newest(u32(slot)) == model.pairs.last_where(pair => pair.1 == slot)?.0
      helpers = model.pairs.filter(pair => pair.1 == slot and pair.0 != slot).map(pair => pair.0)
      expect families.helpers(u32(slot)) == helpers.reversed()
    }
  }
}
