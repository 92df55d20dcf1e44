// Who owns whom, by slot. What a process owns is in a doubly linked list, so any of them can leave
// at once.

const nobody: u32 = 0xffff_ffff

// `newest` is the last that it got of those that it owns. `older` and `newer` are its neighbors
// among those that its owner has.
type Ties { owner: u32 = nobody, newest: u32 = nobody, older: u32 = nobody, newer: u32 = nobody }

// The list only reaches as far as the slots that have needed it, so it's empty in a runtime that
// uses no owners.
internal type Families { ties: List<Ties> }

internal fn Families.new() -> Families { Families { ties: [] } }

internal inline fn Families.owner(self, slot: u32) -> u32? { linked(try @ties.get(slot)?.owner) }

// Of those that a process owns, the one that it got most recently.
internal inline fn Families.newest(self, slot: u32) -> u32? { linked(try @ties.get(slot)?.newest) }

internal fn Families.give(edit self, slot: u32, owner: u32) {
  if @owner(slot) == owner { return }
  @free(slot)
  needed = Int(max(slot, owner)) + 1
  if needed > @ties.size { @ties.grow_to(needed, Ties {}) }
  older = replace(edit @ties[owner].newest, slot)
  if older != nobody { @ties[older].newer = slot }
  @ties[slot] = Ties { owner, newest: @ties[slot].newest, older }
}

internal inline fn Families.free(edit self, slot: u32) {
  if @owner(slot) is not none { @unlink(slot) }
}

// Frees a process and all that it owns, at any depth. Returns those others, in the order that they
// have to end: each before its owner, and an owner's newest first, with all that that one owns.
internal fn Families.break_up(edit self, first: u32) -> List<u32> {
  // Each has only one owner, so any ring in the family runs through the first, and this opens it.
  @free(first)
  var members = List<u32>(), at = first
  loop {
    if @newest(at) is some(owned) {
      at = owned
    } else {
      owner = @owner(at) else return members
      members.push(at)
      @unlink(at)
      at = owner
    }
  }
}

fn Families.unlink(edit self, slot: u32) {
  Ties { owner, newest, older, newer } = copy @ties[slot]
  @ties[slot] = Ties { newest }
  if older != nobody { @ties[older].newer = newer }
  if newer != nobody { @ties[newer].older = older } else { @ties[owner].newest = older }
}

inline fn linked(slot: u32) -> u32? {
  if slot == nobody { none } else { slot }
}
