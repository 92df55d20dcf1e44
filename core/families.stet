// Who owns whom, by slot. What a process owns is in a doubly linked list, so any of them can leave
// at once.

const nobody: u32 = 0xffff_ffff

// `newest` is the last that it got of those that it owns. `older` and `newer` are its neighbors
// among those that its owner has.
type Ties { owner: u32 = nobody, newest: u32 = nobody, older: u32 = nobody, newer: u32 = nobody }

// The list only reaches as far as the slots that have needed it, so it's empty in a runtime that
// uses no owners.
internal type Families { ties: List<Ties>, gifts: ProofOnly<Gifts> }
  claim @ties.size <= nobody
  claim links_agree(@ties) and lists_are_whole(@ties, @gifts)

internal fn Families.new() -> Families {
  claim every slot: u32 { result.is_alone(slot) }

  Families { ties: [], gifts: proof_only(Gifts { count: 0, latest: SpecMap() }) }
}

internal inline fn Families.owner(self, slot: u32) -> u32? { linked(try @ties.get(slot)?.owner) }

// Of those that a process owns, the one that it got most recently.
internal inline fn Families.newest(self, slot: u32) -> u32? {
  claim if result is some(newest) { @is_newest(newest, slot) } else { @owns_nothing(slot) }

  linked(try @ties.get(slot)?.newest)
}

// Those that a process owns directly, from the newest. One that owns itself is left out.
internal fn Families.helpers(self, owner: u32) -> List<u32> {
  claim every slot: u32 { result.has(slot) == @is_helper(slot, owner) }
  claim @runs_from_newest(result)

  var helpers = List<u32>(), next = @newest(owner)
  while next is some(slot) {
    invariant if next is some(at) { @owner(at) == owner }
    invariant every each: u32 {
      helpers.has(each)
        == (@is_helper(each, owner) and not (next is some(at) and @given_at(each) <= @given_at(at)))
    }

    if slot != owner { helpers.push(slot) }
    next = linked(@ties[slot].older)
  }

  helpers
}

internal fn Families.give(edit self, slot: u32, owner: u32) {
  require slot != nobody and owner != nobody
  claim @owner(slot) == owner and @keeps_others(old self, slot)
  claim if (old self).owner(slot) == owner {
    identical(self, old self)
  } else {
    @is_newest(slot, owner)
  }

  if @owner(slot) == owner { return }
  @free(slot)
  needed = Int(max(slot, owner)) + 1
  if needed > @ties.size { @ties.grow_to(needed, Ties {}) }
  older = replace(edit @ties[owner].newest, slot)
  if older != nobody { @ties[older].newer = slot }
  @ties[slot] = Ties { owner, newest: @ties[slot].newest, older }
  @gifts = proof_only(@gifts.and_then(slot))
}

internal inline fn Families.free(edit self, slot: u32) {
  claim @owner(slot) is none and @keeps_others(old self, slot)

  if @owner(slot) is not none { @unlink(slot) }
}

// Frees a process and all that it owns, at any depth. Returns those others, in the order that they
// have to end: each before its owner, and an owner's newest first, with all that that one owns.
internal fn Families.break_up(edit self, first: u32) -> List<u32> {
  spec before = old self

  // It lists the rest of the family once each, and nobody else.
  claim every slot: u32 {
    result.has(slot) == (slot != first and before.is_in_family(slot, first))
  }

  claim every member in result { before.owner(member) is not none }
  claim every slot: u32 {
    @owner(slot) == if slot == first or result.has(slot) { none } else { before.owner(slot) }
  }

  claim every slot: u32 {
    if slot == first or result.has(slot) { @is_alone(slot) }
  }

  claim every slot: u32 {
    @owner(slot) is none or @given_at(slot) == before.given_at(slot)
  }

  claim before.is_in_order(result) and before.keeps_branches_together(result)

  // Each has only one owner, so any ring in the family runs through the first, and this opens it.
  @free(first)
  var members = List<u32>(), at = first
  spec var path: List<u32> = [first]
  loop {
    // The path leads down from the first, each time to the newest that's left.
    invariant path.first() == first and path.last() == at
    invariant every depth, slot in path { before.is_within(slot, first, depth) }
    invariant every depth in 1..path.size { @is_newest(path[depth], path[depth - 1]) }

    invariant every slot: u32 {
      if slot == first or members.has(slot) {
        @owner(slot) is none
      } else {
        @owner(slot) == before.owner(slot) and @given_at(slot) == before.given_at(slot)
      }
    }

    invariant every member in members {
      member != first and @is_alone(member) and before.is_in_family(member, first)
    }

    invariant every member in members {
      every other: u32 {
        if @owner(other) == before.owner(member) {
          before.given_at(other) < before.given_at(member)
        }
      }
    }

    // Once it has begun on a branch, it stays there.
    invariant every member in members {
      before.owner(member) is some(owner) and (members.has(owner) or path.has(owner))
    }

    invariant every depth in 0..path.size {
      every above in 0..depth { path[above] != path[depth] }
    }

    invariant before.keeps_branches_together(members)
    invariant every later, member in members {
      every earlier in 0..later {
        every depth in 0..path.size {
          every above in 0..depth {
            before.owner(members[earlier]) != path[depth] or before.owner(member) != path[above]
          }
        }
      }
    }

    if @newest(at) is some(owned) {
      at = owned
      spec path = path + [owned]
    } else {
      owner = @owner(at) else break
      members.push(at)
      @unlink(at)
      at = owner
      spec path = path[..path.size - 1]
    }
  }

  prove every slot: u32 {
    every depth: Depth {
      if before.is_within(slot, first, depth.levels) { slot == first or members.has(slot) }
    }
  } by {
    none_is_left_out(before, members, slot, first, depth.levels)
  }

  members
}

fn Families.unlink(edit self, slot: u32) {
  proved require @owner(slot) is not none
  claim @owner(slot) is none and @keeps_others(old self, slot)

  Ties { owner, newest, older, newer } = copy @ties[slot]
  @ties[slot] = Ties { newest }
  if older != nobody { @ties[older].newer = newer }
  if newer != nobody { @ties[newer].older = older } else { @ties[owner].newest = older }
}

inline fn linked(slot: u32) -> u32? {
  if slot == nobody { none } else { slot }
}

// The claims are written in terms of these, which are never compiled.

// Time counts the gifts so far. `latest` says when each slot was last given.
spec data Time { count: Int }
spec data Gifts { count: Int, latest: SpecMap<Int, Time> }

spec fn Gifts.time(self, slot: Int) -> Int { @latest.get(slot)?.count else 0 }

spec fn Gifts.and_then(self, slot: u32) -> Gifts {
  Gifts { count: @count + 1, latest: @latest.with_entry(slot, Time { count: @count }) }
}

internal spec fn Families.given_at(self, slot: u32) -> Int { @gifts.time(slot) }

spec fn links_agree(ties: [Ties]) -> Bool {
  every slot, own in ties {
    (own.newest == nobody
        or (ties.get(own.newest) is some(newest)
          and newest.owner == slot
          and newest.newer == nobody))
      and (own.older == nobody
        or (ties.get(own.older) is some(older)
          and older.newer == slot
          and older.owner == own.owner))
      and (own.newer == nobody or (ties.get(own.newer) is some(newer) and newer.older == slot))
      and if own.owner == nobody {
        own.older == nobody and own.newer == nobody
      } else {
        ties.get(own.owner) is some(owner) and (own.newer != nobody or owner.newest == slot)
      }
  }
}

// An owner's list runs from its latest gift to its earliest, and leaves none out.
spec fn lists_are_whole(ties: [Ties], gifts: Gifts) -> Bool {
  every slot, own in ties {
    if ties.get(own.owner) is some(owner) {
      owner.newest != nobody
        and gifts.time(slot) <= gifts.time(owner.newest) < gifts.count
        and (own.older == nobody or gifts.time(own.older) < gifts.time(slot))
        and every other, theirs in ties {
          if other != slot and theirs.owner == own.owner and gifts.time(other) <= gifts.time(slot) {
            own.older != nobody and gifts.time(other) <= gifts.time(own.older)
          }
        }
    }
  }
}

internal spec fn Families.is_newest(self, slot: u32, owner: u32) -> Bool {
  @owner(slot) == owner and every other: u32 {
    other == slot or @owner(other) != owner or @given_at(other) < @given_at(slot)
  }
}

internal spec fn Families.owns_nothing(self, slot: u32) -> Bool {
  every other: u32 { @owner(other) != slot }
}

internal spec fn Families.is_alone(self, slot: u32) -> Bool {
  @owner(slot) is none and @owns_nothing(slot)
}

internal spec fn Families.is_helper(self, slot: u32, owner: u32) -> Bool {
  slot != owner and @owner(slot) == owner
}

internal spec fn Families.runs_from_newest(self, slots: [u32]) -> Bool {
  every later, slot in slots {
    every at in 0..later { @given_at(slot) < @given_at(slots[at]) }
  }
}

// Whether some have left, each with all that it owned, and the rest have the owners that they had.
internal spec fn Families.is_what_remains(self, before: Families) -> Bool {
  every slot: u32 {
    if @owner(slot) is some(owner) {
      before.owner(slot) == owner and @owner(owner) == before.owner(owner)
    }
  }
}

// Whether every other slot has the owner that it had, from the same time.
internal spec fn Families.keeps_others(self, before: Families, changed: u32) -> Bool {
  every slot: u32 {
    slot == changed
      or (@owner(slot) == before.owner(slot) and @given_at(slot) == before.given_at(slot))
  }
}

spec data Depth { levels: Int }

// Whether it's the first, or the first owns it at any depth.
internal spec fn Families.is_in_family(self, slot: u32, first: u32) -> Bool {
  slot == first or any depth: Depth { @is_within(slot, first, depth.levels) }
}

spec fn Families.is_within(self, slot: u32, first: u32, levels: Int) -> Bool {
  decreases levels

  slot == first
    or (levels > 0 and @owner(slot) is some(owner) and @is_within(owner, first, levels - 1))
}

// Whether the first owns it at any depth. That's true of the first itself in a ring of two or more.
internal spec fn Families.is_below(self, slot: u32, first: u32) -> Bool {
  @owner(slot) is some(owner) and owner != slot and @is_in_family(owner, first)
}

// The first to die ends last. Any other ends before its owner, and before what that got earlier.
internal spec fn Families.ends_before(self, slot: u32, other: u32, first: u32) -> Bool {
  slot != first
    and slot != other
    and (other == first
      or @owner(slot) == other
      or (@owner(slot) == @owner(other) and @given_at(other) < @given_at(slot)))
}

// None comes twice or after its owner, and of two with one owner, the later gift comes first.
spec fn Families.is_in_order(self, slots: [u32]) -> Bool {
  every later, slot in slots {
    every at in 0..later {
      slots[at] != slot
        and @owner(slot) != slots[at]
        and (@owner(slot) != @owner(slots[at]) or @given_at(slot) < @given_at(slots[at]))
    }
  }
}

// Whatever comes between a slot and its owner has its own owner by then, so it's in that branch.
spec fn Families.keeps_branches_together(self, slots: [u32]) -> Bool {
  every end, owner in slots {
    every between in 0..end {
      every start in 0..between {
        if @owner(slots[start]) == owner {
          any at in 0..=end { @owner(slots[between]) == slots[at] }
        }
      }
    }
  }
}

// A list that has all that the first owns, and all that its members own, has the whole family.
proof fn none_is_left_out(families: Families, members: [u32], slot: u32, first: u32, levels: Int) {
  require every each: u32 {
    if families.owner(each) is some(owner) and (owner == first or members.has(owner)) {
      each == first or members.has(each)
    }
  }

  decreases levels
  claim if families.is_within(slot, first, levels) { slot == first or members.has(slot) }

  if levels > 0 and families.owner(slot) is some(owner) {
    none_is_left_out(families, members, owner, first, levels - 1)
  }
}

internal proof fn a_family_of_one(families: Families, first: u32) {
  require families.owns_nothing(first)
  claim every slot: u32 { families.is_in_family(slot, first) == (slot == first) }

  prove every slot: u32 {
    every depth: Depth {
      if families.is_within(slot, first, depth.levels) { slot == first }
    }
  } by {
    none_is_left_out(families, [], slot, first, depth.levels)
  }
}

// A helper's family is all below its owner, however many others have left.
internal proof fn a_branch_is_below(now: Families, before: Families, helper: u32, first: u32) {
  require now.is_what_remains(before) and now.is_helper(helper, first)
  claim every slot: u32 {
    if now.is_in_family(slot, helper) { before.is_below(slot, first) }
  }

  claim every slot: u32 {
    if slot != helper and now.is_in_family(slot, helper) {
      now.owner(slot) is some(owner) and now.is_in_family(owner, helper)
    }
  }

  prove every slot: u32 {
    every depth: Depth {
      if now.is_within(slot, helper, depth.levels) {
        before.is_below(slot, first)
          and (slot == helper
            or (now.owner(slot) is some(owner) and now.is_in_family(owner, helper)))
      }
    }
  } by {
    climb_to_helper(now, before, slot, helper, first, depth.levels)
  }
}

proof fn climb_to_helper(
  now: Families,
  before: Families,
  slot: u32,
  helper: u32,
  first: u32,
  levels: Int,
) {
  require now.is_what_remains(before) and now.is_helper(helper, first)
  decreases levels
  claim if now.is_within(slot, helper, levels) {
    before.is_within(slot, first, max(levels, 0) + 1)
      and before.is_below(slot, first)
      and (slot == helper or (now.owner(slot) is some(owner) and now.is_in_family(owner, helper)))
  }

  if slot != helper and now.is_within(slot, helper, levels) and now.owner(slot) is some(owner) {
    climb_to_helper(now, before, owner, helper, first, levels - 1)
  }
}

// Once a process has no helpers, all that was below it has left.
internal proof fn none_is_left_below(now: Families, before: Families, first: u32) {
  require now.is_what_remains(before) and every slot: u32 { not now.is_helper(slot, first) }
  claim every slot: u32 {
    if before.is_below(slot, first) { now.owner(slot) is none }
  }

  prove every slot: u32 {
    every depth: Depth {
      if before.is_within(slot, first, depth.levels) {
        slot == first or now.owner(slot) != before.owner(slot)
      }
    }
  } by {
    climb_to_first(now, before, slot, first, depth.levels)
  }
}

proof fn climb_to_first(now: Families, before: Families, slot: u32, first: u32, levels: Int) {
  require now.is_what_remains(before) and every each: u32 { not now.is_helper(each, first) }
  decreases levels
  claim if before.is_within(slot, first, levels) {
    slot == first or now.owner(slot) != before.owner(slot)
  }

  if levels > 0 and before.owner(slot) is some(owner) {
    climb_to_first(now, before, owner, first, levels - 1)
  }
}
