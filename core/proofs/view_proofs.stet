// The terms in which claims say what becomes of the cuts in a view. None of this runs.

part of view

// Whose cuts divide a group's tile. This is what `owner_of` is checked against.
pub spec fn owner_in(group: Node, opened: Opened) -> Owner {
  if opened.choice_of(group) is none { :group(group) } else { :choice }
}

pub spec fn View.cuts_of(self, group: Node) -> Cuts? { @cuts.get(owner_in(group, @opened)) }

// An opening starts from each group's own cuts, or from none if it's afresh. A choice has none yet.
pub spec fn View.hands_on(self, cuts: Map<Owner, Cuts>, afresh: Bool) -> Bool {
  every owner: Owner {
    cuts.get(owner) == if afresh or owner is :choice { none } else { @cuts.get(owner) }
  }
}

pub spec fn suit_tiling(cuts: Map<Owner, Cuts>, tiling: Tiling) -> Bool {
  every owner: Owner {
    if cuts.get(owner) is some(own) { own.suit(tiling) }
  }
}

// No group but those in `recut` has lost the cuts that divide it, whether or not it has a tile now.
// The group of an open choice has its own just as they were.
pub spec fn are_kept(
  earlier: Map<Owner, Cuts>,
  later: Map<Owner, Cuts>,
  recut: [Node],
  opened: Opened,
) -> Bool {
  (every group: Node {
    if earlier.get(owner_in(group, opened)) is some(was) and not recut.has(group) {
      later.get(owner_in(group, opened)) is some(now) and now.extends(was)
    }
  })
    and (opened.choice is none
      or later.get(:group(opened.group)) == earlier.get(:group(opened.group)))
}

// A group keeps its cuts through any number of reuses, if none of them lists it.
pub proof fn are_kept_in_turn(
  first: Map<Owner, Cuts>,
  second: Map<Owner, Cuts>,
  third: Map<Owner, Cuts>,
  recut: [Node],
  recut_next: [Node],
  opened: Opened,
) {
  require are_kept(first, second, recut, opened) and are_kept(second, third, recut_next, opened)
  claim are_kept(first, third, recut + recut_next, opened)
}
