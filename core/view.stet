// What a layout remembers for the next one: which part is open, and how each group was cut.

part proofs/view_proofs

import ./cuts { Cuts }
import ./opened { Opened }
import ./options { Tiling }
import ./tree { Hierarchy, Node }

// All that a reuse needs of a layout, but for its options.
pub type View {
  pub readonly opened: Opened,
  // A group keeps its cuts while it's out of sight, so that it comes back as it was.
  pub readonly cuts: Map<Owner, Cuts>,
  // The shape of the tree that the cuts were made for.
  pub readonly parents: List<Node?>,
}
  claim @opened.is_part_of(@parents)

// Each group has cuts of its own. So has the open choice, which leaves its group's alone.
pub type Owner = group(Node) | choice

pub fn View.new(take opened: Opened, take cuts: Map<Owner, Cuts>, hierarchy: Hierarchy) -> View {
  proved require opened.is_in(hierarchy)

  View { opened, cuts, parents: hierarchy.parents() }
}

// Says whose cuts divide a group's tile while this part is open.
pub fn owner_of(group: Node, opened: Opened) -> Owner {
  claim result == owner_in(group, opened)

  if group == opened.group and opened.choice is not none { :choice } else { :group(group) }
}

// Returns the cuts that an opening starts from. Those of an open choice are left behind.
pub fn View.cuts_for_opening(self, afresh: Bool) -> Map<Owner, Cuts> {
  claim @hands_on(result, afresh)

  if afresh { return Map() }

  var cuts = copy @cuts
  _ = cuts.swap_remove(:choice)
  cuts
}
