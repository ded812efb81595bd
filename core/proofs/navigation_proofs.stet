// The terms and laws that say what reusing, opening and going back keep. Nothing calls them.

part of layout

// This layout shows what the view did, and each group was judged from the cuts that it had there.
spec fn Layout.reuses(
  self,
  view: View,
  hierarchy: Hierarchy,
  weights: [Weight],
  bounds: Rect,
  options: Options,
) -> Bool {
  @shows(hierarchy, bounds)
    and @options == options
    and @view.opened == view.opened
    and are_kept(view.cuts, @view.cuts, @recut, @view.opened)
    and @has_judged(view.cuts, hierarchy, weights)
    and @uses_its_room(view.cuts, hierarchy)
    and (options.allowance < 100 or @recut.is_empty())
}

// This layout was made as a reuse is, from the cuts that the other one handed on. If a choice is
// open, its group's own cuts are as they were.
spec fn Layout.opens(
  self,
  from: Layout,
  hierarchy: Hierarchy,
  weights: [Weight],
  bounds: Rect,
  afresh: Bool,
) -> Bool {
  top = @view.opened.group
  @shows(hierarchy, bounds)
    and @goes_back_to(from)
    and (any cuts: Map<Owner, Cuts> {
      from.view.hands_on(cuts, afresh)
        and are_kept(cuts, @view.cuts, @recut, @view.opened)
        and @has_judged(cuts, hierarchy, weights)
        and @uses_its_room(cuts, hierarchy)
    })
    and (@view.opened.choice is none
      or @view.cuts.get(:group(top)) == if afresh { none } else { from.view.cuts.get(:group(top)) })
    and (@recut.is_empty() or (not afresh and @options.allowance < 100))
}

// An opening makes this true, and a reuse keeps it so.
spec fn Layout.goes_back_to(self, from: Layout) -> Bool {
  @options == from.options and identical(@earlier, from.earlier + [from.view])
}

// Going back is refused exactly when the reuse is. Otherwise the two answers are alike in every
// way, including where they go back to in turn.
pub fn going_back_is_reusing(
  first: Layout,
  later: Layout,
  tree: Tree<Int>,
  bounds: Rect,
) -> ProofOnly<Bool> {
  proved require later.goes_back_to(first)
  claim result

  back = some(later.go_back(tree, bounds)) catch _ { none }
  reused = some(first.reuse(tree, bounds)) catch _ { none }
  proof_only(identical(back, reused))
}
