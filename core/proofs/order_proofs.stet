// The laws that say that tiles keep their order, and their lemmas. None of this runs.

part of layout

// Two siblings that have tiles both before and after any number of reuses haven't swapped. One was
// wholly above the other and still is, or was wholly to its left and still is. `recut` is all that
// those reuses listed, and may hold any group but the siblings' own. A choice has cuts of its own,
// so if one of theirs is open in either layout, it has to be in both.
pub proof fn nothing_swaps(
  earlier: Layout,
  was: Hierarchy,
  old_bounds: Rect,
  later: Layout,
  now: Hierarchy,
  bounds: Rect,
  recut: [Node],
  group: Node,
  a: Node,
  b: Node,
) {
  require earlier.shows(was, old_bounds) and later.shows(now, bounds)
  require are_kept(earlier.view.cuts, later.view.cuts, recut, later.view.opened)
    and not recut.has(group)
    and now.extends(was)
  require earlier.view.opened.choice_of(group) == later.view.opened.choice_of(group)
  require a != b and was.is_child_of(a, group) and was.is_child_of(b, group)
  claim if place_of(earlier.tiles, a) is some(old_a)
      and place_of(earlier.tiles, b) is some(old_b)
      and place_of(later.tiles, a) is some(new_a)
      and place_of(later.tiles, b) is some(new_b) {
    both_lie_before(old_a, old_b, new_a, new_b) or both_lie_before(old_b, old_a, new_b, new_a)
  }

  if place_of(earlier.tiles, a) is not none
      and place_of(earlier.tiles, b) is not none
      and place_of(later.tiles, a) is not none
      and place_of(later.tiles, b) is not none {
    has_followed_cuts(earlier, was, old_bounds, group, a, b)
    has_followed_cuts(later, now, bounds, group, a, b)
    if earlier.view.cuts_of(group) is some(old_cuts)
        and later.view.cuts_of(group) is some(new_cuts)
        and content_of(earlier.tiles, group) is some(old_content)
        and content_of(later.tiles, group) is some(new_content) {
      old_children = earlier.view.opened.children_of(was, group)
      new_children = later.view.opened.children_of(now, group)
      old_order = old_cuts.applied_to(old_children)
      new_order = new_cuts.applied_to(new_children)
      lines_up_each(old_cuts, old_children, a)
      lines_up_each(old_cuts, old_children, b)
      if old_order.find(a) is some(at_a) and old_order.find(b) is some(at_b) {
        (first, second) = (min(at_a, at_b), max(at_a, at_b))
        lie_as_cuts_say(
          earlier.tiles, old_content, old_order, old_cuts.rows, was, earlier.options, first, second,
        )
        if earlier.view.opened.choice_of(group) is none {
          keeps_position(was, now, group, old_cuts.order[first])
          keeps_position(was, now, group, old_cuts.order[second])
        }

        prove new_cuts.extends(old_cuts)
        prove new_order[first] == old_order[first] and new_order[second] == old_order[second]
        lie_as_cuts_say(
          later.tiles, new_content, new_order, new_cuts.rows, now, later.options, first, second,
        )
        later_rows_change_no_edge(old_cuts.rows, new_cuts.rows, first, second)
      }
    }
  }
}

spec fn both_lie_before(old_a: Rect, old_b: Rect, new_a: Rect, new_b: Rect) -> Bool {
  (old_a.y + old_a.height <= old_b.y and new_a.y + new_a.height <= new_b.y)
    or (old_a.x + old_a.width <= old_b.x and new_a.x + new_a.width <= new_b.x)
}

// If two siblings have tiles, so has their group, and the tiles in that follow its cuts.
proof fn has_followed_cuts(
  layout: Layout,
  hierarchy: Hierarchy,
  bounds: Rect,
  group: Node,
  a: Node,
  b: Node,
) {
  require layout.shows(hierarchy, bounds) and a != b
  require hierarchy.is_child_of(a, group) and place_of(layout.tiles, a) is not none
  require hierarchy.is_child_of(b, group) and place_of(layout.tiles, b) is not none

  spec children = layout.view.opened.children_of(hierarchy, group)
  claim children.has(a) and children.has(b)
  claim layout.view.cuts_of(group) is some(cuts)
    and content_of(layout.tiles, group) is some(content)
    and cuts.are_followed(layout.tiles, content, children, hierarchy, layout.options)

  if layout.tiles.find_where(tile => tile.is_of(a)) is some(at_a)
      and layout.tiles.find_where(tile => tile.is_of(b)) is some(at_b) {
    prove is_nested(layout.tiles, max(at_a, at_b), hierarchy, layout.view.opened)
    prove Int(layout.view.opened.group) <= Int(group)
    prove is_nested(layout.tiles, at_a, hierarchy, layout.view.opened)
    prove is_nested(layout.tiles, at_b, hierarchy, layout.view.opened)
  }
}

// In strips, fresh or reused, the tiles of a group's children are in the order that they were
// added. So are those of a choice, which is in the tree's order.
pub proof fn strips_keep_order(
  layout: Layout,
  hierarchy: Hierarchy,
  bounds: Rect,
  group: Node,
  at: Int,
  later: Int,
) {
  require layout.shows(hierarchy, bounds) and layout.options.tiling is :strips
  require hierarchy.has(group)

  spec children = layout.view.opened.children_of(hierarchy, group)

  require 0 <= at < later < children.size

  claim if place_of(layout.tiles, children[at]) is some(rect)
      and place_of(layout.tiles, children[later]) is some(other) {
    reads_before(rect, other.x, other.y, other.height)
  }

  if place_of(layout.tiles, children[at]) is not none
      and place_of(layout.tiles, children[later]) is not none {
    has_followed_cuts(layout, hierarchy, bounds, group, children[at], children[later])
    if layout.view.cuts_of(group) is some(cuts)
        and content_of(layout.tiles, group) is some(content) {
      prove cuts.applied_to(children) == children
      weights = children.map(child => hierarchy.weight_of(child))
      places = children.map(child => place_of(layout.tiles, child))
      lie_in_reading_order(
        content,
        weights,
        cuts.rows,
        places[..cuts.rows.sum(row => row.size)],
        at,
        later,
      )
    }
  }
}
