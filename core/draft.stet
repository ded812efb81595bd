// Makes a layout's tiles, by dividing each group that has one among its children.

part proofs/draft_terms
part proofs/draft_proofs

import ./cuts { Cuts, are_still_followed }
import ./interior { Interior, can_share }
import ./judging { follow_or_replace, is_judged }
import ./opened { Opened, has_weight_inside, is_chosen_once }
import ./options { Options }
import ./proofs/room_terms { use_their_room }
import ./rect { Rect }
import ./tile {
  Tile, are_from, go_deeper, is_covered, is_nested, kind_of, list_all, lists_its_children,
  no_node_has_two, place_in_either, place_of, tiles_of, times_held, times_inside, times_shown,
}
import ./tree { Hierarchy, Node, Weight, is_within_one_child, weighs_its_parts }
import ./view { Owner, are_kept, owner_in, owner_of, suit_tiling }

// What a layout is made from, but for its bounds and its cuts.
pub data Scene {
  hierarchy: read Hierarchy,
  // The weight of each of the tree's nodes, by its number.
  weights: [Weight],
  opened: read Opened,
  options: read Options,
}

// A layout that's being made. Any group among the first `done` tiles has been divided.
pub data Draft {
  scene: Scene,
  bounds: Rect,
  tiles: List<Tile>,
  done: Size,
  recut: List<Node>,
  cuts: Map<Owner, Cuts>,
  // The cuts that it began with, which the claims compare it to.
  first_cuts: ProofOnly<Map<Owner, Cuts>>,
}

// Returns a draft that has just the first tile, or none if what's open weighs nothing.
pub fn Draft.new(scene: Scene, bounds: Rect, take cuts: Map<Owner, Cuts>) -> Draft {
  proved require scene.is_sound() and suit_tiling(cuts, scene.options.tiling)
  claim result.is_sound() and result.began_with(scene, bounds, old cuts) and result.done == 0

  top = scene.opened.group
  weight = scene.opened.weight(scene.weights)
  var tiles = List<Tile>()
  if weight > 0 {
    kind = kind_of(scene.hierarchy, top, bounds, 0, scene.options)
    tiles.push(Tile { kind, rect: bounds, weight, parent: none, depth: 0 })
  }

  prove weight == scene.opened.weight_of(scene.hierarchy, top)
  proof has_weight_inside(scene.opened, scene.hierarchy)
  Draft { scene, bounds, tiles, done: 0, recut: [], first_cuts: proof_only(cuts), cuts }
}

// Divides every group. The list of tiles is its own queue, so a tree of any depth needs no stack.
pub fn Draft.finish(edit self) {
  proved require @is_sound()
  claim @is_sound() and @continues(old self) and @done == @tiles.size
  claim if (old self).has_judged() { @has_judged() }

  while @done < @tiles.size { @finish_next() }
}

// If the next tile is a group, adds the tiles that are in it.
fn Draft.finish_next(edit self) {
  proved require @is_sound() and @done < @tiles.size
  claim @is_sound() and @continues(old self)
  claim if (old self).has_judged() { @has_judged() }

  if @tiles[@done].kind is :group(group, frame) {
    interior = Interior {
      children: @scene.opened.children(@scene.hierarchy, group),
      content: frame.content,
      parent: @done,
      depth: @tiles[@done].depth + 1,
      hierarchy: @scene.hierarchy,
      weights: @scene.weights,
      options: @scene.options,
    }

    proof next_can_be_divided(self)
    (inside, is_recut) = divide_group(owner_of(group, @scene.opened), interior, edit @cuts)
    proof nests_one_more(old self, inside)
    proof follows_one_more_group(old self, inside, @cuts)
    proof judges_one_more(old self, inside, @cuts, is_recut)
    proof uses_room_in_one_more(old self, inside, is_recut)
    proof keeps_one_more(old self, group, @cuts, is_recut)
    proof lists_one_more(old self, inside)
    proof covers_one_more(@tiles, @done, inside)
    proof hands_leaves_down(old self, inside)
    @tiles.append(inside)
    if is_recut { @recut.push(group) }
  } else {
    proof shows_what_it_holds(self)
  }

  @done += 1
}

// Returns the tiles in a group, and whether its old cuts were replaced.
fn divide_group(
  owner: Owner,
  interior: Interior,
  edit cuts: Map<Owner, Cuts>,
) -> (List<Tile>, Bool) {
  spec tiles = result.0
  spec is_recut = result.1
  spec was = (old cuts).get(owner) else Cuts()

  proved require interior.can_be_divided() and suit_tiling(cuts, interior.options.tiling)
  claim suit_tiling(cuts, interior.options.tiling) and differ_only_for(owner, old cuts, cuts)
  claim cuts.get(owner) is some(own)
    and own.have_made(tiles, interior)
    and is_judged(tiles, own, is_recut, was, interior)
    and (is_recut or own.extends(was))
  claim if is_recut or was.rows.is_empty() { interior.has_its_room_used(tiles) }
  claim if is_recut { (old cuts).has(owner) and interior.options.allowance < 100 }

  if edit cuts.get(owner) is some(own) { return follow_or_replace(edit own, interior) }

  // There are no old cuts to judge.
  (cuts.get_or_insert(owner, Cuts()).follow(interior), false)
}
