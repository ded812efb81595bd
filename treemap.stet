// Divides a rectangle of whole pixels among the leaves of a weighted tree. Make a `Tree`, call
// `Layout(tree, bounds)`, and draw its `tiles` in order.

pub module

import ./core/division
import ./core/layout
import ./core/rect
import ./core/space
import ./core/tree

pub type Tree<Item: Owned> = tree.Tree<Item>
pub type Node = tree.Node
pub type Weight = tree.Weight
pub type WeightError = tree.WeightError

pub type Rect = rect.Rect
pub type Length = rect.Length

pub type Options = layout.Options
pub type Tiling = division.Tiling
pub type MinSide = space.MinSide

pub type Layout = layout.Layout
pub type Tile = layout.Tile
pub type Kind = layout.Kind
