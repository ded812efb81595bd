// Divides a rectangle of whole pixels among the leaves of a weighted tree. Make a `Tree`, call
// `Layout(tree, bounds)`, and draw its `tiles` in order.

pub module

import ./core/frame
import ./core/layout
import ./core/opened
import ./core/options
import ./core/rect
import ./core/tile
import ./core/tree

pub type Tree<Item: Owned> = tree.Tree<Item>
pub type Node = tree.Node
pub type Weight = tree.Weight
pub type WeightError = tree.WeightError

pub type Rect = rect.Rect
pub type Length = rect.Length

pub type Options = options.Options
pub type Tiling = options.Tiling
pub type MinSide = options.MinSide
pub type Allowance = options.Allowance

pub type Layout = layout.Layout
pub type Tile = tile.Tile
pub type Kind = tile.Kind
pub type Frame = frame.Frame
pub type ShapeChanged = layout.ShapeChanged

pub type Opened = opened.Opened
pub type OpenError = opened.OpenError
pub type NoWayBack = layout.NoWayBack
