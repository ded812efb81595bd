// Divides a rectangle of whole pixels among the leaves of a weighted tree.

pub module

import ./core/tree as trees

pub type Tree<Item: Owned> = trees.Tree<Item>
pub type Node = trees.Node
pub type Weight = trees.Weight
pub type WeightError = trees.WeightError
