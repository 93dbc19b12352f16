// Drags items within and between lists, by pointer or keyboard.

pub module

import ./core/geometry
import ./core/lanes

pub type Frame = geometry.Frame

pub type ItemSize = lanes.ItemSize

pub type Point = geometry.Point
pub type Rect = geometry.Rect
pub type Item<K: Key + Copy + Owned> = lanes.Item<K>
pub type Lane<K: Key + Copy + Owned> = lanes.Lane<K>
pub type Slot = lanes.Slot
