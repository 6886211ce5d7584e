// Tracks which parts of a structured value are present, taken or lent out, and explains why a part
// can't be used.

pub module

import ./core/shape

pub type Shape = shape.Shape
pub type RepeatedName = shape.RepeatedName
