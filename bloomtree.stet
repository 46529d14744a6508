// Finds which of many batches might hold a key, without storing their keys.

pub module

import ./filter

pub type Count = filter.Count

pub type Shape = filter.Shape
pub type ShapeError = filter.ShapeError
