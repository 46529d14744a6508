// Finds which of many batches might hold a key, without storing their keys.

pub module

import ./filter
import ./summary

pub type Count = filter.Count

pub type Shape = filter.Shape
pub type ShapeError = filter.ShapeError
pub type Summary = summary.Summary
pub type Bounds = summary.Bounds
pub type Filter = filter.Filter
