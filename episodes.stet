// A bounded store of interleaved episodes, which numbers their fixed-length windows.

pub module

import ./shape
import ./store

pub type Status = shape.Status

pub type Extent = shape.Extent

pub type Shape = shape.Shape
pub type BadShape = shape.BadShape
pub type EpisodeId = store.EpisodeId
pub type NotOpen = store.NotOpen
