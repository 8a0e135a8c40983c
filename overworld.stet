// Scrolls a huge tile map through a console's small tile memory, a few bytes in each pause between
// frames. Build a World, make a Streamer for it, and call `advance` once a frame.

pub module

import ./engine/geometry
import ./engine/hardware
import ./engine/streamer
import ./engine/world

pub type World = world.World
pub type BadWorld = world.BadWorld
pub type Tile = world.Tile
pub type Picture = world.Picture
pub type Cell = world.Cell
pub type Block = world.Block
pub type Chunk = world.Chunk

pub type Hardware = hardware.Hardware
pub type Point = geometry.Point

pub type Streamer = streamer.Streamer
pub type Scrolling = streamer.Scrolling
pub type Frame = streamer.Frame
pub type Status = streamer.Status
pub type BadView = streamer.BadView

// These are numbers with a range.
pub type Palette = world.Palette
pub type Period = world.Period
pub type Extent = hardware.Extent
pub type SlotCount = hardware.SlotCount
pub type Speed = streamer.Speed
