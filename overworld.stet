// Scrolls a huge tile map through a console's small tile memory, a few bytes in each pause between
// frames. Build a World, make a Streamer for it, and call `advance` once a frame.

pub module

import ./engine/geometry
import ./engine/hardware
import ./engine/patch
import ./engine/streamer
import ./engine/survey as surveying
import ./engine/world

pub type World = world.World
pub type BadWorld = world.BadWorld
pub type Tile = world.Tile
pub type Picture = world.Picture
pub type Cell = world.Cell
pub type Block = world.Block
pub type Chunk = world.Chunk
pub type NewCell = world.NewCell

pub type Hardware = hardware.Hardware
pub type Point = geometry.Point

pub type Streamer = streamer.Streamer
pub type Scrolling = streamer.Scrolling
pub type Frame = streamer.Frame
pub type Status = streamer.Status
pub type Stuck = patch.Stuck
pub type BadView = streamer.BadView
pub type BadChange = streamer.BadChange
pub type WorldTooSmall = hardware.WorldTooSmall

pub type Hotspot = surveying.Hotspot
pub type Limit = hardware.Limit

// These are numbers with a range.
pub type Palette = world.Palette
pub type Period = world.Period
pub type Extent = hardware.Extent
pub type SlotCount = hardware.SlotCount
pub type Speed = streamer.Speed

// Finds the places where the art is too varied. It returns the worst view that starts in each chunk
// of the map, for each limit that's broken there. If there are none, the camera can go everywhere.
pub fn survey(map: World, console: Hardware) -> List<Hotspot> fails WorldTooSmall {
  surveying.survey(map, console)
}
