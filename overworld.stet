// Scrolls a huge tile map through a console's small tile memory, a few bytes in each pause between
// frames.

pub module

import ./engine/hardware
import ./engine/world

pub type SlotCount = hardware.SlotCount

pub type Extent = hardware.Extent

pub type Palette = world.Palette

pub type Positive = world.Positive

pub type World = world.World
pub type BadWorld = world.BadWorld
pub type Tile = world.Tile
pub type Picture = world.Picture
pub type Cell = world.Cell
pub type Block = world.Block
pub type Chunk = world.Chunk
pub type Hardware = hardware.Hardware
