// Draws small spending rings in which each category gets its fair whole number of pixels.

pub module

import ./ring as rings

pub type Ring = rings.Ring
pub type BadShape = rings.BadShape
