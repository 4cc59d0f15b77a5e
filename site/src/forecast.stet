// The century whose button the player is pointing at, which the map foretells.
import ./century { Climate }

pub var climate: Climate? = none

pub fn show(pointed_at: Climate) { @climate = pointed_at }

pub fn hide() { @climate = none }
