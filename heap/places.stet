// A place is a number that the runtime picks, such as a line of a program. Each fits in a u16.

pub type PlaceCount = Int where 1 <= it <= 65_536
pub type Place = Int where 0 <= it < 65_536
