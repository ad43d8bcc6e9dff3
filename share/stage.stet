// How far along a workshop is. It's open for signing up until it has started.
pub type Stage = open | started | ended | canceled

// Whether parties can still shrink, leave and get seats.
pub fn Stage.is_line_moving(self) -> Bool { self is :open | :started }
