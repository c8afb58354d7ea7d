// The numbers that say when things happen in a game.

pub const last_turn = 24

// No pages arrive during these turns, and pouring a mold ends them.
pub const stocking_turns = 6

// This many pages arrive when the stocking is over, and each print then brings one more.
pub const desk_size = 3

// Type that prints is away for this many turns after that one.
pub const turns_tied_up = 2

// In a commission, a page is due this many turns after its first on the desk.
pub const turns_allowed = 3
