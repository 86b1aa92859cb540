// How far the stapler searches for a hint, a warning or an answer.

// Each search gives up once it has tried this many positions.
pub const max_positions = 50_000

// It tries this many at most between two frames, so that the page goes on answering.
pub const positions_per_frame = 200
