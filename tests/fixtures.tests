// What many tests build their scripts from.

import follow { Cue, Repeat }

pub const alphabet = "abcdefghijklmnopqrstuvwxyz"

// These leave x and y to be noise.
pub const letters = "abcdefghijklmnopqrst"

// The letters from c to j are performed twice, without `hij` the second time.
pub const verse = Repeat { from: 2, to: 10, count: 2, first_ending: 7 }

// The capitals are a chorus, which comes twice.
pub const two_choruses = "abcdefgCHORUSLINEhijklmnCHORUSLINEopqrstu"

// Symbols that are all different, since each is its own index.
pub fn numbered(size: Size) -> List<Int> { List.filled_by(size, at => at) }

// An observation that's none of the numbered symbols.
pub const noise = -1

pub fn cues_at(places: [Int]) -> List<Cue> { places.map(at => Cue { at, name: "cue" }) }
