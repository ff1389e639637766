// What several modules' tests need to get from a budget's lines to an answer.

import ./crossing { Crossing }
import ./index { Index }
import ./index_file
import ./indexer
import ./ledger { Ledger }
import ./outline

pub const everything = Crossing { department: :whole(outline.root), purpose: :whole(outline.root) }

// Returns the bytes that `build` would save for a budget that was read in these parts.
pub fn file_of(take parts: List<Ledger>) -> List<u8> { indexer.build(parts).pieces.flatten() }

pub fn index_of(take parts: List<Ledger>) -> Index { index_file.decode(file_of(parts)) }
