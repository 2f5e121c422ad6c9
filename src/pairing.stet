// What it takes to say how close two names are.

import ./fillers { Fillers }

// A newcomer beside one registered name, under an index's policy.
pub data Pairing {
  // The registered name's key.
  registered: [Char],
  // That name as it was written, which shows where its words are.
  spelling: Str,
  // The newcomer's key.
  newcomer: [Char],
  max_distance: u8,
  fillers: read Fillers,
}
