// When a vote has enough ballots, for the server's refusals and the page's buttons alike.

// Returns how many more ballots a vote must have before it can be closed. `needed` is from its
// roll. A vote that was opened before there were rolls has none, and needs just one ballot.
pub fn missing_ballots(needed: Int?, cast: Size) -> Int {
  least = needed else 1
  if cast < least { least - cast } else { 0 }
}

test missing_ballots {
  some(3), 0 => 3
  some(3), 2 => 1
  some(3), 3 => 0
  some(3), 4 => 0
  none, 0    => 1
  none, 1    => 0
}
