// Decides which occupants to ask next.
//
// They're asked one at a time, hardest home first. Its answer is the likeliest to change the plan,
// and the homes that haven't been asked yet can then be moved without bothering anyone.

// How long one occupant's silence holds up the next request.
pub const patience = 30m

// A planned stop. `choices` counts the starts that its home could be given, and `last_chance` is
// the latest that it can be asked for, with enough notice and with time left to drive there.
pub data Unasked { showing: Text, choices: Int, last_chance: Moment, rank: Int }

// Returns the showings to ask about now. `last_asked` is when the newest request that's still open
// was sent.
pub fn due(unasked: [Unasked], last_asked: Moment?, now: Moment) -> List<Text> {
  var queue = unasked.sorted_by(stop => (stop.choices, stop.last_chance, stop.rank))

  // The next turn is at most `patience` away, and as much again allows for its being late. A stop
  // that can't wait for it takes the harder ones along, so that the order still holds.
  urgent = queue.find_last_where(stop => stop.last_chance <= now + patience * 2).map(at => at + 1)
  is_waiting = last_asked is some(at) and now < at + patience
  queue.truncate(urgent else (if is_waiting { 0 } else { 1 }))
  queue.map(stop => stop.showing)
}
