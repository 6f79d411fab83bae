// How shelters agree on dusk. Each sensor's vote is how long after sunset it last saw the light go.

// In seconds. Dusk is from two hours before sunset, as in a storm, to half an hour after it.
pub const earliest = -7_200
pub const latest = 1_800
pub type Delay = Int where earliest <= it <= latest

// The middle vote, or the earlier of the middle two, since a lamp is better early than late. One
// vote isn't an agreement, so with fewer than two, dusk is at sunset.
pub fn agreed(votes: [Delay]) -> Delay {
  claim if votes.size < 2 {
    result == 0
  } else {
    votes.has(result)
      and 2 * votes.count(vote => vote <= result) >= votes.size
      and 2 * votes.count(vote => vote >= result) > votes.size
  }

  if votes.size < 2 { return 0 }
  votes.sorted()[(votes.size - 1) / 2]
}

expect agreed([]) == 0 and agreed([900]) == 0
expect agreed([900, 300]) == 300
expect agreed([600, -7_200, 660]) == 600
