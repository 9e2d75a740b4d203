// Finds the frame that most copies in a burst agree on, in a fixed amount of memory.
import ./frame { Frame }

// Once a burst has had this many different frames, a new one still counts as a copy, but can't win.
pub const max_candidates = 64

pub data Tally { frame: Frame, votes: Size }

pub type Ballot {
  tallies: [Tally; max_candidates] = [Tally { frame: Frame.new(), votes: 0 }; max_candidates],
  used: Int = 0,
  pub readonly clean_copies: Size = 0,
  pub readonly heard: ProofOnly<List<Frame>> = proof_only([]),
} where 0 <= used <= max_candidates
  claim @clean_copies == @heard.size and @used <= @clean_copies
  claim every at in 0..@used { @tallies[at].votes == copies_of(@heard, @tallies[at].frame) }
  claim every a in 0..@used, b in 0..a { @tallies[a].frame != @tallies[b].frame }
  claim if @used < max_candidates or @clean_copies <= max_candidates {
    every frame in @heard {
      any at in 0..@used { @tallies[at].frame == frame }
    }
  }

pub spec fn copies_of(heard: [Frame], frame: Frame) -> Int { heard.count(other => other == frame) }

pub fn Ballot.new() -> Ballot {
  claim result.heard.is_empty()

  Ballot {}
}

pub fn Ballot.add(edit self, frame: Frame) {
  claim @heard == old @heard + [frame]

  if @tallies[..@used].find_where(tally => tally.frame == frame) is some(at) {
    @tallies[at].votes += 1
  } else if @used < max_candidates {
    @tallies[@used] = Tally { frame, votes: 1 }
    @used += 1
  }

  @clean_copies += 1
  @heard = proof_only(@heard + [frame])
}

// Returns the frame that more than half of all the copies agree on, counting the damaged ones.
pub fn Ballot.winner(self, damaged_copies: Size) -> Tally? {
  claim if result is some(tally) {
    tally.votes == copies_of(@heard, tally.frame) and 2 * tally.votes > @heard.size + damaged_copies
  }

  // A majority is never missed, unless the burst has more copies than there's room for.
  claim if result is none and @heard.size <= max_candidates {
    every frame in @heard { 2 * copies_of(@heard, frame) <= @heard.size + damaged_copies }
  }

  @tallies[..@used].first_where(tally => 2 * tally.votes > @clean_copies + damaged_copies)
}
