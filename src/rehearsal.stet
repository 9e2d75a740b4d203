// Tries a signal on a whole capture, to see what log it would give.
import ./burst { Burst }
import ./capture { Pulse }
import ./counts { add_counts }
import ./listener { Listener }
import ./receiver { Signal }

pub type Rehearsal { pub readonly signal: Signal, listener: Listener, bursts: Bursts = Bursts {} }

type Bursts { with_majority: Size = 0, votes: Size = 0, without: Size = 0 }

pub fn Rehearsal.new(signal: Signal) -> Rehearsal {
  Rehearsal { signal, listener: Listener.new(signal) }
}

pub fn Rehearsal.add(edit self, pulse: Pulse) {
  claim never allocates

  edit bursts = @bursts
  @listener.push(pulse, burst => bursts.add(burst))
}

pub fn Rehearsal.finish(edit self) {
  edit bursts = @bursts
  @listener.finish(burst => bursts.add(burst))
}

fn Bursts.add(edit self, burst: Burst) {
  if burst.winner is some(tally) {
    @with_majority += 1
    @votes = add_counts(@votes, tally.votes)
  } else {
    @without += 1
  }
}

// Lines matter most, and then their votes. Bursts with no majority are a sign of hiss.
pub fn Rehearsal.score(self) -> (Int, Int, Int) {
  (@bursts.with_majority, @bursts.votes, -@bursts.without)
}
