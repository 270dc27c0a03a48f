// A simulated breaker, which is slow to close and never takes quite the same time twice.
import random { Rng }
import ../wiring { Micros, Timestamp }

const opening_micros = 50_000
const scatter_percent = 2

// `left` is the rest of the stroke, in microseconds.
type Position =
  | open
  | closing(left: Int)
  | closed(at: Timestamp)
  | opening(at: Timestamp, left: Int)

pub type Breaker { delay: Micros, position: Position = :open }

pub fn Breaker.new(delay: Micros) -> Breaker { Breaker { delay } }

pub fn Breaker.closed_at(self) -> Timestamp? {
  match @position {
    :open | :closing(_) => none
    :closed(at) | :opening(at, _) => at
  }
}

pub fn Breaker.order(edit self, closes: Bool, edit rng: Rng) {
  match @position {
    :open if closes => {
      scatter = Int(@delay) * scatter_percent / 100
      @position = :closing(@delay + rng.between(-scatter, scatter))
    }
    :closing(_) if not closes => @position = :open
    :closed(at) if not closes => @position = :opening(at, opening_micros)
    else => {}
  }
}

// Moves through the cycle that began at `start`. If the contacts meet, returns how far into it.
pub fn Breaker.travel(edit self, start: Timestamp, cycle: Micros) -> Micros? {
  match @position {
    :open | :closed(_) => {}
    :closing(left) if left > cycle => @position = :closing(left - cycle)
    :closing(left) => {
      @position = :closed(start +% Micros(left))
      return Micros(left)
    }
    :opening(at, left) => @position = if left > cycle { :opening(at, left - cycle) } else { :open }
  }

  none
}
