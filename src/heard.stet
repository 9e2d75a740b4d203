// The pieces of one burst, and how many copies they make. Only the claims use this, since the
// receiver keeps just running totals.
import ./ballot { copies_of }
import ./frame { Frame, FrameSize }
import ./slicer { Piece }

pub spec data Heard { pieces: List<Piece>, frame_size: FrameSize }

spec fn is_clean(piece: Piece, frame_size: Int) -> Bool {
  piece.frame is not none and piece.size == frame_size
}

pub spec fn Heard.clean(self) -> [Frame] {
  @pieces.filter(piece => is_clean(piece, @frame_size)).map(piece => piece.frame else Frame.new())
}

pub spec fn Heard.damaged_bits(self) -> Int {
  @pieces.sum(piece => if is_clean(piece, @frame_size) { 0 } else { piece.size })
}

pub spec fn Heard.large_damaged(self) -> Int {
  @pieces.count(piece => not is_clean(piece, @frame_size) and 2 * piece.size > @frame_size)
}

// Damaged pieces count as one copy for each frame's worth of bits, to the nearest, and as at least
// one for each piece of over half a frame.
pub spec fn Heard.copies(self) -> Int {
  nearest_frames = (2 * @damaged_bits() + @frame_size) / (2 * @frame_size)
  @clean().size + max(nearest_frames, @large_damaged())
}

pub spec fn Heard.plus(self, piece: Piece?) -> Heard {
  Heard { ..self, pieces: if piece is some(next) { @pieces + [next] } else { @pieces } }
}

// All that the vote depends on.
pub spec data Totals {
  frame_size: FrameSize,
  clean: List<Frame>,
  damaged_bits: Int,
  large_damaged: Int,
}

pub spec fn Heard.totals(self) -> Totals {
  Totals {
    frame_size: @frame_size,
    clean: @clean(),
    damaged_bits: @damaged_bits(),
    large_damaged: @large_damaged(),
  }
}

pub spec fn Totals.plus(self, piece: Piece?) -> Totals {
  next = piece else return self
  if is_clean(next, @frame_size) {
    return Totals { ..self, clean: @clean + [next.frame else Frame.new()] }
  }

  Totals {
    ..self,
    damaged_bits: @damaged_bits + next.size,
    large_damaged: @large_damaged + Int(2 * next.size > @frame_size),
  }
}

pub proof fn clean_pieces_add_up(heard: Heard, frame: Frame) {
  decreases heard.pieces.size
  claim heard.pieces.sum(piece => piece.size)
    == heard.clean().size * heard.frame_size + heard.damaged_bits()
  claim heard.pieces.count(piece => 2 * piece.size > heard.frame_size)
    == heard.clean().size + heard.large_damaged()
  claim copies_of(heard.clean(), frame)
    == if frame.size == heard.frame_size {
      heard.pieces.count(piece => piece.frame == frame)
    } else {
      0
    }

  if heard.pieces.size > 0 {
    clean_pieces_add_up(Heard { ..heard, pieces: heard.pieces[..heard.pieces.size - 1] }, frame)
  }
}

// Whatever other damage the burst has, a wrecked copy adds just one to its count.
pub proof fn wreck_is_one_copy(heard: Heard, wreck: Piece) {
  require wreck.frame is none, wreck.size == heard.frame_size
  claim heard.plus(wreck).copies() == heard.copies() + 1

  more = heard.plus(wreck)
  prove more.clean().size == heard.clean().size
  prove more.large_damaged() == heard.large_damaged() + 1
  prove more.damaged_bits() == heard.damaged_bits() + heard.frame_size
}
