import ./transmitter { bits_of }

fn frame_of(number: Int) -> Frame { Frame.of(bits_of(number, 16)) }

fn winner_of(numbers: [Int], damaged_copies: Size = 0) -> Tally? {
  var ballot = Ballot.new()
  for number in numbers { ballot.add(frame_of(number)) }
  ballot.winner(damaged_copies)
}

test "it takes more than half of the copies to win" {
  expect winner_of([7]) == Tally { frame: frame_of(7), votes: 1 }
  expect winner_of([1, 7, 2, 7, 7]) == Tally { frame: frame_of(7), votes: 3 }
  expect winner_of([]) is none
  expect winner_of([1, 1, 7, 7]) is none
  expect winner_of([1, 7, 2, 7, 3]) is none
}

test "damaged copies count against the winner" {
  expect winner_of([7, 7], damaged_copies: 1)?.votes == 2
  expect winner_of([7, 7], damaged_copies: 2) is none
}

test "a frame that finds no room still counts against the winner" {
  others = List.filled_by(100, at => 1000 + at)
  expect winner_of([7] + others + List.filled(99, 7)) is none
  expect winner_of([7] + others + List.filled(100, 7))?.votes == 101
}
