import ./transmitter { bits_of }

fn read(start: Start, size: FieldSize, order: Order, polarity: Polarity, digits: Digits) -> Int? {
  frame = Frame.of(bits_of(0b1110_0100_0010_1011, 16))
  Field { start, size, style: Style { order, polarity, digits } }.read(frame)
}

test "each style, worked by hand" {
  expect read(4, 8, :high_first, :plain, :binary) == 0b0100_0010
  expect read(4, 7, :high_first, :inverted, :binary) == 0b101_1110
  expect read(0, 6, :low_first, :plain, :binary) == 0b10_0111
  expect read(4, 8, :high_first, :plain, :bcd) == 42
  expect read(0, 8, :low_first, :plain, :bcd) == 27
  expect read(10, 6, :high_first, :inverted, :bcd) == 14
}

test "there's no number past the frame's end, or with a digit above 9" {
  expect read(15, 1, :high_first, :plain, :binary) == 1
  expect read(15, 2, :high_first, :plain, :binary) is none
  expect read(8, 8, :high_first, :plain, :bcd) is none
}
