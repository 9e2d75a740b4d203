fn sent(scheme: Scheme, number: Int) -> Text {
  typical(scheme).send(bits_of(number, 4)).map(pulse => "{pulse.on} {pulse.off}").join(", ")
}

test "each scheme, worked by hand" {
  expect sent(:pulse_width, 0b1001) == "1000 500, 500 1000, 500 1000, 1000 8000"
  expect sent(:gap_width, 0b1001) == "500 2000, 500 1000, 500 1000, 500 2000, 500 4000"
  expect sent(:transitions, 0b1001) == "500 1000, 500 500, 1000 8000"
  expect sent(:transitions, 0b0110) == "1000 500, 500 1000, 500 8000"
}
