fn frame_of(bits: Str) -> Frame { Frame.parse(bits) else panic("not bits") }

fn seen(name: Name, bits: Str) -> Sighting { Sighting { name, frame: frame_of(bits) } }

fn probe(name: Name, bits: Str) -> Probe { Probe { name, id: frame_of(bits) } }

test "an id is rounded up to a whole byte" {
  expect identify([seen("a", "10100111 0000 11"), seen("b", "10101001 0000 11")], 12)
    == [probe("a", "10100111"), probe("b", "10101001")]
  expect identify([seen("a", "10100111 0000 11"), seen("b", "10100111 0100 11")], 12)
    == [probe("a", "10100111 0000"), probe("b", "10100111 0100")]
}

test "an id leaves out bits that changed between one probe's readings" {
  expect identify(
    [seen("a", "1010 0111 00"), seen("a", "1010 1111 00"), seen("b", "1110 0111 00")],
    8,
  ) == [probe("a", "1010"), probe("b", "1110")]
}

test "probes aren't told apart by their moisture, or by bits that change" {
  expect identify([seen("a", "1010 0111"), seen("b", "1010 1111")], 4) fails :no_id
  expect identify([seen("a", "1010 0111")], 0) fails :no_id
  expect identify(
    [seen("a", "1010 0111"), seen("a", "0010 0111"), seen("b", "1110 0111")],
    4,
  ) fails :no_id
}

test "an id may need every bit before the moisture" {
  expect identify([seen("a", "1010 0111"), seen("b", "1011 0111")], 4)
    == [probe("a", "1010"), probe("b", "1011")]
}

test "a stranger has no name" {
  expect sender_of(frame_of("10101111"), [probe("a", "1011"), probe("b", "0")]) is none
}

type Bed = beans | leeks | squash

test "each reading's own frame gets that reading's name" (named: List<(Bed, u8)>) {
  sightings = named.map(((bed, bits)) => seen(bed.name, Int(bits).to_radix(2, 8)))
  probes = identify(sightings, 8) catch _ { return }
  for sighting in sightings {
    expect sender_of(sighting.frame, probes)?.name == sighting.name
  }
}
