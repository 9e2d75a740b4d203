import ./capture

fn capture_of(garden: Garden) -> List<u8> {
  var text = List<u8>()
  garden.write_capture(bytes => text.extend(bytes))
  text
}

test "a capture is well formed, and lasts exactly as long as was asked" (
  code: Scheme,
  probes: ProbeCount,
  damage: Percent,
  seed: u32,
) {
  var parser = capture.Parser.new()
  parser.feed(capture_of(Garden { code, minutes: 2, probes, damage, seed }), _ => {})
  expect parser.elapsed == 120_000_000
}

test "the soil dries, and is watered" {
  expect [0, 2, 102, 104].map(minute => Bed.beans.moisture(minute)) == [71, 70, 20, 85]
}
