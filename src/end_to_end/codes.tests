// Finding what carries the bits, and the frame's size, among syncs, preambles and hum.
import server/scenarios { run_command, write_file }
import ../helpers { Sensor }
import ../main { with_tool }
import ../transmitter { Durations, bits_of }
import ./fixtures { capture_of, text_of }
import ./checks { SyncCount, check_sensor, sync }

fn code_found_in(pulses: [Durations]) -> Text {
  write_file("capture", text_of(pulses))
  run_command("inspect capture").stdout.lines()[3]
}

test "a frame may have only one bit that's unlike the rest" with scenarios {
  bits = each("10000000 0000", "00000000 0001", "01111111 1111")
  with_tool(() => {
    write_file("capture", capture_of(["{bits.replace(" ", "")} ".repeat(5)]))
    expect run_command("inspect capture").stdout.lines()[3..]
      == ["code: gap-width, in frames of 12 bits", "0:00:00  {bits}  5 of 5 copies"]
  })
}

test "a code is found from a single copy, even if the capture ends before its pause"
    with scenarios {
  sensor = each(Sensor.all)
  var sent = sensor.radio().send(bits_of(0xa7_ff_c0_03_6d, 40))
  if sensor.scheme is :gap_width { _ = sent.pop() }  // Its closing pulse comes after the last bit.
  sent[sent.size - 1].off = sensor.off[0]
  with_tool(() => {
    expect code_found_in(sent) == "code: {sensor.scheme.label}, in frames of 40 bits"
  })
}

test "copies aren't joined into one frame, even if the pause follows their only 1" with scenarios {
  sent = Sensor.fixed_period.radio().send(bits_of(1, 12))
  var burst = sent.repeat(3)
  burst[35].off = 10_000_000
  with_tool(() => {
    expect code_found_in(burst) == "code: pulse-width, in frames of 12 bits"
  })
}

test "Manchester code needn't have two 1s together" with scenarios {
  check_sensor(:manchester, 0x4100, [])
}

test "Manchester code isn't taken for a code that cuts it at its long gaps" with scenarios {
  check_sensor(:stretched, 0x3f80, List.filled(5, sync), stop: 1)
}

// Such an id has few long gaps, so the pieces between them are long enough for frames.
test "Manchester code is read, wherever its id's only run of 1s is" with scenarios {
  low = each(0..16)
  high = each(low + 1..=16)
  check_sensor(:stretched, u16((1 << high) - (1 << low)), List.filled(5, sync))
}

test "Manchester code isn't passed over for a code that would accept its damaged copy"
    with scenarios {
  sent = Sensor.manchester.radio().send(bits_of(0xa73c, 16))
  var damaged = copy sent
  damaged[2].on *= 2
  with_tool(() => {
    expect code_found_in(sent + sent + damaged) == "code: transitions, in frames of 16 bits"
  })
}

test "sync pulses may outnumber one of the bits" with scenarios {
  check_sensor(each(:fixed_period, :gaps), 0x4100, List.filled(8, sync))
}

test "a pulse-width code may have a preamble of even pulses and gaps" with scenarios {
  var preamble = List.filled(6, Durations { on: 500, off: 500 })
  preamble[5].off = 5000
  check_sensor(:fixed_period, 0xa73c, preamble)
}

test "a steady hum may outnumber the sensor's pulses" with scenarios {
  check_sensor(:gaps, 0xa73c, [], hum: 250)
}

test "any sensor's bits are read as they were sent, whatever its id, its sync and the hum" (
  sensor: Sensor,
  id: u16,
  syncs: SyncCount,
  hum: u8,
) with scenarios {
  check_sensor(sensor, id, List.filled(syncs, sync), hum)
}
