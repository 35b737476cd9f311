import codec
import ./bands { Correction, Stage }
import ./names
import ./plans { Criteria }
import ./samples { calibration, corrected, october, sweep_of }
import ./views

fn sample() -> Sweep {
  cable = calibration("OCT", "cable:C17", [(100, 10), (300, 30)])
  sweep_of([corrected("low", [(100, 2000), (400, -5)], [cable])])
}

test "a sweep reads back" { expect decode(encode(sample())) == sample() }

test "a file that the first version wrote is still read" {
  hex = "8953574545500d0a832b08d35564a419fb50a104ad17df30e07c62c3ed02da07fbff436c"
    + "6f77e90264009001a1032007553e85e66082ed447aed620ae0434f4354496361626c653a"
    + "433137464b6574746c6565478d9e"
  expect decode(codec.from_hex(hex) else panic("that's hex")) == sample()
}

test "a file with any one bit changed is refused" {
  file = encode(sample())
  for at in 0..file.size {
    for bit in 0..8 {
      var damaged = copy file
      damaged[at] ^= u8(1) << bit
      if at < 8 {
        expect decode(damaged) fails Damage.not_a_sweep
      } else {
        expect decode(damaged) fails Damage.bad_checksum
      }
    }
  }
}

test "a file that's cut short or has grown is refused" {
  file = encode(sample())
  for size in 0..8 { expect decode(file[..size]) fails Damage.not_a_sweep }
  for size in 8..file.size { expect decode(file[..size]) fails Damage.bad_checksum }
  expect decode(file + [0]) fails Damage.bad_checksum
}

// These have the layout of a Sweep and a Band, and none of their rules.
data LooseSweep is Bytes { product: Text, date: time.Date, bands: List<LooseBand> }
data LooseBand { name: Text, frequencies: List<Int>, levels: List<Int>, chain: List<Stage> }

fn forged(bands: [LooseBand]) -> List<u8> {
  framed(bytes.encode(LooseSweep { product: "Kettle", date: october(5), bands }))
}

test "a file with a good checksum is still refused if it breaks the ledger's rules" {
  stage = Stage {
    equipment: "cable:C17",
    correction: Correction { calibration: "OCT", amounts: [10, none] },
  }

  good = LooseBand { name: "low", frequencies: [1, 2], levels: [5, 6], chain: [stage] }
  expect decode(forged([good])).bands[0].levels == [5, 6]

  expect decode(forged([])) fails Damage.inconsistent
  bad = each(
    LooseBand { ..good, chain: [stage, stage] },
    LooseBand { ..good, chain: [] },
    LooseBand { ..good, frequencies: [2, 1] },
    LooseBand { ..good, frequencies: [-1, 2] },
    LooseBand { ..good, levels: [5] },
    LooseBand { ..good, levels: [5, 1 << 31] },
    LooseBand { ..good, frequencies: [1], levels: [5] },
    LooseBand { ..good, name: "low\nPass" },
  )
  expect decode(forged([bad])) fails Damage.inconsistent
}

test "a damaged file with a good checksum is refused, or can be shown and judged" (
  changes: List<(u16, u8)>,
) {
  var body = bytes.encode(sample())
  for (position, byte) in changes.first_items(2) { body[Int(position) % body.size] = byte }
  sweep = decode(framed(body)) catch damage {
    expect damage == Damage.inconsistent
    return
  }

  expect views.ledger(sweep, true).starts_with(sweep.product)
  frequencies = Set.of(sweep.bands.flat_map(band => copy band.frequencies))
  line = samples.limit_line([(0, 0), (500, 4000)])
  expect views.trace_table(sweep, Criteria {
    line_or_plan: :line(line),
    ambient: samples.ambient([]),
  }).lines().size == 1 + frequencies.size
}

fn cable() -> Calibration { calibration("OCT", "cable:C17", [(100, 10), (300, 30)]) }

fn raw(name: Name, equipment: names.Equipment) -> Band {
  Band(name, [equipment], samples.points([(100, 1), (400, 2)]))
}

test "apply and undo reach every band that has the cable, and no other" {
  var sweep = sweep_of([
    raw("a", "cable:C17"),
    raw("b", "cable:C9"),
    sample().bands[0],
    raw("d", "cable:C17"),
  ])
  expect sweep.apply(cable()) == [:added, :not_in_chain, :already_included, :added]
  expect sweep.bands.map(band => band.levels[0]) == [11, 1, 2010, 11]
  expect sweep.undo("cable:C17") == 3
  expect sweep.bands.map(band => band.levels[0]) == [1, 1, 2000, 1]
  expect sweep.undo("cable:C17") == 0
}

test "an undo that would leave too large a level is refused, and names the band" {
  gain = calibration("G", "cable:C17", [(100, -5)])
  antenna = calibration("AF", "antenna:A1", [(100, 5)])
  var sweep =
    sweep_of([sample().bands[0], corrected("loud", [(100, i32.max_value())], [gain, antenna])])
  expect sweep.undo("cable:C17") fails BandRefused { band: "loud", reason: :level_too_large }
}
