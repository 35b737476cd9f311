// The sites that the tests of several subjects share.
import server/scenarios { write_file }
import ../main { Recipe, Site, make_sweep }

pub const kettle = """
  product Kettle K2
  date 2026-10-05
  band low antenna:BC1 cable:C17
  30 20
  100 28.5
  200 25
  band high antenna:BC1 cable:C9
  200 24
  300 30
  """

// The kettle passes limit.txt with old.cal. With new.cal it's over, and unknown at 30 MHz.
pub const kettle_site = Site {
  files: [
    ("kettle.txt", kettle),
    ("bc1.cal", "calibration AF antenna:BC1\n30 10\n300 10"),
    ("c9.cal", "calibration JAN cable:C9\n30 1\n300 1"),
    ("old.cal", "calibration OCT cable:C17\n30 0.5\n300 0.5"),
    ("new.cal", "calibration NOV cable:C17\n50 1\n250 5"),
    ("limit.txt", "30 40\n230 40\n230 47\n1000 47"),
    ("oct/notes.txt", ""),
  ],
  sweeps: [
    Recipe {
      name: "kettle",
      calibrations: "bc1.cal c9.cal old.cal",
      summary: """
        antenna:BC1 AF: added to 2 bands
        cable:C9 JAN: added to 1 band
        cable:C17 OCT: added to 1 band
        """,
    },
  ],
}

// Adds a lamp to kettle_site that was measured through cable C9 alone.
pub fn add_lamp() {
  write_file("lamp.txt", "product Lamp\ndate 2026-10-09\nband all cable:C9\n30 39")
  write_file("oct/week 2/notes.txt", "")
  expect make_sweep("lamp", "c9.cal", "oct/week 2/LAMP.SWEEP").exit_code == 0
}

const sloping_rows = "0.15 66.00\n0.5 56.00\n5 56.00\n5 60.00\n500 40.00\n"

// A fan, and a limit line that slopes, on each scale.
pub const mains_site = Site {
  files: [
    (
      "fan.txt",
      "product Fan F1\ndate 2026-10-02\nband mains cable:C17\n"
        + "0.15 64.50\n0.28 60.50\n0.3 58.74\n0.5 50.00\n5 54.50\n50 48.50\n",
    ),
    ("old.cal", "calibration OCT cable:C17\n0.1 0.20\n600 0.20\n"),
    ("new.cal", "calibration NOV cable:C17\n0.1 1.50\n600 1.50\n"),
    ("log.txt", "# Slopes follow the logarithm of frequency.\nscale log\n{sloping_rows}"),
    ("straight.txt", "scale linear\n{sloping_rows}"),
    ("oct/notes.txt", "Cable C17 was sent away.\n"),
  ],
  sweeps: [Recipe { name: "fan", summary: "cable:C17 OCT: added to 1 band" }],
}

// The report on mains_site, by straight.txt.
pub const fan_passes = """
  cable:C17: replaced OCT with NOV in 1 band, in 1 of 1 sweep

  Over the limit: 0 products

  Unknown, and so can't pass: 0 products

  Pass: 1 product
    Fan F1 (as before)

  Bands through cable:C17:
    fan.sweep, mains: replaced

  Not read or copied:
    notes.txt
  """

const misspelled_plan = """
  standard Class B
  product Fan F1
  limit peak qp avg
  0.15 56.00
  30 56.00
  limit average Avg avg-nuetral Avg
  0.15 46.00
  30 46.00
  standard Class A
  product Lamp L5
  limit field #1 all
  30 40.00
  300 40.00
  """

// The replacement puts this fan 2 dB over avg.txt.
pub const loud_fan_site = Site {
  files: [
    (
      "fan.txt",
      "product Fan F1\ndate 2026-10-02\nband qp cable:C17\n1 50.00\nband avg cable:C17\n1 47.00\n",
    ),
    ("old.cal", "calibration OCT cable:C17\n0.15 0.00\n300 0.00\n"),
    ("new.cal", "calibration NOV cable:C17\n0.15 1.00\n300 1.00\n"),
    ("qp.txt", "0.15 56.00\n30 56.00\n"),
    ("avg.txt", "0.15 46.00\n30 46.00\n"),
    ("plan.txt", misspelled_plan),
    ("oct/notes.txt", "October.\n"),
  ],
  sweeps: [Recipe { name: "fan", summary: "cable:C17 OCT: added to 2 bands" }],
}
