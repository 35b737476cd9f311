import ./bands { Band }
import ./samples { limit, limit_line, lossless, sweep_of }

fn assess(original: [Band], revised: [Band]) -> Assessment {
  line = limit_line([(10, 40), (50, 40)])
  limits: List<Limit> = [limit("first", ["a"], line), limit("second", ["b", "c"], line)]
  Assessment(
    Standard { name: "Class B", limits },
    sweep_of(original),
    sweep_of(revised),
    Ambient([]),
  )
}

test "limits come in the plan's order, and other bands in the sweep's, once for each name" {
  names: List<Name> = ["z", "c", "y", "a", "z", "x"]
  bands = names.map(name => lossless([(10, 0)], name))
  assessment = assess(bands, bands)
  expect assessment.limits.map(found => found.name[..]) == ["first", "second"]
  expect assessment.bands_without_limit == ["z", "y", "x"]
  expect assess(bands[..2], bands[..2]).limits.map(found => found.name[..]) == ["second"]
}

test "the earlier margin is taken wherever it fell" {
  found =
    assess([lossless([(10, 38), (20, 30)], "a")], [lossless([(10, 35), (20, 39)], "a")]).limits[0]
  expect found.before == Margin { amount: 2, frequency: 10, is_upper_bound: false }
  expect found.after == Margin { amount: 1, frequency: 20, is_upper_bound: false }
}

test "a limit's ranges join its own bands, and another's frequencies don't divide them" {
  bands = [lossless([(10, 41)], "b"), lossless([(20, 0)], "a"), lossless([(30, 45)], "c")]
  expect assess(bands, bands).limits.map(found => found.stretches)
    == [[], [Stretch { reason: :over, low: 10, high: 30, points: 2, excess: 5 }]]
}
