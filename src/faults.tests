test "the named collectors crash, and so do as many others as were asked for" (seed: Int) {
  var rng = random.new(seed)
  extra = each(0, 2, 4)
  planned = crashes(
    Plan { layout: Layout.new(8, 2), sample_count: 3 },
    Set.of([Positive(2), 5]),
    extra,
    edit rng,
  )
  victims = Set.of(planned.map(crash => crash.collector))
  expect planned.size == 2 + extra and victims.size == planned.size
  expect victims.has(2) and victims.has(5)
  expect planned.all(crash => crash.collector <= 6 and crash.sample <= 3 and crash.after < 60ms)
}

test "as many processes are silent as were asked for" (seed: Int) {
  var rng = random.new(seed)
  count = each(0, 3, 8)
  silent = silent_processes(Layout.new(8, 2), count, edit rng)
  expect silent.size == count and silent.all(process => process < 8)
}

test "crashes are spread over the samples, and over the time that one takes" {
  var rng = random.new(1)
  planned = crashes(Plan { layout: Layout.new(64, 2), sample_count: 3 }, Set(), 62, edit rng)
  expect Set.of(planned.map(crash => Int(crash.sample))) == Set.of([1, 2, 3])
  expect planned.any(crash => crash.after < 30ms) and planned.any(crash => crash.after > 90ms)
}
