fn sea_of(period: Period) -> Sea {
  Sea { name: "{period}s", period, comes_from: 0.0, height: 1 }
}

test "wavelengths match the textbook's" {
  expect sea_of(4.0).wavelength(1000) == 24.980    // deep water: g T² / 2π
  expect sea_of(600.0).wavelength(0.1) == 594.272  // shallow water: T √(g d)
  expect units.to_float(sea_of(8.0).wavelength(10)).is_near(70.9, 0.01)
}

test "the wavenumber satisfies the dispersion relation, over all that may be given" {
  period: Period = each(0.1, 0.7, 3.0, 5.5, 12.0, 100.0, 3600.0)
  depth: Length = each(0.001, 0.3, 2, 7, 60, 100_000)
  k = wavenumber(period, depth)
  frequency = (9.81 * k * (k * units.to_float(depth)).tanh()).sqrt()
  expect (frequency * period).is_near(tau, 1e-12)
  expect sea_of(period).wavelength(depth) > 0
}

test "the shortest waves set the cell size, wherever they are in the list" {
  seas = [sea_of(5.0), sea_of(4.0), sea_of(9.0)]
  expect too_short(seas, 1000, 8) == TooShort { sea: "4s", wavelength: 24.980, cell_needed: 2.498 }
  expect too_short(seas, 1000, 2.499) is not none
  expect too_short(seas, 1000, 2.498) is none
  expect too_short([], 1000, 8) is none
}
