// The waves that arrive from outside, and whether a grid is fine enough for them.
import math { tau }
import ./units { Length, Meters }

const gravity = 9.81

// With ten cells, the grid's wavelength is within half a percent of the true one in any direction.
pub const cells_per_wavelength = 10

pub type Period = F64 where 0.1 <= it <= 3600.0  // seconds
pub type Bearing = F64 where 0.0 <= it <= 360.0  // degrees, clockwise from north

pub data Sea { name: Text, period: Period, comes_from: Bearing, height: Length }

// Returns the radians per meter of a wave, by solving ω² = g k tanh(k d) with Newton's method.
pub fn wavenumber(period: Period, depth: Length) -> F64 {
  meters_deep = units.to_float(depth)
  deep_water_kd = (tau / period).powi(2) * meters_deep / gravity

  // Eckart's estimate is within about 5%, and each step doubles the digits that are right.
  var kd = deep_water_kd / deep_water_kd.tanh().sqrt()
  for _ in 0..5 {
    tanh = kd.tanh()
    kd -= (kd * tanh - deep_water_kd) / (tanh + kd * (1.0 - tanh * tanh))
  }

  kd / meters_deep
}

pub fn Sea.wavelength(self, depth: Length) -> Meters {
  Meters.from_float(tau / wavenumber(@period, depth), :down)
    else panic("the ranges of a period and a depth keep a wavelength under 4,000 km")
}

pub data TooShort { sea: Text, wavelength: Meters, cell_needed: Meters }

// Says why a grid is too coarse, if it is. It names the shortest waves, so that one change of the
// cell size mends every sea.
pub fn too_short(seas: [Sea], depth: Length, cell: Length) -> TooShort? {
  claim (result is none) == every sea in seas { cell.units * 10 <= sea.wavelength(depth).units }

  // The size that's asked for suits every sea, and a millimeter more would not.
  claim if result is some(refusal) {
    every sea in seas {
      refusal.cell_needed.units * 10 <= sea.wavelength(depth).units
    }
  }

  claim if result is some(refusal) {
    any sea in seas {
      (refusal.cell_needed.units + 1) * 10 > sea.wavelength(depth).units
    }
  }

  shortest = try seas.min_by(sea => sea.wavelength(depth).units)
  wavelength = shortest.wavelength(depth)
  cell_needed = wavelength.div(cells_per_wavelength, :floor)
  if cell <= cell_needed { return none }
  TooShort { sea: shortest.name, wavelength, cell_needed }
}
