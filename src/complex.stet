// Complex numbers. A wave at one place is one of these: its size is the wave's height, and its
// angle is the wave's phase.
pub data Complex { re: F64 = 0.0, im: F64 = 0.0 }

pub Complex is vector

pub const zero = Complex {}
pub const one = Complex { re: 1.0 }

// Returns e to the power of i times the angle.
pub fn phase(radians: F64) -> Complex { Complex { re: radians.cos(), im: radians.sin() } }

pub fn Complex.times(self, other: Complex) -> Complex {
  Complex { re: @re * other.re - @im * other.im, im: @re * other.im + @im * other.re }
}

pub fn Complex.over(self, other: Complex) -> Complex {
  self * Complex { re: other.re, im: -other.im } / (other.re * other.re + other.im * other.im)
}

pub fn Complex.abs(self) -> F64 { (@re * @re + @im * @im).sqrt() }

expect Complex { re: 1.0, im: 2.0 } * Complex { re: 3.0, im: 4.0 } == Complex { re: -5.0, im: 10.0 }
expect Complex { re: -5.0, im: 10.0 } / Complex { re: 3.0, im: 4.0 } == Complex { re: 1.0, im: 2.0 }
expect Complex { re: 3.0, im: -4.0 }.abs() == 5.0
expect (phase(0.5) * phase(-0.5) - one).abs() < 1e-15
