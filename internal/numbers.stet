// Numbers that several modules share.

pub type Positive = Int where it >= 1

// Adds two numbers that are given as logarithms. At least one of the logarithms has to be finite.
pub fn log_add(a: F64, b: F64) -> F64 { max(a, b) + (1.0 + (-(a - b).abs()).exp()).ln() }

pub spec fn are_increasing(numbers: [Size]) -> Bool {
  every j in 0..numbers.size {
    every i in 0..j { numbers[i] < numbers[j] }
  }
}
