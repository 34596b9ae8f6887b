pub data OutOfNumbers {}

// Random numbers that a test has chosen.
pub data Numbers { left: List<F64> }

pub fn Numbers.next(edit self) -> F64 {
  if @left.is_empty() { fail OutOfNumbers {} }
  @left.remove(0)
}
