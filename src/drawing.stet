// What every way of drawing is asked for, and how it gives up.

// A number of cases, attempts or sweeps.
pub type Count = Int where it >= 1

// No attempt agreed with the evidence, which is either impossible or too rare for that many.
pub data NoCaseFound { attempts: Int }

pub NoCaseFound is Shown {
  fn text(self) -> Text {
    "no case agreed with the evidence in {@attempts.with_noun("attempt", "attempts")}"
  }
}
