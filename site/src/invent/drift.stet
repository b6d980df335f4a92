// A random curve that wanders smoothly between 0 and 1 for the whole winter.
import random { Rng }
import ../calendar { winter_length }

pub type Drift { knots: List<F64>, spacing: Int }

// The curve takes a new random value every `spacing` minutes.
pub fn Drift.new(edit rng: Rng, spacing: Int) -> Drift {
  Drift { knots: List.filled_by(winter_length / spacing + 2, _ => rng.float()), spacing }
}

pub fn Drift.at(self, minute: Int) -> F64 {
  knot = minute / @spacing
  along = F64(minute % @spacing) / F64(@spacing)
  eased = along * along * (3.0 - 2.0 * along)
  @knots[knot] + (@knots[knot + 1] - @knots[knot]) * eased
}
