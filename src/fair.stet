// The arithmetic of fairness: how a weight is divided, and whose turn it is. Nothing here knows
// about the store, the clock or the caller.
import bytes { Bytes }
import ../share/sizes { ChangeSize }

// Work is counted in whole units, so that a tie is exact and nothing is lost to rounding. Every
// number up to 22 divides this one.
const units_per_point = 232_792_560

pub fn weight(size: ChangeSize) -> Size {
  claim result
    == units_per_point * match size {
      :small => 1
      :medium => 3
      :large => 8
    }

  size.points * units_per_point
}

pub fn to_points(units: Int) -> F64 { F64(units) / F64(units_per_point) }

// Divides `units` into `count` parts. The first gets whatever doesn't divide.
pub fn divide(units: Size, count: Size) -> List<Size> {
  require count > 0
  claim result.size == count
  claim result.sum() == units
  claim every i in 1..count { result[i] == units / count }
  claim units / count <= result[0] < units / count + count

  var parts: List<Size> = [units / count + units % count]
  for done in 1..count {
    invariant parts.sum() == done * (units / count) + units % count

    parts.push(units / count)
  }

  parts
}

// Someone who could take a review. `standing` is how far below their share they are, in units.
// Turns are numbered from 1 as they're dealt, and `last_turn` is 0 for someone who has had none.
pub data Candidate { id: Text, standing: Int, last_turn: Int }

pub Candidate is Bytes { standing as "shortfall" }  // The history is saved with this name.

// Puts the candidates in the order that they're due. Any who are still tied keep their order.
pub fn line_up(candidates: [Candidate]) -> List<Candidate> {
  claim is_permutation(result, candidates)
  claim every other in candidates { result[0].standing >= other.standing }
  claim every other in candidates {
    if other.standing == result[0].standing { result[0].last_turn <= other.last_turn }
  }

  candidates.sorted_by(it => (-it.standing, it.last_turn))
}
