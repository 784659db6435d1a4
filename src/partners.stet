// Finds the links that attract each link.

import ./compatibility
import ./strand { Strand }

// Another link that attracts this one. It's opposite if it runs the other way.
pub data Partner { link: Size, pull: F64, is_opposite: Bool }

// Returns the other links that score at least `min_score` with this one, and that have some weight.
// A blocked link takes no part, since it would draw others into the circles that it crosses.
pub fn partners_of(link: Size, strands: [Strand], min_score: F64) -> List<Partner> {
  require link < strands.size

  own = strands[link]
  var partners = List<Partner>()
  if own.is_blocked { return partners }
  for i, other in strands {
    score = compatibility.score(own.line, other.line)
    pull = score * other.weight
    if score >= min_score and pull > 0.0 and i != link and not other.is_blocked {
      is_opposite = own.line.direction.dot(other.line.direction) < 0.0
      partners.push(Partner { link: i, pull, is_opposite })
    }
  }

  partners
}
