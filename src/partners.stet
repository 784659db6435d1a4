// Finds the links that attract each link.

import ./compatibility
import ./strand { Strand }

// Another link that attracts this one. It's opposite if it runs the other way.
pub data Partner { link: Size, pull: F64, is_opposite: Bool }

// A blocked link takes no part, since it would draw others into the circles that it crosses.
pub inline fn are_compatible(a: Strand, b: Strand, min_score: F64) -> Bool {
  compatibility.score(a.line, b.line) >= min_score and not a.is_blocked and not b.is_blocked
}

// Returns the other links that are compatible with this one, and that have some weight.
pub fn partners_of(link: Size, strands: [Strand], min_score: F64) -> List<Partner> {
  require link < strands.size

  own = strands[link]
  var partners = List<Partner>()
  for i, other in strands {
    if i == link or not are_compatible(own, other, min_score) { continue }
    pull = compatibility.score(own.line, other.line) * other.weight
    if pull > 0.0 {
      partners.push(Partner { link: i, pull, is_opposite: own.line.opposes(other.line) })
    }
  }

  partners
}
