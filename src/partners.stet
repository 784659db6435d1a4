// Finds the links that attract each link.

import splitmix
import ./compatibility { Line }
import ./strand { Strand }

// A link with more partners than this is attracted by a sample of about this many.
const sample_size = 96

// The multiples of this number, without their whole parts, spread evenly from 0 to 1.
const golden_ratio = 1.618033988749895

// Another link that attracts this one. It's opposite if it runs the other way.
pub data Partner { link: Size, pull: F64, is_opposite: Bool }

// A blocked link takes no part, since it would draw others into the circles that it crosses.
pub inline fn are_compatible(a: Strand, b: Strand, min_score: F64) -> Bool {
  compatibility.score(a.line, b.line) >= min_score and not a.is_blocked and not b.is_blocked
}

// Whether no other link is compatible with this one.
pub spec fn is_alone(link: Int, strands: [Strand], min_score: F64) -> Bool {
  every i, other in strands {
    i == link or not are_compatible(strands[link], other, min_score)
  }
}

// Returns a number from 0 to 1 for each link, which decides the samples that it's in. It comes from
// where the link lies, so adding a link elsewhere doesn't change it. Links between the same places
// have to be next to each other, and theirs are spread evenly, or a sample would keep all or none.
pub fn draws_of(strands: [Strand]) -> List<F64> {
  claim result.size == strands.size

  hashes = strands.map(strand => hash_of(strand.line))
  var draws = List.filled(strands.size, 0.0), first = 0
  for i, hash in hashes {
    if hash != hashes[first] { first = i }
    draws[i] = (F64(hash) / F64(u32.max_value()) + F64(i - first) * golden_ratio).floor_mod(1.0)
  }

  draws
}

fn hash_of(line: Line) -> u32 {
  var hash = splitmix.increment
  for coordinate in [line.from.x, line.from.y, line.to.x, line.to.y] {
    hash = splitmix.mix(hash ^ coordinate.bits())
  }

  u32.wrap(hash)
}

// Returns the other links that are compatible with this one, and that have some weight.
// If there are many, it returns a sample that pulls about as they all would.
pub fn partners_of(link: Size, strands: [Strand], draws: [F64], min_score: F64) -> List<Partner> {
  require link < strands.size, draws.size == strands.size

  claim if is_alone(link, strands, min_score) { result.is_empty() }
  claim every partner in result { partner.link < strands.size }

  own = strands[link]
  var partners = List<Partner>()
  for i, other in strands {
    if i == link or not are_compatible(own, other, min_score) { continue }
    pull = compatibility.score(own.line, other.line) * other.weight
    if pull > 0.0 {
      partners.push(Partner { link: i, pull, is_opposite: own.line.opposes(other.line) })
    }
  }

  if partners.size > sample_size { sample(partners, draws) } else { partners }
}

// Half of the chances go by pull, so that a heavy partner isn't missed. The other half are even, so
// that it doesn't crowd out the rest. A partner that's kept also pulls for those that aren't. Its
// draw is the same for every link, so similar links keep the same partners, and stay together.
fn sample(partners: [Partner], draws: [F64]) -> List<Partner> {
  total = partners.sum(partner => partner.pull)
  partners.filter_map(partner => {
    share = (partner.pull / total + 1.0 / F64(partners.size)) / 2.0
    chance = min(share * F64(sample_size), 1.0)
    if draws[partner.link] < chance {
      Partner { ..partner, pull: partner.pull / chance }
    } else {
      none
    }
  })
}
