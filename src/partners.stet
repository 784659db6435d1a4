// Finds the links that attract each link.

import splitmix
import ./compatibility { Line }
import ./numbers { golden_ratio, without_minus_zero }
import ./strand { Strand }

// A link with more partners than this is attracted by a sample of about this many.
const sample_size = 96

// Draws go by ratios that are rounded this finely, which hides the errors of moving or scaling. It
// isn't a round number, so that round coordinates don't fall on the edge between two steps.
const steps_per_unit = 10_000.0 * golden_ratio

// Another link that attracts this one. It's opposite if it runs the other way.
pub data Partner { link: Size, pull: F64, is_opposite: Bool }

// A blocked link takes no part, since it would draw others into the circles that it crosses.
pub inline fn are_compatible(a: Strand, b: Strand, min_score: F64) -> Bool {
  compatibility.score(a.line, b.line) >= min_score and not a.is_blocked and not b.is_blocked
}

// Whether no other link is compatible with this one, where blocked links don't count.
pub spec fn is_alone(link: Int, strands: [Strand], min_score: F64) -> Bool {
  every i, other in strands {
    i == link or not are_compatible(strands[link], other, min_score)
  }
}

// Whether this link and some other are compatible, and neither is blocked.
pub fn has_unblocked_partner(link: Int, strands: [Strand], min_score: F64) -> Bool {
  for i, other in strands {
    if i != link and are_compatible(strands[link], other, min_score) { return true }
  }

  false
}

// A link that's blocked or a loop is compatible with nothing, not even itself.
fn can_have_partners(strand: Strand, min_score: F64) -> Bool {
  are_compatible(strand, strand, min_score)
}

// Returns the position of the last copy that's compatible with a link, which may be the link
// itself. A link takes that position as its own when it looks at the rest, so that all of its
// copies see the same links in the same order.
pub fn last_compatible_copy(own: Strand, strands: [Strand], min_score: F64) -> Int? {
  strands.find_last_where(other => other.is_copy_of(own) and are_compatible(own, other, min_score))
}

// Returns a number from 0 to 1 for each link, which decides the samples that it's in. It comes from
// the link's direction, and from where it lies beside the first of its parallel partners. So moving
// or scaling the network doesn't change it, and adding a link seldom does. The draws of links that
// lie in the same place are spread evenly, or a sample would keep all or none.
pub fn draws_of(strands: [Strand], min_score: F64) -> List<F64> {
  claim result.size == strands.size

  var draws = List.filled(strands.size, 0.0), counts = Map<(Int, u32), F64>()
  var by_direction = Map<(u64, u64), List<Parallel>>()
  for i, strand in strands {
    // These attract no others, so they mustn't change the draws of those that do.
    if strand.weight == 0.0 or strand.is_blocked { continue }

    line = strand.line
    edit parallels =
      by_direction.get_or_insert((rounded(line.direction.x), rounded(line.direction.y)), [])
    var own = Parallel { line, first: i, first_line: line }
    if parallels.first_where(other => compatibility.score(line, other.line) >= min_score)
        is some(partner) {
      own = Parallel { ..partner, line }
    }

    parallels.push(own)
    hash = own.hash()
    edit count = counts.get_or_insert((own.first, hash), 0.0)
    draws[i] = (F64(hash) / F64(u32.max_value()) + count * golden_ratio).floor_mod(1.0)
    count += 1.0
  }

  draws
}

// A link, and the first one that it's tied to by a chain of partners which all have its direction.
data Parallel { line: Line, first: Int, first_line: Line }

fn Parallel.hash(self) -> u32 {
  var hash = splitmix.increment
  unit = @first_line.length
  for measure in [
    @line.direction,
    (@line.from - @first_line.from) / unit,
    (@line.to - @first_line.to) / unit,
  ] {
    hash = splitmix.mix(splitmix.mix(hash ^ rounded(measure.x)) ^ rounded(measure.y))
  }

  u32.wrap(hash)
}

fn rounded(ratio: F64) -> u64 { without_minus_zero((ratio * steps_per_unit).round()).bits() }

// Returns the other links that are compatible with this one, and that have some weight.
// If there are many, it returns a sample that pulls about as they all would.
pub fn partners_of(own: Strand, strands: [Strand], draws: [F64], min_score: F64) -> List<Partner> {
  require draws.size == strands.size

  claim every link, strand in strands {
    if identical(strand, own) and is_alone(link, strands, min_score) { result.is_empty() }
  }

  claim every partner in result { partner.link < strands.size }

  if not can_have_partners(own, min_score) { return [] }

  itself = last_compatible_copy(own, strands, min_score)
  var partners = List<Partner>()
  for i, other in strands {
    if itself == i or not are_compatible(own, other, min_score) { continue }
    pull = compatibility.score(own.line, other.line) * other.weight
    if pull > 0.0 {
      partners.push(Partner { link: i, pull, is_opposite: own.line.opposes(other.line) })
    }
  }

  if partners.size > sample_size { sample(partners, draws) } else { partners }
}

// Half of the chances go by pull, so that a heavy partner isn't missed. The other half are even, so
// that it doesn't crowd out the rest. A partner that's kept also pulls for those that aren't. Its
// draw is the same for every link, so similar links keep the same partners, and stay together.
fn sample(partners: [Partner], draws: [F64]) -> List<Partner> {
  total = partners.sum(partner => partner.pull)
  partners.filter_map(partner => {
    share = (partner.pull / total + 1.0 / F64(partners.size)) / 2.0
    chance = min(share * F64(sample_size), 1.0)
    if draws[partner.link] < chance {
      Partner { ..partner, pull: partner.pull / chance }
    } else {
      none
    }
  })
}
