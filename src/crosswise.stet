// Puts a joint's bolts in an order that closes it evenly: from the middle outward, and back and
// forth across the centre. Round a circle, no bolt follows its neighbour.
import ./circle
import ./point { Point }

// Bolts count as one ring if they're no more than this many times as far out as its innermost.
const ring_width = 1.1

// Gaps count as equal within this ratio, so that rounded coordinates don't decide the order.
const equal_gaps = 0.95

// Returns the position in `waiting` of the bolt that's most nearly opposite `last`, if any is on
// the other side of the centre.
fn find_opposite(offsets: [Point], waiting: [Size], last: Point) -> Size? {
  mirrored = last.times(-1.0)
  found = try waiting.find_min_by(bolt => offsets[bolt].distance(mirrored))
  if offsets[waiting[found]].dot(last) < -1e-6 { found } else { none }
}

// Returns the position in `waiting` of the bolt that starts a new pair. Of the innermost ring, it's
// in the widest gap between tightened bolts, and then as far as it can be from `last`.
fn find_fresh(offsets: [Point], waiting: [Size], gaps: [F64], last: Point?) -> Size {
  require waiting.size > 0

  innermost = waiting.map(bolt => offsets[bolt].length()).min() else panic("a bolt is waiting")
  ring = waiting.filter(bolt => offsets[bolt].length() <= innermost * ring_width)
  widest = ring.map(bolt => gaps[bolt]).max() else panic("the innermost bolt is in its ring")
  candidates = ring.filter(bolt => gaps[bolt] >= widest * equal_gaps)
  chosen = match last {
    some(from) => candidates.max_by(bolt => offsets[bolt].distance(from))
    none => candidates.first()
  }

  waiting.find(chosen else panic("some bolt has the widest gap")) else panic("it was waiting")
}

// Goes by distances, so it suits any layout.
fn outward_in_pairs(offsets: [Point]) -> List<Size> {
  claim result.size == offsets.size
  claim every bolt in 0..offsets.size { result.count_of(bolt) == 1 }

  var bolts = List.filled_by(offsets.size, index => Size(index))
  var gaps = List.filled(offsets.size, F64.infinity())  // to each bolt's nearest tightened one
  var last: Point? = none, wants_partner = false
  for done in 0..offsets.size {
    waiting = bolts[done..]
    partner = if wants_partner and last is some(from) {
      find_opposite(offsets, waiting, from)
    } else {
      none
    }

    next = partner else find_fresh(offsets, waiting, gaps, last)
    bolts.swap(done, done + next)

    tightened = offsets[bolts[done]]
    for index, edit gap in gaps { gap = min(gap, offsets[index].distance(tightened)) }
    last = tightened
    wants_partner = partner is none
  }

  bolts
}

// Takes the bolts' offsets from their centre, and returns their indexes in tightening order.
pub fn order(offsets: [Point]) -> List<Size> {
  claim result.size == offsets.size
  claim every bolt in 0..offsets.size { result.count_of(bolt) == 1 }

  bolt_circle = circle.of(offsets) else return outward_in_pairs(offsets)
  if bolt_circle.has_set_order() { return bolt_circle.order() }

  // Manuals already give this order for the other counts, so it stays if it's sound.
  usual = outward_in_pairs(offsets)
  if bolt_circle.has_neighbours_in_turn(usual) { bolt_circle.order() } else { usual }
}
