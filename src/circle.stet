// Recognises bolts that are evenly spaced round a circle, and orders them by counting places round
// it. Rounded coordinates can't upset a count, as they do a comparison of distances.
import math { tau }
import ./length { allowed_bolt_stray }
import ./point { Point }

// With fewer bolts than this, some bolt has to follow its neighbour.
const fewest_bolts = 5

// One hole may be this far out of place, in radians.
const hole_error = 5.0 / 360.0 * tau

// A bolt's place is how many steps round the circle it is from the first one that's listed.
pub type Circle {
  bolts: List<Size>,   // the bolt at each place
  places: List<Size>,  // each bolt's place
}

fn mean(values: [F64]) -> F64 { values.sum() / F64(values.size) }

// Returns how far the values stray from their mean, as a root mean square.
fn deviation(values: [F64]) -> F64 {
  middle = mean(values)
  mean(values.map(value => (value - middle).powi(2))).sqrt()
}

// Takes the bolts' offsets from their centre. Returns none if they're further from an even circle
// than whole millimetres and one misplaced hole could put them.
pub fn of(offsets: [Point]) -> Circle? {
  claim if result is some(circle) { circle.count() == offsets.size }

  if offsets.size < fewest_bolts { return none }

  count = F64(offsets.size)
  radii = offsets.map(at => at.length())
  misplaced = hole_error * mean(radii)

  // A misplaced hole stays on the circle, but it drags the bolts' centre after it.
  if deviation(radii) > allowed_bolt_stray + misplaced / count { return none }

  bearings = offsets.map(at => at.y.atan2(at.x))
  angles = bearings.map(bearing => (bearing - bearings[0]).floor_mod(tau))
  indexes = List.filled_by(offsets.size, index => Size(index))
  bolts = indexes.sorted_by(bolt => angles[bolt])
  leads = indexes.map(place => angles[bolts[place]] - tau * F64(place) / count)
  if deviation(leads) * mean(radii) > allowed_bolt_stray + misplaced / count.sqrt() { return none }

  Circle { bolts, places: indexes.sorted_by(place => bolts[place]) }
}

pub fn Circle.count(self) -> Size { @bolts.size }

fn Circle.is_star(self) -> Bool { @count() == 5 }
fn Circle.goes_in_crosses(self) -> Bool { @count() % 4 == 0 }

// A circle with a set order is always tightened by `order`, however it's drawn.
pub fn Circle.has_set_order(self) -> Bool { @is_star() or @goes_in_crosses() }

fn Circle.are_neighbours(self, first: Size, second: Size) -> Bool {
  apart = (@places[first] - @places[second]).abs()
  apart == 1 or apart == @count() - 1
}

pub fn Circle.has_neighbours_in_turn(self, order: [Size]) -> Bool {
  for step in 1..order.size {
    if @are_neighbours(order[step - 1], order[step]) { return true }
  }

  false
}

// Returns the bolts that are nearest the middle of a widest gap. The first place has to be tight.
fn Circle.middles(self, is_tight: [Bool]) -> List<Size> {
  var middles = List<Size>(), widest = 0, start = 0
  for end in 1..=@count() {
    if end < @count() and not is_tight[end] { continue }

    if end - start > widest {
      widest = end - start
      middles.clear()
    }

    if end - start == widest and widest > 1 {
      middles.push(@bolts[(start + end) / 2])
      middles.push(@bolts[(start + end + 1) / 2])
    }

    start = end
  }

  middles
}

// Returns the bolts that could follow `last`, once `done` are tight. They go in opposite pairs, and
// in crosses if the count allows. With an odd count, the first bolt is the one without a partner.
fn Circle.choices(self, is_tight: [Bool], done: Size, last: Size) -> List<Size> {
  (count, place) = (@count(), @places[last])
  if (count - done) % 2 == 1 {
    return [@bolts[if place > count / 2 { place - count / 2 } else { place + count / 2 }]]
  }

  if @goes_in_crosses() and done % 4 == 2 {
    return [1, 3].map(quarters => @bolts[(place + quarters * count / 4) % count])
  }

  // Both bolts of a pair are as near the middle of a gap, and one of them is far from the last.
  @middles(is_tight).filter(bolt => not @are_neighbours(last, bolt))
}

// Returns the bolts in tightening order. Every tie goes to the one that's listed first.
pub fn Circle.order(self) -> List<Size> {
  claim result.size == @count()
  claim every bolt in 0..@count() { result.count_of(bolt) == 1 }

  var order = List.filled_by(@count(), index => Size(index))
  var is_tight = List.filled(@count(), false)  // at each place
  for done in 1..@count() {
    last = order[done - 1]
    is_tight[@places[last]] = true
    next = @choices(is_tight, done, last).min() else panic("some bolt can follow the last")
    order.swap(done, done + (order[done..].find(next) else panic("the next bolt is loose")))
  }

  order
}
