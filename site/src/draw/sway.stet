// A web doesn't jump to its new shape, but swings there and settles. This is only for the eye.
import ../rules/web { Web }

pub type Sway { from: Web, to: Web, since: F64 = 0.0 }

pub fn Sway.new(still: Web) -> Sway { Sway { from: still, to: still } }

// Returns the shape to draw at this time, on the way to `target`.
pub fn Sway.follow(edit self, target: Web, time: F64) -> Web {
  age = time - @since
  shape = if age > 1.0 {
    @to
  } else {
    between(@from, @to, 1.0 - (-8.0 * age).exp() * (15.0 * age).cos())
  }

  if target == @to { return shape }
  self = Sway { from: shape, to: target, since: time }
  between(@from, @to, 0.0)
}

// Webs that are tied differently have no shape between them, so then this is just `to`.
pub fn between(from: Web, take to: Web, share: F64) -> Web {
  if from.spans.map(span => span.rope) != to.spans.map(span => span.rope) { return to }
  if from.points.keys() != to.points.keys() { return to }
  for i, earlier in from.spans {
    edit span = to.spans[i]
    span.from = earlier.from.toward(span.from, share)
    span.to = earlier.to.toward(span.to, share)
    span.length = earlier.length + (span.length - earlier.length) * share
  }

  for point, earlier in from.points {
    if edit to.points.get(point) is some(position) { position = earlier.toward(position, share) }
  }

  to.walker = from.walker.toward(to.walker, share)
  to
}
