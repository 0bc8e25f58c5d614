// Hangs a rig from a level's anchors, with or without the walker on it.
import ./level { Level }
import ./net { Net, Node, Strand }
import ./rig { Point, Rig }
import ./vector { Vector }

pub const walker_pounds = 150.0

// The ropes' weight and windage are gathered in their knots, so that a slack rope truly carries
// nothing. This is a knot's share of the wind that the walker feels.
const knot_windage = 0.03
const knot_pounds = 2.0

// A walker who's closer than this to the end of a rope is standing on that end.
const least_feet = 0.05

// The walker stands this many feet from the `from` end of one of the rig's ropes.
pub data Stance { rope: Size, feet: F64 }

// A whole rope, or the part of one that's on one side of the walker.
pub data Span { rope: Size, from: Vector, to: Vector, length: F64, pull: F64 }

// A web at rest. `loads` has each anchor's load, rounded to the whole pounds that the player sees.
pub data Web { points: Map<Point, Vector>, spans: List<Span>, loads: List<Int>, walker: Vector }

// The harder pull, if the walker divides the rope in two.
pub fn Web.pull_on(self, rope: Size) -> F64 {
  @spans.filter(span => span.rope == rope).map(span => span.pull).max() else 0.0
}

// The force on a knot, which is also the way that loose rope hangs.
pub fn knot_load(level: Level) -> Vector { Vector { y: knot_pounds } + level.wind() * knot_windage }

// The pull that the page shows for a span is never negative, and is zero if the span is slack.
spec fn only_pulls(span: Span) -> Bool {
  span.pull >= 0.0 and if span.from.distance_to(span.to) <= span.length { span.pull == 0.0 }
}

// A net that's being built from a rig, with the node of each point and the rope of each strand.
type Hanging { net: Net = Net {}, nodes: Map<Point, Size> = Map(), ropes: List<Size> = [] }

fn Hanging.add_node(edit self, node: Node) -> Size {
  @net.nodes.push(node)
  @net.nodes.size - 1
}

fn Hanging.add_strand(edit self, rope: Size, strand: Strand) {
  @net.strands.push(strand)
  @ropes.push(rope)
}

fn Hanging.node(self, point: Point) -> Size { @nodes.get(point) else panic("no such point") }
fn Hanging.position(self, node: Size) -> Vector { @net.nodes[node].position }

// Divides a strand at the walker's feet, and returns the node that she stands on.
fn Hanging.add_trodden(edit self, whole: Strand, stance: Stance, guess: Vector) -> Size {
  if stance.feet < least_feet or stance.feet > whole.length - least_feet {
    @add_strand(stance.rope, whole)
    return if stance.feet < least_feet { whole.from } else { whole.to }
  }

  walker = @add_node(Node { position: guess })
  @add_strand(stance.rope, Strand { ..whole, to: walker, length: stance.feet })
  @add_strand(stance.rope, Strand { ..whole, from: walker, length: whole.length - stance.feet })
  walker
}

// Settles the web. With no stance, the walker waits on the rock at the start. Passing a similar web
// as `near` only makes this quicker. An anchor that's `torn` out of the rock hangs like a knot.
pub fn hang(
  level: Level,
  rig: Rig,
  stance: Stance? = none,
  near: Web? = none,
  torn: Size? = none,
) -> Web {
  claim every span in result.spans { only_pulls(span) }
  claim result.loads.size == level.anchors.size

  var hanging = Hanging {}
  for index, anchor in level.anchors {
    node = hanging.add_node(Node { position: anchor.position, is_fixed: true })
    hanging.nodes[:anchor(u8(index))] = node
  }

  if torn is some(index) {
    hanging.net.nodes[index] = Node { position: hanging.position(index), load: knot_load(level) }
  }

  midair = level.anchors[0].position.toward(level.anchors[1].position, 0.5)
  for knot in rig.knots() {
    position = near?.points.get(knot) else midair
    node = hanging.add_node(Node { position, load: knot_load(level) })
    hanging.nodes[knot] = node
  }

  var walker: Size = 0
  for index, rope in rig.ropes {
    (from, to) = (hanging.node(rope.from), hanging.node(rope.to))
    whole = Strand { from, to, length: F64(rope.feet) }
    if stance is some(trodden) and trodden.rope == index {
      walker = hanging.add_trodden(whole, trodden, near?.walker else midair)
    } else {
      hanging.add_strand(index, whole)
    }
  }

  // At an anchor she's standing on the rock, which holds her without any help.
  edit underfoot = hanging.net.nodes[walker]
  if not underfoot.is_fixed { underfoot.load += Vector { y: walker_pounds } + level.wind() }

  // Every rope hangs from an anchor, so there is a resting place, and only a bug could miss it.
  hanging.net.settle() catch _ { panic("the web didn't come to rest") }
  hanging.web(level, walker)
}

fn Hanging.web(self, level: Level, walker: Size) -> Web {
  // No load is ever read from a net that's still out of balance.
  proved require net.is_balanced(@net)

  var spans = List<Span>()
  for i, strand in @net.strands {
    (from, to) = (@position(strand.from), @position(strand.to))
    spans.push(Span { rope: @ropes[i], from, to, length: strand.length, pull: @net.pull(strand) })
  }

  Web {
    points: Map.of(@nodes.keys(), point => (point, @position(@node(point)))),
    spans,
    loads: @net.forces()[..level.anchors.size].map(force => whole_pounds(force.length())),
    walker: @position(walker),
  }
}

pub fn whole_pounds(force: F64) -> Int { force.round().to_int() else panic("a force isn't finite") }
