// Finds where a net of weights and weightless ropes comes to rest.
//
// That's where its energy is least. Since ropes only pull, the energy is convex, so going downhill
// can't end in a false resting place. Newton's method chooses the way down.
import ./matrix { Matrix }
import ./tension { force_on_end, stiffness }
import ./vector { Vector }

// A net is at rest once no free node has more than this many pounds left over.
const tolerance = 0.005

// A search for the rigs that are slowest to settle found none that takes 300 rounds.
const max_rounds = 2000

// A node whose ropes are all slack has no stiffness, so each gets a trace, in pounds per foot.
const least_stiffness = 0.01

pub data Node { position: Vector, load: Vector = Vector {}, is_fixed: Bool = false }
pub data Strand { from: Size, to: Size, length: F64 }
pub data Net { nodes: List<Node> = [], strands: List<Strand> = [] }

// The net was still out of balance after the last round.
pub data Restless {}

fn Net.reach(self, strand: Strand) -> Vector {
  @nodes[strand.to].position - @nodes[strand.from].position
}

pub fn Net.pull(self, strand: Strand) -> F64 {
  tension.tension(strand.length, @reach(strand).length())
}

// All the forces on each node, added up. For a fixed node, that's what it has to hold.
pub fn Net.forces(self) -> List<Vector> {
  var forces = @nodes.map(node => node.load)
  for strand in @strands {
    force = force_on_end(strand.length, @reach(strand))
    forces[strand.from] += force
    forces[strand.to] -= force
  }

  forces
}

fn Net.unbalanced_forces(self) -> List<Vector> {
  var forces = @forces()
  for i, node in @nodes {
    if node.is_fixed { forces[i] = Vector {} }
  }

  forces
}

// No free node has as much as a hundredth of a pound left over.
pub spec fn is_balanced(net: Net) -> Bool {
  every i, node in net.nodes { node.is_fixed or net.forces()[i].length() < 0.01 }
}

pub fn Net.settle(edit self) {
  claim if succeeds { is_balanced(self) }

  for _ in 0..max_rounds {
    forces = @unbalanced_forces()
    if forces.all(force => force.length() <= tolerance) { return }
    @descend(@newton_step(forces))
  }

  fail Restless {}
}

// How far each node would have to move to cancel the forces, if the net's stiffness didn't change.
fn Net.newton_step(self, forces: [Vector]) -> List<Vector> {
  var springs = Matrix.diagonal(2 * @nodes.size, least_stiffness)
  for strand in @strands { @add_stiffness(edit springs, strand) }
  moves = matrix.solve(springs, forces.flat_map(force => [force.x, force.y]))
  List.filled_by(@nodes.size, i => Vector { x: moves[2 * i], y: moves[2 * i + 1] })
}

// A taut strand resists being stretched, and its tension also resists a push from the side.
fn Net.add_stiffness(self, edit springs: Matrix, strand: Strand) {
  pull = @pull(strand)
  if pull == 0.0 { return }
  way = @reach(strand).direction()
  sideways = pull / @reach(strand).length()
  lengthwise = stiffness / strand.length - sideways
  for row in [strand.from, strand.to] {
    for column in [strand.from, strand.to] {
      if @nodes[row].is_fixed or @nodes[column].is_fixed { continue }
      sign = if row == column { 1.0 } else { -1.0 }
      springs.add(2 * row, 2 * column, sign * (lengthwise * way.x * way.x + sideways))
      springs.add(2 * row, 2 * column + 1, sign * lengthwise * way.x * way.y)
      springs.add(2 * row + 1, 2 * column, sign * lengthwise * way.x * way.y)
      springs.add(2 * row + 1, 2 * column + 1, sign * (lengthwise * way.y * way.y + sideways))
    }
  }
}

// How strongly the forces favor going further with these moves.
fn Net.urge(self, moves: [Vector]) -> F64 {
  var total = 0.0
  for i, force in @forces() { total += force.dot(moves[i]) }
  total
}

// Makes as much of the moves as lowers the energy. A whole step overshoots if a slack rope snaps
// taut along the way, and then this finds the lowest point by halving.
fn Net.descend(edit self, moves: [Vector]) {
  close_enough = 0.3 * @urge(moves)
  @shift(moves, 1.0)
  if @urge(moves) >= -close_enough { return }
  var share = -0.5
  for _ in 0..50 {
    @shift(moves, share)
    urge = @urge(moves)
    if urge.abs() <= close_enough { return }
    share = (share / 2.0).copysign(urge)
  }
}

fn Net.shift(edit self, moves: [Vector], share: F64) {
  for i in 0..@nodes.size { @nodes[i].position += moves[i] * share }
}
