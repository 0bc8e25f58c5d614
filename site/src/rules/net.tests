import ./vector { xy }

fn fixed(x: F64, y: F64) -> Node { Node { position: xy(x, y), is_fixed: true } }

// A weight of 160 lb on two ropes of 50 ft, which make a pair of 3-4-5 triangles.
fn hammock() -> Net {
  Net {
    nodes: [
      fixed(0.0, 0.0),
      fixed(60.0, 0.0),
      Node { position: xy(5.0, -20.0), load: xy(0.0, 160.0) },
    ],
    strands: [Strand { from: 0, to: 2, length: 50.0 }, Strand { from: 2, to: 1, length: 50.0 }],
  }
}

test "two ropes share a weight as a triangle of forces says" {
  var net = hammock()
  net.settle()

  // Each holds 80 / (4/5) = 100 lb, and so stretches 0.125 ft, which lowers the weight 0.156 ft.
  expect net.nodes[2].position.distance_to(xy(30.0, 40.156)) < 0.01
  expect net.strands.all(strand => net.pull(strand).round() == 100.0)
  expect net.forces()[0].distance_to(xy(60.0, 80.0)) < 0.3
}

test "a rope from below doesn't prop the weight up" {
  var net = hammock()
  net.nodes.push(fixed(30.0, 45.0))
  net.strands.push(Strand { from: 3, to: 2, length: 20.0 })
  net.settle()
  expect net.nodes[2].position.distance_to(xy(30.0, 40.156)) < 0.01
  expect net.pull(net.strands[2]) == 0.0 and net.forces()[3] == Vector {}
}

test "a hanging weight swings downwind" {
  var net = Net {
    nodes: [fixed(0.0, 0.0), Node { position: xy(-10.0, 0.0), load: xy(3.0, 4.0) }],
    strands: [Strand { from: 0, to: 1, length: 10.0 }],
  }

  net.settle()
  expect net.nodes[1].position.distance_to(xy(6.0, 8.0)) < 0.02
}

test "any tangle comes to rest, with the anchors holding all its weight" (
  ropes: List<(u8, u8, u8)>,
) {
  var net = hammock()
  for (from, to, length) in ropes[..min(ropes.size, 24)] {
    count = net.nodes.size
    strand = Strand {
      from: Int(from) % count,
      to: min(Int(to) % 15, count),
      length: F64(length % 60 + 1),
    }

    if strand.to == count {
      net.nodes.push(Node { position: Vector {}, load: xy(0.5, 2.0) })
    }

    if strand.from != strand.to { net.strands.push(strand) }
  }

  net.settle()
  forces = net.forces()
  expect forces[2..].all(force => force.length() < 0.01)
  knots = F64(net.nodes.size - 3)
  expect (forces[0] + forces[1]).distance_to(xy(0.5 * knots, 160.0 + 2.0 * knots)) < 0.1
}

test "a weight that falls forever isn't passed off as being at rest" {
  var net = Net { ..hammock(), strands: [] }
  expect net.settle() fails Restless {}
}
