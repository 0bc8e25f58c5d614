import ../rules/rig
import ../rules/vector { xy }

test "of dots that are drawn over each other, the nearest middle wins" {
  dots = [
    Dot { point: rig.start, middle: xy(0.0, 0.0), radius: 3.0 },
    Dot { point: :knot(1), middle: xy(2.0, 0.0), radius: 2.0 },
    Dot { point: :knot(2), middle: xy(3.0, 0.0), radius: 2.0 },
  ]
  labels = [-3.1, -3.0, 0.9, 1.1, 2.4, 2.6, 5.0, 5.1].map(
    x => pointed_at(dots, xy(x, 0.0))?.label() else "none"
  )
  expect labels == ["none", "A", "A", "1", "1", "2", "2", "none"]
}
