// Finds the shortest bridges that join loose parts, by Prim's algorithm: the piece keeps taking
// whichever pour is nearest to it.
import ./geometry { Bounds }
import ./piece { Link, Piece, dabs_hold, is_one_piece, is_pale_bridge, order_is_ignored }
import ./pour { Pour, Radius }

// A pour that isn't part of the piece yet, and the best link to it that's been found.
data Loose { pour: Pour, bounds: Bounds, best: Gap }

// `width` is the bare pan between the two dabs of the link, and is negative if they overlap.
data Gap { link: Link, width: F64, is_closed: Bool }

pub fn bridges_for(pours: [Pour], radius: Radius) -> List<Pour> {
  claim is_one_piece(pours + result)
  claim every bridge in result { is_pale_bridge(bridge) }

  first = pours.first() else return []
  var piece = Piece(first)
  var waiting = pours[1..].map(pour => Loose.of(pour))
  while not waiting.is_empty() {
    invariant every pour: Pour {
      pours.has(pour) == (piece.pours.has(pour) or waiting.any(loose => loose.pour == pour))
    }

    measure_to_newest(edit waiting, piece)
    next = waiting.swap_remove(nearest(waiting))
    piece.attach(next.pour, next.best.link, radius)
  }

  proof order_is_ignored(piece.pours + piece.bridges, pours + piece.bridges)
  piece.bridges
}

fn Loose.of(pour: Pour) -> Loose {
  unmeasured = Gap {
    link: Link { dab: 0, anchor: 0, anchor_dab: 0 },
    width: F64.infinity(),
    is_closed: false,
  }

  Loose { pour, bounds: Bounds.of(pour.path.points), best: unmeasured }
}

fn nearest(waiting: [Loose]) -> Int {
  var found = 0
  for i, loose in waiting {
    if loose.best.width < waiting[found].best.width { found = i }
  }

  found
}

fn measure_to_newest(edit waiting: List<Loose>, piece: Piece) {
  claim waiting.size == old waiting.size
  claim every i, loose in waiting { loose.pour == (old waiting)[i].pour }

  newest = piece.pours.size - 1
  for edit loose in waiting {
    loose.best = narrowest_gap(loose, piece.pours[newest], newest)
  }
}

fn narrowest_gap(loose: Loose, anchor_pour: Pour, anchor: Int) -> Gap {
  radii = F64(loose.pour.radius + anchor_pour.radius)
  var best = loose.best
  for anchor_dab, from in anchor_pour.path.points {
    if best.is_closed { break }
    if loose.bounds.distance_to(from) - radii >= best.width { continue }
    dab = from.nearest_in(loose.pour.path.points)
    to = loose.pour.path.points[dab]
    if from.distance(to) - radii < best.width {
      best = Gap {
        link: Link { dab, anchor, anchor_dab },
        width: from.distance(to) - radii,
        is_closed: dabs_hold(from, anchor_pour.radius, to, loose.pour.radius),
      }
    }
  }

  best
}
