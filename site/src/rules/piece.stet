// What it means for batter to be in one piece, and a type that can't be anything else.
import ./geometry { Point, millimeter }
import ./path { Path }
import ./pour { Pour, Radius }

// Batter that only just touches would tear, so two dabs have to overlap by 1.5 mm.
spec fn overlap_enough(a: Point, a_radius: Int, b: Point, b_radius: Int) -> Bool {
  (across, down, reach) = (a.x - b.x, a.y - b.y, a_radius + b_radius - 15)
  across * across + down * down <= reach * reach
}

pub fn dabs_hold(a: Point, a_radius: Radius, b: Point, b_radius: Radius) -> Bool {
  claim result == overlap_enough(a, a_radius, b, b_radius)

  reach = a_radius + b_radius - 3 * millimeter / 2
  a.squared_distance(b) <= reach * reach
}

// Each pour holds together by itself, even with the narrowest line.
pub proof fn a_pour_is_unbroken(pour: Pour, i: Int) {
  require 1 <= i < pour.path.points.size
  claim overlap_enough(pour.path.points[i - 1], pour.radius, pour.path.points[i], pour.radius)
}

spec fn pours_hold(a: Pour, b: Pour) -> Bool {
  any p in a.path.points {
    any q in b.path.points { overlap_enough(p, a.radius, q, b.radius) }
  }
}

// Whether a spatula could lift just the pours that are in `part`, without tearing anything.
spec fn comes_away(part: [Pour], pours: [Pour]) -> Bool {
  every a in pours {
    every b in pours {
      if pours_hold(a, b) { part.has(a) == part.has(b) }
    }
  }
}

// Whatever comes away is all of the pancake, or none of it.
pub spec fn is_one_piece(pours: [Pour]) -> Bool {
  every part: List<Pour> {
    if comes_away(part, pours) {
      every a in pours {
        every b in pours { part.has(a) == part.has(b) }
      }
    }
  }
}

pub spec fn is_pale_bridge(pour: Pour) -> Bool { pour.source == :bridge and pour.shade == :pale }

// Where a loose pour is to be attached: from its own point `dab`, to the point `anchor_dab` of the
// piece's pour `anchor`. All three are positions in lists.
pub data Link { dab: Int, anchor: Int, anchor_dab: Int }

pub type Piece { pub readonly pours: List<Pour>, pub readonly bridges: List<Pour> }
  claim is_one_piece(@pours + @bridges)
  claim every bridge in @bridges { is_pale_bridge(bridge) }

pub fn Piece.new(first: Pour) -> Piece {
  claim result.pours == [first]

  Piece { pours: [first], bridges: [] }
}

// Adds a pour, with a bridge of pale batter if it doesn't hold by itself. A poor choice of `link`
// makes for a longer bridge, but never for a loose pour.
pub fn Piece.attach(edit self, loose: Pour, link: Link, bridge_radius: Radius) {
  claim @pours == old @pours + [loose]

  anchor = copy @pours[link.anchor]
  (from, to) = (anchor.path.points[link.anchor_dab], loose.path.points[link.dab])
  spec before = @pours + @bridges
  if dabs_hold(from, anchor.radius, to, loose.radius) {
    @pours.push(loose)

    // The pour holds on to the anchor, which is part of the piece.
    proof stays_one_piece(before, anchor, loose, @pours + @bridges)
    return
  }

  path = Path.through([from, to])
  bridge = Pour { source: :bridge, shade: :pale, path, radius: bridge_radius }

  // The bridge holds on to the anchor, and the pour holds on to the bridge.
  proof stays_one_piece(before, anchor, bridge, before + [bridge])
  proof stays_one_piece(
    before + [bridge],
    bridge,
    loose,
    (@pours + [loose]) + (@bridges + [bridge]),
  )
  @pours.push(loose)
  @bridges.push(bridge)
}

proof fn stays_one_piece(before: [Pour], anchor: Pour, added: Pour, after: [Pour]) {
  require is_one_piece(before) and before.has(anchor) and pours_hold(anchor, added)
  require every pour: Pour { after.has(pour) == (before.has(pour) or pour == added) }
  claim is_one_piece(after)

  prove every part: List<Pour> {
    if comes_away(part, after) {
      comes_away(part, before) and part.has(added) == part.has(anchor)
    }
  }
}

pub proof fn order_is_ignored(before: [Pour], after: [Pour]) {
  require is_one_piece(before)
  require every pour: Pour { after.has(pour) == before.has(pour) }
  claim is_one_piece(after)

  prove every part: List<Pour> {
    if comes_away(part, after) { comes_away(part, before) }
  }
}
