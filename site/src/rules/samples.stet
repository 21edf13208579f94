// Drawings to start from. Their places are given in millimeters.
import math { tau }
import ./drawing { Drawing, Stroke }
import ./geometry { Point, millimeter }
import ./shade { Shade }

pub table Sample | label: Str {
  chef           | "Chef"
  cat            | "Cat"
  note           | "Note"
}

pub fn Sample.drawing(self) -> Drawing {
  strokes = match self {
    :chef => chef()
    :cat => cat()
    :note => note()
  }

  Drawing { strokes }
}

fn chef() -> List<Stroke> {
  hat = curve([
    (-38, -42), (-56, -58), (-50, -82), (-26, -86), (-8, -100), (16, -99), (30, -86), (54, -80),
    (57, -57), (38, -42),
  ])
  band = curve([(-38, -42), (0, -47), (38, -42)])
    + curve([(40, -25), (0, -30), (-40, -25)])
    + [at(-38, -42)]
  face = curve([
    (-40, -25), (-46, 8), (-41, 42), (-22, 63), (0, 68), (22, 63), (41, 42), (46, 8), (40, -25),
  ])
  moustache = curve([(0, 31), (-12, 27), (-25, 33), (-35, 27), (-31, 39), (-15, 41), (0, 35)])
  scarf = curve([(0, 74), (-16, 75), (-38, 70), (-33, 92), (-14, 85), (0, 80)])
  [line(:dark, hat), line(:dark, band), line(:dark, face), patch(:golden, band)]
    + both(line(:dark, curve([(-45, -3), (-55, -3), (-55, 13), (-46, 20)])))
    + both(patch(:dark, moustache))
    + both(patch(:brown, scarf))
    + both(patch(:golden, oval(-29, 17, 7, 5)))
    + both(line(:golden, curve([(-26, -76), (-24, -65), (-18, -54)])))
    + [
      patch(:dark, oval(-18, 2, 2, 3)),
      line(:dark, curve([(11, 4), (18, -1), (26, 4)])),
      line(:brown, curve([(-28, -12), (-20, -17), (-10, -15)])),
      line(:brown, curve([(10, -12), (19, -13), (28, -9)])),
      line(:brown, curve([(0, 6), (-6, 18), (0, 22), (6, 19)])),
      line(:brown, curve([(-11, 49), (1, 54), (13, 48)])),
      line(:golden, curve([(3, -86), (1, -70), (0, -56)])),
    ]
}

fn cat() -> List<Stroke> {
  ear = curve([(-24, -45), (-42, -66), (-63, -76)]) + curve([(-63, -76), (-70, -50), (-65, -22)])
  head = ear + curve([(-65, -22), (-76, 14), (-60, 52), (-28, 69), (0, 72)])
  eye = curve([(-47, -2), (-34, -15), (-18, 1)]) + curve([(-18, 1), (-34, 9), (-47, -2)])
  eye_patch = curve([(-24, -45), (-7, -30), (-9, 6), (-34, 17), (-76, 14)]) + [at(-65, -22)]
  both(line(:dark, [at(0, -48)] + head))
    + both(line(:dark, eye))
    + both(patch(:dark, oval(-32, -3, 2, 7)))
    + both(line(:dark, curve([(0, 30), (-5, 40), (-14, 42), (-21, 36)])))
    + [patch(:dark, [at(-7, 21), at(7, 21), at(0, 29)]), line(:brown, [at(0, -46), at(0, -24)])]
    + both(patch(:brown, [at(-57, -63), at(-39, -44), at(-58, -36)]))
    + both(line(:brown, curve([(-16, -44), (-15, -35), (-11, -26)])))
    + both(line(:brown, curve([(-44, 26), (-70, 22), (-98, 26)])))
    + both(line(:brown, curve([(-43, 36), (-68, 40), (-90, 52)])))
    + [patch(:golden, eye_patch), patch(:golden, oval(0, 52, 7, 6))]
    + [
      line(:golden, curve([(70, -4), (62, -2), (56, 2)])),
      line(:golden, curve([(72, 9), (64, 9), (57, 12)])),
    ]
}

// Its parts don't touch, and it only reads if it's mirrored.
fn note() -> List<Stroke> {
  lobe = curve([(0, 26), (-12, 12), (-29, 16), (-32, 38), (-16, 60), (0, 74)])
  heart = lobe + lobe.map(point => point.mirrored()).reversed()
  [
    line(:dark, [at(-72, -58), at(-57, -35), at(-42, -58)]),
    line(:dark, [at(-57, -35), at(-57, -10)]),
    line(:dark, curve([(-24, -58), (-23, -24), (-8, -10), (7, -24), (8, -58)])),
    line(:dark, [at(30, -10), at(32, -58), at(51, -26), at(70, -58), at(72, -10)]),
    line(:brown, heart),
    patch(:golden, heart),
  ] + both(patch(:brown, oval(-62, 36, 6, 6)))
}

fn at(x: Int, y: Int) -> Point { Point { x: x * millimeter, y: y * millimeter } }
fn line(shade: Shade, points: List<Point>) -> Stroke { Stroke { shade, points } }
fn patch(shade: Shade, points: List<Point>) -> Stroke { Stroke { shade, points, is_filled: true } }

// A stroke and its twin on the other side.
fn both(stroke: Stroke) -> List<Stroke> {
  [stroke, Stroke { ..stroke, points: stroke.points.map(point => point.mirrored()) }]
}

fn oval(x: Int, y: Int, half_width: Int, half_height: Int) -> List<Point> {
  List.filled_by(17, i => {
    angle = tau * F64(i) / 16.0
    Point.on_paper(
      (F64(x) + F64(half_width) * angle.cos()) * F64(millimeter),
      (F64(y) + F64(half_height) * angle.sin()) * F64(millimeter),
    )
  })
}

// A Catmull-Rom spline, which is a smooth curve through all of the places.
fn curve(places: [(Int, Int)]) -> List<Point> {
  pieces = 8
  List.filled_by((places.size - 1) * pieces + 1, i => {
    near = List.filled_by(4, k => places[(i / pieces + k - 1).clamp(0, places.size - 1)])
    t = F64(i % pieces) / F64(pieces)
    Point.on_paper(blend(near.map(it => F64(it.0)), t), blend(near.map(it => F64(it.1)), t))
  })
}

fn blend(near: [F64], t: F64) -> F64 {
  (a, b, c, d) = (near[0], near[1], near[2], near[3])
  bend = 2.0 * a - 5.0 * b + 4.0 * c - d + t * (3.0 * (b - c) + d - a)
  (b + 0.5 * t * (c - a + t * bend)) * F64(millimeter)
}

test "every sample has dark, brown and golden strokes" (sample: Sample) {
  expect Set.of(sample.drawing().strokes.map(stroke => stroke.shade.name)).size == 3
}
