// Ready-made drawings. They're ordinary strokes, and compete for cells like any others.
import math { tau }
import ./brush { Brush }
import ./point { Point, curve }
import ./stroke { Pigment, Stroke }

pub table Act | label: Str {
  lion        | "Lion"
  seal        | "Seal"
  shortcut    | "Fat shortcut"
}

const lion_strokes = mane() + lion_face() + lion_body() + drum(Point(236, 722), :teal)
const seal_strokes = seal_body() + ball(Point(902, 268)) + drum(Point(980, 722), :plum)

const shortcut_strokes = [trace(Point(600, 236), :plum, 28, curve([(-56, 8), (0, -16), (58, 8)]))]

pub fn Act.strokes(self) -> [Stroke] {
  match self {
    :lion => lion_strokes
    :seal => seal_strokes
    :shortcut => shortcut_strokes
  }
}

// A vessel is known by how it was drawn, which no retouch changes.
spec fn is_drawn(stroke: Stroke, drawn: [Stroke]) -> Bool {
  any other in drawn { other.dabs == stroke.dabs }
}

pub fn Act.is_among(self, drawn: [Stroke]) -> Bool {
  claim result == every stroke in @strokes() { is_drawn(stroke, drawn) }

  @strokes().all(stroke => drawn.any(it => it.dabs == stroke.dabs))
}

// The strokes that would make this act whole, in its own order.
pub fn Act.missing_from(self, drawn: [Stroke]) -> List<Stroke> {
  claim every added in result { not is_drawn(added, drawn) }
  claim every added in result {
    any stroke in @strokes() { identical(added, stroke) }
  }

  claim every stroke in @strokes() {
    is_drawn(stroke, drawn) or any added in result { identical(added, stroke) }
  }

  @strokes().filter(stroke => not drawn.any(it => it.dabs == stroke.dabs))
}

fn trace(origin: Point, pigment: Pigment, width: F64, line: [Point]) -> Stroke {
  var brush = Brush(pigment, origin + line[0], 0.0)
  for point in line { brush.line_to(origin + point, width) }
  brush.stroke() else panic("an act's line is too short")
}

fn mirrored(origin: Point, pigment: Pigment, width: F64, line: [Point]) -> List<Stroke> {
  [1.0, -1.0].map(side => trace(origin, pigment, width, line.map(it => Point(it.x * side, it.y))))
}

const lion_head = Point(236, 388)

fn mane() -> List<Stroke> { ruff(:crimson, 128, 0.5) + ruff(:orange, 96, 0) }

// A ring of eighteen flames, in six strokes.
fn ruff(pigment: Pigment, radius: F64, twist: F64) -> List<Stroke> {
  List.filled_by(6, part => {
    line = List.filled_by(25, i => {
      flames = F64(part * 3) + F64(i) / 8.0
      height = 1.0 - (2.0 * flames.floor_mod(1.0) - 1.0).abs().pow(1.5)
      Point.polar(radius + 32.0 * height.powi(2), tau * (flames + twist) / 18.0)
    })

    trace(lion_head, pigment, 8, line)
  })
}

fn lion_face() -> List<Stroke> {
  cheeks = curve([(0, -70), (44, -76), (72, -30), (66, 30), (34, 76), (0, 84)])
  ears = curve([(32, -62), (50, -110), (98, -88), (62, -44)])
  brows = curve([(48, -38), (28, -48), (10, -34), (14, -4)])
  eyes = curve([(28, -24), (40, -24), (35, -12), (29, -22)])
  muzzle = curve([(0, 26), (2, 48), (26, 56), (40, 36)])
  whiskers = [curve([(36, 20), (66, 10), (98, 14)]), curve([(38, 21), (70, 30), (96, 48)])]
  mirrored(lion_head, :gold, 7, ears)
    + mirrored(lion_head, :sepia, 5, eyes)
    + mirrored(lion_head, :orange, 3, brows)
    + mirrored(lion_head, :gold, 8, cheeks)
    + mirrored(lion_head, :sepia, 3.5, muzzle)
    + [trace(lion_head, :sepia, 7, curve([(-14, 12), (18, 10), (0, 28), (-12, 13)]))]
    + whiskers.flat_map(whisker => mirrored(lion_head, :sepia, 2.2, whisker))
}

fn lion_body() -> List<Stroke> {
  forelegs = curve([(62, 160), (58, 230), (44, 292), (66, 320), (10, 322), (14, 280), (8, 220)])
  haunches = curve([(66, 205), (112, 236), (104, 296), (126, 320), (74, 320)])
  tail = curve([(-124, 286), (-168, 276), (-136, 214), (-156, 180)])
  tuft = curve([(-162, 168), (-174, 150), (-158, 130), (-146, 148), (-152, 168)])
  mirrored(lion_head, :gold, 8, forelegs)
    + mirrored(lion_head, :orange, 7, haunches)
    + [trace(lion_head, :gold, 7, tail), trace(lion_head, :crimson, 6, tuft)]
}

fn drum(top: Point, pigment: Pigment) -> List<Stroke> {
  zigzag = List.filled_by(9, i => Point(F64(i - 4) * 27.0, if i % 2 == 0 { 66.0 } else { 24.0 }))
  mirrored(top, pigment, 8, [Point(0, 4), Point(124, 4), Point(138, 86), Point(0, 86)])
    + [trace(top, :crimson, 6.5, zigzag)]
}

fn seal_body() -> List<Stroke> {
  nose = Point(904, 334)
  back = curve([(0, 0), (34, 8), (78, 56), (72, 150), (128, 240), (190, 300), (196, 350)])
  chest = curve([(0, 0), (-14, 40), (4, 104), (-52, 200), (-40, 310), (50, 378), (186, 364)])
  tail = curve([(194, 330), (196, 270), (222, 236), (218, 296), (244, 290), (200, 368)])
  flipper = curve([(10, 256), (4, 330), (-62, 376), (36, 368), (62, 280)])
  shading = [
    curve([(42, 110), (30, 180), (92, 256), (146, 326)]),
    curve([(16, 150), (-18, 206), (-16, 262)]),
  ]
  whiskers = [curve([(-22, 28), (-46, 20), (-72, 26)]), curve([(-24, 46), (-48, 48), (-68, 64)])]
  [back, chest].map(line => trace(nose, :cobalt, 10, line))
    + [tail, flipper].map(line => trace(nose, :cobalt, 7.5, line))
    + shading.map(line => trace(nose, :teal, 4.4, line))
    + whiskers.map(line => trace(nose, :sepia, 2.2, line))
    + [trace(nose, :sepia, 5, curve([(32, 50), (44, 50), (39, 62), (33, 52)]))]
}

fn ball(center: Point) -> List<Stroke> {
  rim = List.filled_by(41, i => Point.polar(54, tau * F64(i) / 40.0))
  star = List.filled_by(
    11,
    i => Point.polar(if i % 2 == 0 { 36.0 } else { 15.0 }, tau * (F64(i) / 10.0 - 0.25)),
  )
  [trace(center, :crimson, 9, rim), trace(center, :gold, 7.5, star)]
}
