// The things that an octopus can be given to hold. Each is drawn upright, with the place where
// it's gripped at 0, 0.
import json { Json }
import ./geometry { Disc, Point, point }
import ./paths { Line, depth_in, path, resampled }

pub table Kind | label: Str {
  key          | "Key"
  anchor       | "Anchor"
  quill        | "Quill"
  bottle       | "Bottle"
  rose         | "Rose"
  dagger       | "Dagger"
  trident      | "Trident"
  candle       | "Candle"
}

pub Kind is Json

// No part of an object is farther than this from its grip.
pub const object_radius = 132.0

// An object's ink may stand out this far from its discs, at the end of a rod.
pub const object_spill = 8.0

// The water that an object keeps between itself and whatever was placed before it.
pub const object_gap = 2.0

pub const rod_width = 8.0

// The parts are painted in this order. Rods are thick lines of brass, and the next three are
// shapes in their own colors.
pub data Figure {
  rods: List<Line>,
  pale: List<Line>,
  brass: List<Line>,
  colored: List<Line>,
  engraving: List<Line>,
}

fn figure(
  rods: Str = "",
  pale: Str = "",
  brass: Str = "",
  colored: Str = "",
  engraving: Str = "",
) -> Figure {
  Figure {
    rods: path(rods),
    pale: path(pale),
    brass: path(brass),
    colored: path(colored),
    engraving: path(engraving),
  }
}

pub fn Kind.figure(self) -> Figure {
  match self {
    :key => figure(
      rods: "O 0 -82 13 O -17 -59 13 O 17 -59 13 M 0 -48 L 0 88 M -9 -36 L 9 -36",
      brass: "M 4 52 L 36 52 36 62 25 62 25 70 36 70 36 82 4 82 4 52",
      colored: "O 0 -66 7",
    )
    :anchor => figure(
      rods: "O 0 -86 11 M 0 -72 L 0 84 M -50 50 C -38 94 38 94 50 50",
      brass: "M -58 30 L -34 56 -49 55 -59 66 -58 30 M 58 30 L 34 56 49 55 59 66 58 30 M 0 98 L -11 83 0 74 11 83 0 98",
      colored: "M -34 -66 L 34 -66 34 -54 -34 -54 -34 -66",
    )
    :quill => figure(
      rods: "M 0 -10 L 0 62",
      pale: "M 0 0 C -26 -20 -28 -44 -24 -58 L -13 -50 -22 -68 C -14 -96 6 -112 26 -122 C 28 -102 34 -86 30 -62 L 18 -52 28 -50 C 24 -28 16 -12 0 0",
      colored: "M -7 58 L 7 58 10 72 0 96 -10 72 -7 58",
      engraving: "M 0 0 C 0 -40 6 -80 22 -114 M 1 -22 L -15 -38 M 2 -38 L -13 -50 M 5 -58 L -10 -76 M 10 -78 L 0 -92 M 1 -20 L 17 -32 M 3 -42 L 18 -52 M 7 -64 L 23 -75 M 12 -84 L 22 -92",
    )
    :bottle => figure(
      pale: "M -9 -52 L 9 -52 9 4 C 10 20 28 22 28 42 L 28 90 C 28 100 -28 100 -28 90 L -28 42 C -28 22 -10 20 -9 4 L -9 -52",
      brass: "M -9 -74 L 9 -74 7 -56 -7 -56 -9 -74 M -13 -57 L 13 -57 13 -47 -13 -47 -13 -57",
      colored: "M -28 58 C -12 46 10 70 28 56 L 28 90 C 28 100 -28 100 -28 90 L -28 58",
      engraving: "M -18 44 C -18 36 -14 32 -8 28",
    )
    :rose => figure(
      rods: "M 0 -50 C -6 -10 8 40 -2 92",
      pale: "M -21 -90 C -24 -116 24 -116 21 -90 L -21 -90",
      brass: "M 3 70 C 8 48 26 42 44 44 C 40 64 24 74 3 70 M -2 -42 C -14 -30 -30 -32 -42 -42 C -28 -54 -12 -52 -2 -42",
      colored: "M 0 -44 C -26 -46 -30 -70 -34 -90 C -16 -104 16 -104 34 -90 C 30 -70 26 -46 0 -44",
      engraving: "M -34 -90 C -8 -86 8 -70 6 -45 M 34 -90 C 16 -88 4 -82 -3 -74 M -10 -100 C -4 -108 12 -106 8 -100 M 6 68 L 30 52",
    )
    :dagger => figure(
      rods: "M -30 -42 C -20 -56 20 -56 30 -42",
      pale: "M -11 -48 L 11 -48 9 60 0 104 -9 60 -11 -48",
      brass: "O 0 -98 9",
      colored: "M -6 -90 L 6 -90 8 -57 -8 -57 -6 -90",
      engraving: "M 0 -42 L 0 78",
    )
    :trident => figure(
      rods: "M 0 -86 L 0 96 M -28 -80 C -32 -38 32 -38 28 -80",
      pale: "M 0 -112 L 10 -85 -10 -85 0 -112 M -30 -102 L -19 -77 -38 -77 -30 -102 M 30 -102 L 38 -77 19 -77 30 -102",
      colored: "O 0 -46 8 O 0 94 7",
    )
    :candle => figure(
      rods: "O 38 68 10",
      pale: "M -10 -56 C -4 -50 4 -52 10 -58 L 10 58 -10 58 -10 -56",
      brass: "M -15 52 L 15 52 10 74 32 74 C 28 92 -28 92 -32 74 L -10 74 -15 52 M 2 -108 C 4 -92 16 -84 12 -72 C 8 -58 -10 -60 -12 -72 C -14 -86 -4 -94 2 -108",
      colored: "O 0 -72 3",
      engraving: "M 0 -70 L 0 -54 M -4 -52 L -4 -34 C -4 -28 3 -28 3 -34 L 3 -44",
    )
  }
}

// Discs that together cover the object's ink.
fn covering(figure: Figure) -> List<Disc> {
  shapes = figure.pale + figure.brass + figure.colored
  var discs =
    figure.rods.flat_map(rod => resampled(rod, 9.0).map(center => Disc { center, radius: 9 }))
  for shape in shapes {
    discs.append(resampled(shape, 8.0).map(center => Disc { center, radius: 5 }))
  }

  for column in -4..=4 {
    for row in -9..=9 {
      center = point(F64(column), F64(row)) * 12.0
      if shapes.any(shape => depth_in(shape, center) > 7.0) {
        discs.push(Disc { center, radius: 10 })
      }
    }
  }

  discs
}

// Discs for the ink that stands out from those, at the ends of the rods and at sharp corners.
fn tips_of(figure: Figure) -> List<Disc> {
  corners = (figure.pale + figure.brass + figure.colored).flat_map(shape => copy shape)
  figure.rods.map(rod => Disc { center: rod[rod.size - 1], radius: 9 })
    + corners.map(center => Disc { center, radius: 3 })
}

const coverings: List<List<Disc>> = Kind.all.map(kind => covering(kind.figure()))
const tips: List<List<Disc>> = Kind.all.map(kind => tips_of(kind.figure()))

// An object on the sheet. `turn` is in radians, and is clockwise whichever way it faces.
pub data Prop { kind: Kind, grip: Point, turn: F64, is_flipped: Bool = false }

pub fn Prop.on_sheet(self, spot: Point) -> Point { @grip + spot.faced(@is_flipped).turned(@turn) }

pub fn Prop.mirrored(self) -> Prop {
  Prop { kind: @kind, grip: @grip.mirrored(), turn: -@turn, is_flipped: not @is_flipped }
}

pub fn Prop.solid(self) -> List<Disc> {
  coverings[Int(@kind)].map(disc => Disc { center: @on_sheet(disc.center), radius: disc.radius })
}

// Discs that follow the object's ink closely, and leave none of it out.
pub fn Prop.ink(self) -> List<Disc> {
  @solid()
    + tips[Int(@kind)].map(disc => Disc { center: @on_sheet(disc.center), radius: disc.radius })
}

test "every object has something to grip at its center" (kind: Kind) {
  prop = Prop { kind, grip: point(300, 200), turn: 1.0 }
  expect prop.solid().all(disc => disc.center.distance(prop.grip) + disc.radius <= object_radius)
  expect prop.solid().any(disc => disc.center.distance(prop.grip) < 12.0)
}

test "an object's discs cover all of its lines" (kind: Kind) {
  figure = kind.figure()
  discs = covering(figure)
  for line in figure.rods + figure.pale + figure.brass + figure.colored {
    expect line.all(spot => discs.any(disc => disc.center.distance(spot) <= disc.radius + 3.0))
  }
}
