// The front of each kind of building, as layers of SVG path. (0, 0) is the middle of its doorstep.
import ./shapes { arch, beam, box, disc, dome, gable, onion, post, ribs, row, seams, taper }
import ./town { Kind }

pub data Drawing {
  width: F64,
  height: F64,
  peak_x: F64 = 0,
  walls: Text,
  roof: Text,
  seams: Text,
  stone: Text,
  windows: Text,
  door: Text,
  ironwork: Text = "",
}

const drawings = Kind.all.map(draw)

pub fn of_kind(kind: Kind) -> read Drawing { drawings[Int(kind)] }

// The stumps of a gone building's walls, a stone at a time.
pub fn footings(width: F64) -> Text {
  stone = width / 10.0
  var path = ""
  for column, courses in [4, 3, 1, 1, 0, 1, 2, 2, 3] {
    for course in 0..courses {
      path.add(box(F64(column - 4) * stone, F64(course) * 8.0, stone, 8.0))
    }
  }

  path
}

fn draw(kind: Kind) -> Drawing {
  match kind {
    :cottage => cottage()
    :house => house()
    :inn => inn()
    :windmill => windmill()
    :warehouse => warehouse()
    :chapel => chapel()
    :school => school()
    :bank => bank()
    :hall => hall()
    :theater => theater()
    :station => station()
    :observatory => observatory()
  }
}

fn cottage() -> Drawing {
  Drawing {
    width: 88,
    height: 84,
    walls: box(0, 0, 74, 42) + box(18, 60, 10, 22),
    roof: taper(0, 40, 86, 30, 52),
    seams: seams(0, 40, 86, 30, 52),
    stone: box(18, 80, 14, 4) + row([-23, 23], x => box(x, 13, 18, 3)),
    windows: row([-23, 23], x => box(x, 16, 13, 15)),
    door: arch(0, 0, 15, 30),
  }
}

fn house() -> Drawing {
  Drawing {
    width: 84,
    height: 162,
    walls: box(0, 0, 72, 116) + row([-20, 20], x => box(x, 140, 9, 22)),
    roof: taper(0, 118, 78, 32, 56),
    seams: seams(0, 118, 78, 32, 56),
    stone: box(0, 113, 80, 6) + box(0, 40, 74, 3) + arch(-21, 0, 22, 36) + arch(0, 119, 18, 24),
    windows: row([-21, 0, 21], x => box(x, 52, 11, 21) + box(x, 85, 11, 18))
      + row([3, 21], x => box(x, 13, 11, 20))
      + arch(0, 123, 10, 16),
    door: arch(-21, 0, 14, 31),
  }
}

fn inn() -> Drawing {
  Drawing {
    width: 112,
    height: 134,
    walls: box(0, 0, 92, 42) + box(0, 42, 102, 42) + box(-24, 110, 11, 24),
    roof: taper(0, 83, 112, 38, 72),
    seams: seams(0, 83, 112, 38, 72),
    stone: row([-22, 22], x => box(x, 88, 18, 14) + gable(x, 102, 24, 11)),
    windows: row([-30, 0, 30], x => box(x, 57, 15, 17))
      + row([-29, 29], x => box(x, 14, 22, 18))
      + row([-22, 22], x => box(x, 91, 9, 10)),
    door: arch(0, 0, 22, 35),
    ironwork: row([-45, -15, 15, 45], x => post(x, 42, 41)) + beam(0, 42, 102) + beam(0, 52, 102),
  }
}

fn windmill() -> Drawing {
  Drawing {
    width: 108,
    height: 184,
    walls: taper(0, 0, 72, 120, 42),
    roof: onion(0, 120, 46, 44),
    seams: onion(0, 120, 20, 44),
    stone: box(0, 116, 50, 5)
      + "M9-141l36-36 10 10-36 36zM9-123l36 36-10 10-36-36zM-9-123l-36 36-10-10 36-36zM-9-141l-36-36 10-10 36 36z",
    windows: arch(0, 56, 11, 17) + arch(0, 85, 9, 13),
    door: arch(0, 0, 18, 30),
    ironwork: "M-46-178l92 92M46-178l-92 92"
      + beam(0, 38, 84)
      + beam(0, 47, 84)
      + row([-42, -28, -14, 0, 14, 28, 42], x => post(x, 38, 9)),
  }
}

fn warehouse() -> Drawing {
  Drawing {
    width: 108,
    height: 190,
    peak_x: 36,
    walls: box(0, 0, 100, 108) + taper(36, 108, 16, 78, 11),
    roof: taper(0, 108, 108, 30, 44),
    seams: seams(0, 108, 108, 30, 44),
    stone: box(36, 184, 16, 6) + row([38, 72, 105], base => box(0, base, 102, 3)),
    windows: row([-36, -21, 21, 36], x => arch(x, 48, 9, 17) + arch(x, 81, 9, 17))
      + row([-33, 33], x => arch(x, 13, 14, 19)),
    door: arch(0, 0, 30, 34) + box(0, 44, 16, 24) + box(0, 77, 16, 24),
  }
}

fn chapel() -> Drawing {
  Drawing {
    width: 112,
    height: 238,
    peak_x: -35,
    walls: box(17, 0, 70, 64) + box(-35, 0, 36, 136),
    roof: gable(-35, 138, 38, 86) + "M-17-62v-40h60l13 40z",
    seams: seams(-35, 138, 38, 86, 0) + row([-5, 7, 19, 31, 43], x => post(x, 62, 40)),
    stone: box(-35, 134, 42, 5)
      + box(-35, 94, 39, 3)
      + arch(-35, 0, 25, 39)
      + box(-35, 221, 2, 17)
      + box(-35, 231, 10, 2),
    windows: row([-3, 17, 37], x => arch(x, 18, 11, 34)) + disc(-35, 60, 18),
    door: arch(-35, 0, 17, 34) + row([-42, -28], x => arch(x, 104, 8, 23)),
  }
}

fn school() -> Drawing {
  Drawing {
    width: 116,
    height: 142,
    walls: box(0, 0, 106, 62),
    roof: taper(0, 62, 116, 32, 76) + gable(0, 116, 28, 26),
    seams: seams(0, 62, 116, 32, 76),
    stone: box(0, 94, 20, 22) + box(0, 0, 28, 42) + gable(0, 42, 36, 16) + box(0, 59, 110, 4),
    windows: row([-42, -26, 26, 42], x => box(x, 18, 11, 32)),
    door: arch(0, 0, 17, 35) + arch(0, 98, 10, 15),
  }
}

fn bank() -> Drawing {
  Drawing {
    width: 112,
    height: 172,
    walls: box(0, 0, 102, 88) + box(0, 88, 60, 30),
    roof: dome(0, 120, 62, 38) + gable(0, 157, 8, 15),
    seams: ribs(0, 120, 62, 38),
    stone: box(0, 116, 68, 5)
      + box(0, 76, 108, 9)
      + gable(0, 85, 112, 22)
      + box(0, 0, 110, 7)
      + row([-44, -17, 17, 44], x => box(x, 7, 8, 65) + box(x, 72, 12, 4)),
    windows: row([-30.5, 30.5], x => arch(x, 24, 11, 36)) + disc(0, 89, 10) + dome(0, 52, 18, 10),
    door: box(0, 7, 18, 41),
  }
}

fn hall() -> Drawing {
  Drawing {
    width: 132,
    height: 232,
    walls: box(0, 0, 124, 92) + box(0, 92, 36, 76),
    roof: "M-65-94l12-30h35v30zM65-94l-12-30h-35v30z"
      + dome(0, 170, 38, 28)
      + gable(0, 196, 10, 24),
    seams: ribs(0, 170, 38, 28) + row([-51, -40, -29, 29, 40, 51], x => post(x, 94, 30)),
    stone: box(0, 89, 130, 6)
      + box(0, 44, 126, 4)
      + box(0, 166, 44, 5)
      + disc(0, 134, 26)
      + arch(0, 0, 30, 41),
    windows: row([-48, -27, 27, 48], x => arch(x, 55, 12, 27) + box(x, 14, 12, 21))
      + arch(0, 55, 16, 28)
      + arch(0, 103, 10, 21),
    door: arch(0, 0, 21, 36),
    ironwork: "M0-156v9l6 4M0-218v-14l13 3-13 4",
  }
}

fn theater() -> Drawing {
  Drawing {
    width: 122,
    height: 164,
    walls: box(0, 0, 100, 96) + row([-42, 42], x => box(x, 0, 26, 116)),
    roof: taper(0, 98, 58, 24, 34) + row([-42, 42], x => onion(x, 118, 28, 46)),
    seams: seams(0, 98, 58, 24, 34) + row([-42, 42], x => onion(x, 118, 11, 46)),
    stone: row([-42, 42], x => box(x, 114, 31, 5))
      + box(0, 94, 58, 5)
      + taper(0, 35, 76, 9, 62)
      + dome(0, 54, 50, 32),
    windows: dome(0, 57, 41, 25)
      + row([-42, 42], x => arch(x, 82, 10, 22) + arch(x, 50, 10, 22) + box(x, 12, 11, 17)),
    door: row([-17, 0, 17], x => arch(x, 0, 13, 30)),
  }
}

fn station() -> Drawing {
  Drawing {
    width: 132,
    height: 116,
    walls: box(0, 0, 124, 52),
    roof: taper(0, 52, 132, 18, 112) + dome(0, 52, 96, 54),
    seams: ribs(0, 52, 96, 54),
    stone: box(0, 48, 128, 5) + dome(0, 53, 62, 35),
    windows: dome(0, 55, 53, 29) + row([-49, 49], x => arch(x, 14, 13, 25)),
    door: row([-24, 0, 24], x => arch(x, 0, 18, 38)),
    ironwork: "M0-55l-19-20M0-55v-29M0-55l19-20" + post(0, 106, 10),
  }
}

fn observatory() -> Drawing {
  Drawing {
    width: 96,
    height: 146,
    walls: box(0, 0, 88, 44) + box(0, 44, 68, 50),
    roof: dome(0, 96, 72, 42),
    seams: ribs(0, 96, 72, 42),
    stone: box(0, 42, 94, 5) + box(0, 92, 78, 5) + "M10-119l29-27 7 8-31 25z",
    windows: row([-20, 0, 20], x => disc(x, 64, 12)) + row([-28, 28], x => arch(x, 13, 11, 21)),
    door: arch(0, 0, 18, 33),
  }
}
