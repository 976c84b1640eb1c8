// The four sets of points from Frank Anscombe's "Graphs in Statistical Analysis" (1973).
import ./chart/axis { Axis }
import ./chart/frame { Frame }
import ./dataset { Dataset }
import ./rules/line { Point }
import ./rules/point_name { PointName }

const spread_out = [10, 8, 13, 9, 11, 14, 6, 4, 12, 7, 5]
const stacked = [8, 8, 8, 8, 8, 8, 8, 19, 8, 8, 8]

pub table Quartet | label: Str      | xs: [Int; 11] {
  scatter         | "A cloud"       | spread_out
  curve           | "A curve"       | spread_out
  stray           | "One stray"     | spread_out
  lever           | "One far point" | stacked
}

table hundredths(member: Quartet) -> [Int; 11] {
  :scatter => [804, 695, 758, 881, 833, 996, 724, 426, 1084, 482, 568]
  :curve   => [914, 814, 874, 877, 926, 810, 613, 310, 913, 726, 474]
  :stray   => [746, 677, 1274, 711, 781, 884, 608, 539, 815, 642, 573]
  :lever   => [658, 576, 771, 884, 847, 704, 525, 1250, 556, 791, 689]
}

const shared_frame = Frame {
  across: Axis { title: "x", high: 2000, step: 200, places: 2 },
  up: Axis { title: "y", high: 1600, step: 200, places: 2 },
}

pub fn Quartet.dataset(self) -> Dataset {
  Dataset {
    frame: shared_frame,
    points: List.filled_by(@xs.size, i => Point { x: @xs[i] * 100, y: hundredths(self)[i] }),
    names: List.filled_by(@xs.size, i => PointName { given: "Point {i + 1}" }),
  }
}
