// Some named points, with the chart that they're drawn in.
import ./chart/frame { Frame }
import ./rules/fraction { Fraction }
import ./rules/line { Line, Point }
import ./story { dollars }

pub data Dataset { frame: Frame, points: List<Point>, names: List<Text> }

pub fn Dataset.slope_text(self, slope: Fraction) -> Text { dollars(slope) }

pub fn Dataset.slope_of(self, fitted: Line?) -> Text {
  @slope_text(fitted?.slope() else return "None")
}
