import ./line { Coordinate, Point }

pub fn points_at(places: [(Coordinate, Coordinate)]) -> List<Point> {
  places.map(((x, y)) => Point { x, y })
}
