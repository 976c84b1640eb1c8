// Points that the reader can move, and that can glide to a new arrangement.
import ../rules/line { Coordinate, Point }
import ./motion { animate }

pub helper cloud(start: List<Point>) {
  pub var points: List<Point> = start
  var destination: List<Point> = start

  // A glide that's under way ends at once, so that no other point is stranded partway.
  pub fn move(at: Size, to: Point) {
    if glide.running { jump(@destination) }
    @points[at] = to
  }

  pub fn jump(targets: List<Point>) {
    glide.stop()
    @points = targets
  }

  // There has to be one target for each point.
  pub action glide(targets: List<Point>) {
    restart if running

    @destination = targets
    from = copy @points
    await animate(800ms, progress => {
      @points = List.filled_by(targets.size, i => between(from[i], targets[i], progress))
    })
  }
}

fn between(from: Point, to: Point, progress: F64) -> Point {
  Point { x: part_way(from.x, to.x, progress), y: part_way(from.y, to.y, progress) }
}

fn part_way(from: Coordinate, to: Coordinate, progress: F64) -> Coordinate {
  (F64(from) + F64(to - from) * progress).round().to_int_clamped(min(from, to), max(from, to))
}
