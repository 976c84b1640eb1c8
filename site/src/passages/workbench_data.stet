// The figures on the workbench: as they were loaded, and as they stand once dots have been moved.
import ../chart/cloud { cloud }
import ../dataset { Dataset }
import ../rules/forecast { Ahead }
import ../rules/line { Point }
import ./audit { Audit }

pub helper workbench_data(first: Dataset, ahead: Ahead?) {
  // The figures as they were pasted, or as Anscombe gave them. Moving a dot never changes these.
  var original = first

  // Where the dots are now.
  live dots = cloud(first.points)

  // A dot can't move in time, so these go by the original, and aren't redone during a drag.
  pub live forecast_time = @original.forecast_time(ahead)

  live frame = if @forecast_time is some(time) {
    @original.reaching(time).frame
  } else {
    @original.frame
  }

  // All that's shown comes from this. Its dataset has the dots where they are now.
  pub live audit = Audit(Dataset { ..@original, frame: @frame, points: @dots.points })
  pub live differs_from_paste = @original.is_pasted and @dots.points != @original.points

  pub fn load(next: Dataset) {
    // Dots that glided would pass through figures that weren't pasted.
    can_glide = not next.is_pasted
      and next.frame == @original.frame
      and next.points.size == @original.points.size
    @original = next
    if can_glide { @dots.glide(next.points) } else { @dots.jump(next.points) }
  }

  pub fn move(at: Size, to: Point) { @dots.move(at, to) }
  pub fn put_back() { @dots.jump(@original.points) }
}
