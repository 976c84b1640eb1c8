// The reader's attempt to fit the months by hand.
import ../chart/motion { animate }
import ../rules/ends { Ends }
import ../story { area_of, revealed_area }

const start = Ends { left: 90, right: 80 }
const max_trail = 800

pub var held = start
pub var trail: List<Ends> = [start]
pub var smallest_area = area_of(start)
pub var is_revealed = false

// The best line starts out on top of the reader's, at 0, and has swung into place at 1.
pub var reveal_progress = 0.0

pub live area = area_of(@held)
pub live best_area = revealed_area()
pub live is_untouched = @held == start

pub fn move_to(next: Ends) {
  if next == @held { return }
  @held = next
  @trail.push(next)
  if @trail.size > max_trail { _ = @trail.remove(0) }
  if @area.is_below(@smallest_area) { @smallest_area = @area }
}

pub action reveal_best() {
  skip if running

  @is_revealed = true
  @reveal_progress = 0.0
  await animate(900ms, progress => @reveal_progress = progress)
}

pub fn start_over() {
  reveal_best.stop()
  @is_revealed = false
  @held = start
  @trail = [start]
  @smallest_area = @area
}
