// The reader's attempt to fit the months by hand.
import ../rules/ends { Ends }
import ../rules/fraction { Fraction }
import ../story { close_frame, months }

const start = Ends { left: 90, right: 80 }

pub var held = start
pub var smallest_area = area_of(start)

pub live area = area_of(@held)
pub live is_untouched = @held == start

fn area_of(drawn: Ends) -> Fraction { close_frame.area(drawn.line(), months) }

pub fn move_to(next: Ends) {
  @held = next
  if @area.is_below(@smallest_area) { @smallest_area = @area }
}
