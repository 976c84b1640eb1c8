// The first passage, in which the reader fits a line by hand.
import ../chart/chart { Chart }
import ../chart/marks { Dots, Squares, Trend }
import ../rules/line { Line, Point }
import ../story { close_frame, months }
import ./passage { Passage, Reading, Readings }

const first_line = Line.through(Point { x: 20, y: 90 }, Point { x: 180, y: 80 })

pub view ByHand() {
  <Passage id="by-hand" title="Draw it yourself">
    <p>
      "Each dot is a month: what you spent on ads, and what you sold. No straight line hits them "
      "all, so every line has misses. Draw a square on each miss, and add up their areas."
    </p>
    view picture() {
      <Chart frame={close_frame} label="Eleven months, your line, and a square on each miss">
        stroke = close_frame.stroke(first_line)
        <Squares frame={close_frame} points={months} stroke={stroke} tone={:yours}/>
        <Trend stroke={stroke} tone={:yours}/>
        <Dots frame={close_frame} points={months}/>
      </Chart>
    }
    view panel() {
      <Readings>
        <Reading
          label="Your squares"
          value={close_frame.area(first_line, months).to_fixed(2)}
          tone={:yours}
        />
      </Readings>
    }
  </Passage>
}
