// The first passage, in which the reader fits a line by hand.
import ./attempt
import ./hand_chart { HandChart }
import ./passage { Passage, Reading, Readings }

pub view ByHand() {
  <Passage id="by-hand" title="Draw it yourself">
    <p>
      "Each dot is a month: what you spent on ads, and what you sold. No straight line hits them "
      "all, so every line has misses. Draw a square on each miss, and add up the areas."
    </p>
    <p>
      "Swing " <b class="yours">"your line"</b> " by its ends, or lift it by its middle. How small "
      "can you make the squares?"
    </p>
    view picture() { <HandChart/> }
    view panel() {
      <Readings>
        <Reading label="Area of your squares" value={attempt.area.to_fixed(2)} tone={:yours}/>
        <Reading
          label="Your smallest so far"
          value={attempt.smallest_area.to_fixed(2)}
          tone={:ghost}
        />
      </Readings>
    }
  </Passage>
}
