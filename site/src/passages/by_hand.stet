// The first passage, in which the reader fits a line by hand.
import ../chart/marks { Tone }
import ./attempt
import ./hand_chart { HandChart }
import ./passage { Passage, Reading, Readings, Verdict }

pub view ByHand() {
  <Passage id="by-hand" title="Draw it yourself">
    <p>
      "Each dot is a month: what you spent on ads, and what you sold. No straight line hits them "
      "all, so every line has misses. Draw a square on each miss, and add up the areas."
    </p>
    <p>
      "Swing " <b class="yours">"your line"</b> " by its ends, or lift it by its middle. How small "
      "can you make the squares?"
    </p>
    view picture() { <HandChart/> }
    view panel() {
      <Totals/>
      <div class="row" tabindex="-1">
        if attempt.is_revealed {
          <button on.click={attempt.start_over()}>"Hide it and start over"</button>
        } else {
          <button class="primary" on.click={attempt.reveal_best()}>"Reveal the best line"</button>
        }
      </div>
      if attempt.is_revealed {
        <Verdict>
          "{comparison()} The " <b class="best">"least-squares line"</b> " is the one that your "
          "spreadsheet draws. Keep trying if you like: no line beats it."
        </Verdict>
      }
    }
  </Passage>
}

table praise(percent_over: Int) -> Str {
  0       => "What an eye!"
  1..=9   => "Close."
  10..=39 => "Not bad."
  else    => "There’s room to shrink."
}

fn comparison() -> Text {
  extra = attempt.area.minus(attempt.best_area)
  percent = extra.to_float() / attempt.best_area.to_float() * 100.0
  amount = if percent < 0.1 { "less than 0.1%" } else { "{percent.to_fixed(1)}%" }
  "{praise(percent.to_int_clamped(0, 100))} Your squares are larger than they need be, by {amount}."
}

view Totals() {
  (label, mark, tone) = if attempt.is_revealed {
    ("The smallest possible", attempt.best_area, Tone.best)
  } else {
    ("Your smallest so far", attempt.smallest_area, Tone.ghost)
  }

  <Readings>
    <Reading label="Area of your squares" value={attempt.area.to_fixed(2)} tone={:yours}/>
    <Reading label={label} value={mark.to_fixed(2)} tone={tone}/>
  </Readings>
  <figure>
    // The picture zooms out when the reader's square would outgrow it.
    full_area = max(attempt.area.to_float(), 180.0)
    <svg viewBox="0 0 100 100" aria-hidden="true">
      <Pool share={attempt.area.to_float() / full_area} tone={:yours}/>
      <Pool share={mark.to_float() / full_area} tone={tone}/>
    </svg>
    <figcaption>"All eleven squares, poured into one."</figcaption>
  </figure>
}

view Pool(share: F64, tone: Tone) {
  side = share.sqrt() * 100.0

  <rect class="pool {tone.name}" y={100.0 - side} width={side} height={side}/>
}
