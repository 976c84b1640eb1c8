// Says which pasted columns were rounded to fit, and how far.
import ../chart/axis { Axis }

pub view RoundingNote(rounded: [Axis]) {
  <p class="note muted" role="status">{rounded.map(sentence_for).join(" ")}</p>
}

fn sentence_for(axis: Axis) -> Text {
  kept = if axis.places == 0 {
    "whole numbers"
  } else {
    axis.places.with_noun("decimal", "decimals")
  }

  "The column “{axis.title}” was rounded to {kept}."
}
