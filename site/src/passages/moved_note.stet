// Says that the chart no longer shows the figures that were pasted.
pub view MovedNote(on.put_back) {
  <div class="moved">
    <p role="status">"A dot has moved, so these aren’t your pasted figures."</p>
    <button on.click={on.put_back()}>"Put my figures back"</button>
  </div>
}
