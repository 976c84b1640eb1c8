// What to remember, with a link back to the passage that showed it.
pub view Takeaways() {
  <footer>
    <h2>"Before you add the next one"</h2>
    <ul>
      <li class="yours">
        <a href="#by-hand">"“Best” means the smallest squares."</a>
        <p>"It doesn’t mean that the trend is straight, or that one thing causes the other."</p>
      </li>
      <li class="swapped">
        <a href="#swap">"Which way round matters."</a>
        <p>"Put what you know across, and what you want to predict up the side."</p>
      </li>
      <li class="median">
        <a href="#medians">"Get a second opinion."</a>
        <p>"If the median line disagrees, a few points may be doing most of the talking."</p>
      </li>
      <li class="best">
        <a href="#leave-out">"Cover the far point with your thumb."</a>
        <p>
          "If the story changes, find out why. That point may be a typo, or your most useful month."
        </p>
      </li>
    </ul>
    <p class="muted">"The ads and the sales are made up. Anscombe’s numbers are his own."</p>
  </footer>
}
