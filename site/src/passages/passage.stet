// The layout that every passage shares: prose, a picture, and a panel of readings and controls.
import ../chart/marks { Tone }

pub view Passage(id: HtmlName, title: Str, children: view(), picture: view(), panel: view()) {
  <section id={id} aria-label={title}>
    <div class="words">
      <h2>{title}</h2>
      children()
    </div>
    <div class="picture">picture()</div>
    <div class="panel">panel()</div>
  </section>
}

pub view Readings(children: view()) {
  <dl>children()</dl>
}

pub view Reading(label: Str, value: Str, tone: Tone, unit: Text? = none) {
  <div class="reading {tone.name}">
    <dt>{label}</dt>
    <dd>
      {value}
      if unit is some(words) { " " <small>{words}</small> }
    </dd>
  </div>
}

// A sentence on what the picture shows now.
pub view Verdict(children: view()) {
  <p class="verdict" role="status">children()</p>
}
