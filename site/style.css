@import "stet/look";

@palette { color: #1f5fbf; gray: warm; buttons: ink }

:root {
  --background: light-dark(#faf7f0, #17181b);
  --paper: light-dark(#fffefb, #1f2125);
  --rule: light-dark(#e6e0d2, #32353b);
  --font-heading: "Iowan Old Style", Charter, "Palatino Linotype", Georgia, "Liberation Serif", serif;
}

/* Each kind of line keeps one color, in the charts, the readings and the prose. */
.yours { --tone: light-dark(#bf4712, #ff9a5c) }
.best { --tone: light-dark(#1f5fbf, #7db2ff) }
.swapped { --tone: light-dark(#9c2f8f, #e892dd) }
.median { --tone: light-dark(#0f7a50, #5fd3a0) }
.ghost { --tone: light-dark(#6d685e, #a3a6ad) }

h1, h2, p { margin: 0 }
b { color: var(--tone); font-weight: 700 }

main {
  max-width: 76rem;
  margin-inline: auto;
  padding: 0 clamp(1rem, 4vw, 2.5rem);
}

.masthead { padding-block: 2rem 1.5rem }

.masthead h1 {
  font: 700 clamp(2.2rem, 6vw, 3.6rem) / 1.05 var(--font-heading);
  letter-spacing: -0.02em;
}

.masthead p {
  margin-top: 0.4rem;
  font: italic 1.25rem / 1.35 var(--font-heading);
  color: var(--muted-foreground);
}

.choices { --gap: 0.4rem }
.choices button { border-radius: 2rem }
.choices [aria-pressed="true"] { background: var(--foreground); color: var(--background) }
