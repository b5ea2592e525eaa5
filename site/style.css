@import "stet/look";

@palette { color: #4478b4 }

:root {
  --font-heading: "Iowan Old Style", "Palatino Linotype", Palatino, Georgia, "Liberation Serif", serif;
  --font-sans: "Avenir Next", "Segoe UI", Roboto, "Liberation Sans", sans-serif;
  --panel: #1a2440;
  --gold: #ecc673;
  --fault: #ffa594;

  /* This is house_width over house_height, from rules/geometry.stet. */
  --dye-house-shape: 900 / 480;

  background: #10172b;
}

body {
  min-height: 100dvh;
  background: radial-gradient(120% 700px at 50% 0, #1c2a52, #10172b) no-repeat;
}

/* The page is only as wide as lets the mill and the bolt be seen together. The header, the
   toolbar, the timings and the table take about 325 pixels of the screen's height, and the dye
   house has the rest. Beside it are the desk and three gutters, at the sides and in between. */
main {
  --desk-width: 316px;
  --gutter: 16px;
  --above-and-below: 325px;
  --beside: calc(var(--desk-width) + 3 * var(--gutter));
  --fitting-width: calc((100dvh - var(--above-and-below)) * var(--dye-house-shape) + var(--beside));

  display: grid;
  grid-template-columns: minmax(0, 1fr);
  gap: 10px;
  max-width: clamp(1100px, var(--fitting-width), 1700px);
  margin: 0 auto;
  padding: 10px var(--gutter) 32px;
  background: none;
}

main > header {
  display: flex;
  flex-wrap: wrap;
  align-items: center;
  gap: 0 16px;
}

h1 {
  margin-inline-end: auto;
  color: #f3ead2;
  font-size: 1.45rem;
}

h1, h2, h3 { font-family: var(--font-heading) }
h1, h2, h3, p { margin-block: 0 }

.workshop {
  display: grid;
  grid-template-columns: minmax(0, 1fr) var(--desk-width);
  align-items: start;
  gap: var(--gutter);
  margin: 0;
  padding: 0;
}

.floor, .desk {
  display: grid;
  grid-template-columns: minmax(0, 1fr);
  gap: 8px;
}

.panel {
  display: grid;
  gap: 8px;
  padding: 12px 16px;
  border: 1px solid #ffffff12;
  border-radius: 8px;
  background: var(--panel);
}

:where(.panel) button { background: #2b3b66 }
:where(.panel) button:where(:hover) { background: #374b80 }

.order-name {
  display: grid;
  line-height: 1.25;
}

.order-name .seals { font-size: 8px }

#daybook {
  grid-column: 1 / -1;
  grid-template-columns: minmax(0, 1fr);
  --border: #ffffff1c;
}

#daybook :is(th, td, tr) { background: var(--panel) }

/* In one column, the controls go between the dye house and the bolt. views/keep_still.css has a
   rule for this layout too. */
@media (width < 960px) {
  main { padding-inline: 8px }
  h1 { font-size: 1.2rem }
  [role="tablist"] { order: 1; width: 100% }
  .workshop { grid-template-columns: minmax(0, 1fr); gap: 8px }
  .floor, .desk { display: contents }
  #work, #order { order: -1 }
  #table, #report, #tracing, #daybook { order: 1 }
}
