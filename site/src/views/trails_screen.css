.pen[aria-pressed="false"] { background: var(--wash); box-shadow: inset 0 -4px var(--highlight); }
.pen[aria-pressed="true"] { border-color: var(--pen); }

figure {
  margin-inline: 0;
  border: 1px solid var(--border);
  border-radius: var(--radius);
  background: var(--paper);
}

.scroller {
  padding: 3rem 1.5rem;
  overflow-x: auto;
  background: radial-gradient(var(--border) 1px, transparent 1px) 0 0 / 20px 20px;
}

.map {
  position: relative;
  width: clamp(var(--width) * 0.96, 100%, var(--width) * 1.3);
  margin-inline: auto;
}

.map > svg { width: 100%; height: 100%; overflow: visible; }
.strand { fill: none; stroke-width: 3; vector-effect: non-scaling-stroke; }
.strand-contains, .strand-may_contain { stroke: var(--recipe); }
.strand-oil, .strand-may_oil { stroke: var(--oil); }
.strand-may_contain, .strand-may_oil { stroke-width: 2; stroke-dasharray: 5 4; }

.stop { position: absolute; }

.box {
  display: grid;
  grid-template-columns: minmax(0, 1fr);
  place-content: center;
  gap: 4px;
  height: 100%;
  padding-inline: 8px;
  border: 1px solid var(--input);
  border-radius: 8px;
  background: var(--paper);
  text-align: center;
}

.box:hover { box-shadow: 0 0 0 4px var(--highlight); }
.box-ingredient { border-color: transparent; background: var(--highlight); }
.box-seasoning { border-color: var(--border); background: var(--wash); }

.box-fryer {
  border-color: var(--oil);
  border-radius: 36px;
  background: color-mix(in srgb, var(--oil) 10%, var(--paper));
}

.name { display: flex; align-items: center; justify-content: center; gap: 5px; font-size: 13px; }

.name :is(a, button) {
  display: block;
  flex: 0 1 auto;
  overflow: hidden;
  color: inherit;
  font-weight: 600;
  text-decoration: none;
  text-overflow: ellipsis;
  white-space: nowrap;
}

/* The whole box takes the click. */
.name :is(a, button)::after { content: ""; position: absolute; inset: 0; }

/* It sits on the box's edge, which leaves the room inside to the signs. */
.paused {
  position: absolute;
  inset-block-start: -0.8rem;
  inset-inline-end: 0.5rem;
  border: 1px solid var(--input);
  background: var(--wash);
}

.phrases { font: 14px/1.25 var(--font-heading); }

.box .phrases {
  display: -webkit-box;
  overflow: hidden;
  -webkit-box-orient: vertical;
  -webkit-line-clamp: 2;
}

.signs { display: flex; flex-wrap: wrap; justify-content: center; gap: 3px; }

figcaption {
  display: flex;
  flex-wrap: wrap;
  gap: 0.3rem 1.75rem;
  margin: 0;
  padding: 0.7rem 1.5rem;
  border-block-start: 1px solid var(--border);
}

figcaption span { display: flex; align-items: center; gap: 0.5rem; }

ul { margin: 0; padding: 0 1.5rem; list-style: none; overflow-wrap: anywhere; }

li {
  display: grid;
  grid-template-columns: repeat(2, minmax(0, 1fr));
  align-items: baseline;
  gap: 1.5rem;
  margin: 0;
  padding-block: 0.45rem;
  break-inside: avoid;
}

li + li { border-block-start: 1px solid var(--border); }
li p { margin: 0; }
.listed { display: flex; flex-wrap: wrap; align-items: center; gap: 0.2rem 0.7rem; }
.listed strong { margin-inline-start: 0.4rem; }
.onward b { font-weight: 600; }

@media screen {
  ul { display: none; }
}

@media print {
  .scroller { padding-block: 1.5rem; overflow: visible; break-inside: avoid; }
  .map { width: min(100%, var(--width) * 1.3); }
  .too-large :is(.scroller, figcaption) { display: none; }
}
