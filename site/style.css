@import "stet/look";

@palette { color: #1f5f54; gray: warm; buttons: ink }

:root {
  --font-heading: "Iowan Old Style", Charter, "Bitstream Charter", Georgia, serif;
  --paper: light-dark(#fffefb, #211f1b);
  --wash: light-dark(#f6f2e9, #2a2722);

  /* Red is always a deliberate ingredient, and blue is always shared oil. */
  --recipe: light-dark(#b3261e, #ff9c8f);
  --oil: light-dark(#1c5bb8, #8fbcff);
  --clear: light-dark(#33714a, #86c79c);
  --unread: light-dark(#855a00, #e9c067);
}

main.flow { max-width: 90rem; }

@media (width > 60rem) {
  .shell > header { padding-inline: max(2.5rem, (100% - 85rem) / 2); }
}

h1 { font-size: 1.9rem; }
.alert, .empty { max-width: none; }

/* An element with an allergen's --hue gets that allergen's highlighter. */
[style*="--hue"] {
  --highlight: light-dark(oklch(0.89 0.11 var(--hue)), oklch(0.43 0.09 var(--hue)));
  --pen: light-dark(oklch(0.42 0.12 var(--hue)), oklch(0.86 0.11 var(--hue)));
}

.sign, mark { print-color-adjust: exact; }

.matrix {
  margin-inline: 0;
  padding-inline: 0;
  border: 1px solid var(--border);
  border-radius: var(--radius);
  background: var(--paper);
  --row-background: var(--paper);

  th, td { padding-inline: 0.2rem; text-align: center; }
  th { padding-inline: 0.1rem; font-size: 0.76rem; }
  td { padding-block: 0.3rem; }
  :is(th, td):first-child { padding-inline: 0.9rem 0.5rem; text-align: start; }
  strong { display: block; min-width: 8.5rem; font-size: 0.9rem; white-space: normal; }
}

/* A long table scrolls inside its own box, which keeps the allergens' names in view. */
@media screen {
  .matrix { max-height: max(24rem, 100dvh - 9rem); }
}

.pens { display: flex; flex-wrap: wrap; gap: 0.35rem; }

.pen {
  flex: 1 0 auto;
  padding-inline: 0.4rem;
  border-color: transparent;
  background: var(--highlight);
  color: var(--foreground);

  &:hover:enabled { border-color: var(--pen); }
}

@page { size: landscape; }

@media print {
  .tools, .paging, .pens, .link { display: none; }
  .matrix { zoom: 0.78; }
  .unread-notice { overflow-wrap: anywhere; }
}
