@import "stet/look";

@palette { color: #b4432b; gray: warm; buttons: ink }

:root {
  --font-heading: "Iowan Old Style", Charter, "Bitstream Charter", Georgia, serif;
  --radius: 6px;
  --inner-band: light-dark(#e3dccd, #3b3631);
  --outer-band: light-dark(#f2eee5, #282421);
  --dry-spell: #d9a63c;
  --warm: light-dark(#b8321f, #f58a6c);
  --cold: light-dark(#1f62a6, #74b3ec);
  --wet: light-dark(#14786f, #4fc4b6);
  --dry: light-dark(#96650f, #dfb057);
}

.warm { --leaning: var(--warm); }
.cold { --leaning: var(--cold); }
.wet { --leaning: var(--wet); }
.dry { --leaning: var(--dry); }

.page { max-width: 82rem; margin: 0 auto; padding: 0 clamp(0.9rem, 3vw, 2rem) 3rem; }
main { display: grid; grid-template-columns: minmax(0, 1fr); gap: 1rem; }
.timeline { display: grid; grid-template-columns: minmax(0, 1fr); gap: 0.5rem; }

.panel {
  display: grid;
  gap: 1.25rem 2.5rem;
  align-items: start;
  margin-top: 1rem;
  padding-top: 1rem;
  border-top: 1px solid var(--foreground);
}

.halves { grid-template-columns: repeat(auto-fit, minmax(min(35rem, 100%), 1fr)); }
.panel h2 { margin: 0 0 0.2rem; font: 700 1.4rem var(--font-heading); }
.panel h3 { margin: 0.4rem 0; font: 700 0.9rem var(--font-sans); }
.panel p { margin: 0; }
tr:has(.current) { --row-background: var(--outer-band); font-weight: 700; }
label.inline { display: flex; gap: 0.5rem; align-items: center; font-weight: 400; }
label.inline select { width: auto; }
dialog.paste { width: min(42rem, 100vw - 1.5rem); max-width: none; }

.hatched {
  background-image: repeating-linear-gradient(135deg, var(--input) 0 1.5px, transparent 0 4px);
}

/* These run from much colder than normal to much warmer. */
.shade-0 { --shade: light-dark(#0d3d7a, #2f7bf0); }
.shade-1 { --shade: light-dark(#2166ac, #3f86d8); }
.shade-2 { --shade: light-dark(#4393c3, #558fbf); }
.shade-3 { --shade: light-dark(#86b4d1, #62849e); }
.shade-4 { --shade: light-dark(#b9b3ab, #7c766f); }
.shade-5 { --shade: light-dark(#eba081, #b58066); }
.shade-6 { --shade: light-dark(#da6547, #dd7c54); }
.shade-7 { --shade: light-dark(#b7282a, #f5633f); }
.shade-8 { --shade: light-dark(#750b22, #ff3d3d); }
svg [class*="shade-"] { fill: var(--shade); }

/* A label has a halo, so that it can be read over the bars. */
svg .tick {
  fill: var(--muted-foreground);
  stroke: var(--background);
  stroke-width: 3px;
  stroke-linejoin: round;
  paint-order: stroke;
  font-size: 11px;
  pointer-events: none;
}
