@import "stet/look";

@palette { color: #b4432b; gray: warm; buttons: ink }

:root {
  --font-heading: "Iowan Old Style", Charter, "Bitstream Charter", Georgia, serif;
  --radius: 6px;
  --warm: light-dark(#b8321f, #f58a6c);
  --cold: light-dark(#1f62a6, #74b3ec);
  --wet: light-dark(#14786f, #4fc4b6);
  --dry: light-dark(#96650f, #dfb057);
}

.warm { --leaning: var(--warm); }
.cold { --leaning: var(--cold); }
.wet { --leaning: var(--wet); }
.dry { --leaning: var(--dry); }

.page { max-width: 82rem; margin: 0 auto; padding: 0 clamp(0.9rem, 3vw, 2rem) 3rem; }
main { display: grid; grid-template-columns: minmax(0, 1fr); gap: 1rem; }
