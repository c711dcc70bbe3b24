@import "stet/look";

@palette { color: #9b2740; gray: warm }

:root {
  --font-size: 14px;
  --font-heading: "Iowan Old Style", "Palatino Linotype", Palatino, Georgia, "Liberation Serif", serif;
  --spacing: 3.6px;

  --curtain: #4a1220;
  --gilt: #f0c674;
  --paper: light-dark(#faf6ef, #1b1716);
  --easy: light-dark(#3f8f6b, #4aa57c);
  --tight: #f2b431;
  --clash: light-dark(#c8372d, #f07167);
}

@media screen { body { background: var(--paper) } }
h1, h2, h3, p { margin: 0 }
h1, h2, h3 { font-family: var(--font-heading); font-weight: 700; letter-spacing: 0 }
h2 { font-size: 1.3rem }
h3 { font-size: 1.1rem }

/* Each of an actor's roles has its own costume color, the same wherever it's drawn. */
.costume-0 { --costume: light-dark(#52658c, #5b709c) }
.costume-1 { --costume: #1f7f78 }
.costume-2 { --costume: #94508f }
.costume-3 { --costume: #a3622a }
.costume-4 { --costume: #607a2c }
.costume-5 { --costume: #2b74b3 }
.costume-none { --costume: #c8372d }

.swatch {
  display: inline-block;
  flex: none;
  width: 0.6rem;
  height: 0.6rem;
  border-radius: 3px;
  background: var(--costume);
  print-color-adjust: exact;
}

.play-menu { --popover-width: 15rem; color: var(--foreground) }

/* A heading and its explanation, with buttons beside them. */
.section-head { display: flex; flex-wrap: wrap; align-items: end; gap: 0.4rem 1rem }
.section-head hgroup { flex: 1 1 16rem }
.section-head p { margin: 0; color: var(--muted-foreground); font-size: 0.82rem }
