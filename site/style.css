@import "stet/look";

@palette { color: #6a3a96; gray: warm }

/* Each view's own rules are in the style sheet beside it. */
:root {
  --paper: #f6edd9;
  --white: #fffaee;
  --desk: #ecdcb4;
  --ink: #29223b;
  --faded: #655c6c;
  --pencil: #a79c92;
  --blue: #3f9fe8;
  --pink: #ff66ad;
  --purple: #6a3a96;
  --gold: #f7c531;
  --pale-gold: #fbe59b;
  --orange: #f0703a;
  --green: #2c9c7a;
  --deep-green: #14704f;
  --red: #c2371d;

  --radius: 2px;
  --font-size: 16px;
  --font-sans: "Iowan Old Style", "Palatino Linotype", Palatino, Georgia, "Liberation Serif", serif;
  --font-heading: var(--font-sans);
}

body { background: var(--paper); color: var(--ink); line-height: 1.3 }

.ink-blue { --plate: var(--blue) }
.ink-pink { --plate: var(--pink) }
.ink-blank { --plate: var(--white) }

/* A portrait, a plate or a lever that's pressed has none of a button's own looks. */
:where(.frame, .holder, .dismiss, .shift, .suitor, .lever, .stop, .tool) {
  all: unset;
  box-sizing: border-box;
  -webkit-user-select: none;
  user-select: none;
}

button:enabled { cursor: pointer }
button:focus-visible { outline: 3px solid var(--green); outline-offset: 2px }

dialog { border: 5px double var(--ink); background: var(--white) }
html { scroll-behavior: smooth }

@media (prefers-reduced-motion: reduce) {
  html { scroll-behavior: auto }
  * { animation: none !important; transition: none !important }
}
