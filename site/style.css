@import "stet/look";

/* The colors are a hawker's signboard: red, with yellow lettering. */
@palette { color: #c22a1e; gray: warm }

:root {
  --radius: 0.75rem;
  --font-heading: "Iowan Old Style", Georgia, "DejaVu Serif", serif;
  --sign-red: #b71f16;
  --sign-yellow: #ffdf6b;
  --counter: light-dark(#fff3d9, #352a1f);
}

/* A name can be one long word, and almost any text can hold one. This keeps it from widening the page. */
body { overflow-wrap: anywhere }

/* A browser won't break what it takes for one letter, such as a run of joined emoji. */
main { overflow-x: clip }

/* Text that someone typed keeps its line breaks. */
.typed { white-space: pre-line }

.sign-in { width: 100%; max-width: 24rem; margin-inline: auto }
.sign-in + a { display: block; width: fit-content; margin-inline: auto }
.sign-in > img { margin-inline: auto }
.signed-out { visibility: hidden }
.sign-in-again { width: 26rem; border: 0; background: none; box-shadow: none }
.sign-in-again[open] { display: grid; gap: 1rem }
.sign-in-again > .row { order: -1 }
.sign-in-again::backdrop { background: var(--background) }
