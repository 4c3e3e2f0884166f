@import "stet/look";

@palette { color: #9c2f24; gray: warm }

:root {
  --ink: #33271e;
  --faded-ink: #6b5a47;
  --red-ink: #9c2f24;
  --green-ink: #2f6238;
  --blue-ink: #2b4a8b;
  --paper: #f8f0da;
  --rule: #cdbd99;
  --cloth: #22332e;
  --radius: 4px;
  --font-sans: "Iowan Old Style", "Palatino Linotype", Palatino, "Book Antiqua", Georgia, "Liberation Serif", serif;
  --font-heading: var(--font-sans);
}

body { background: var(--cloth); color: var(--ink) }
