@import "stet/look";

@palette { color: #c8450c; gray: warm }

:root {
  --radius: 4px;
  --font-heading: "Times New Roman", "Liberation Serif", Times, serif;
  --font-sans: "Helvetica Neue", Arial, "Liberation Sans", sans-serif;
  --background: light-dark(#f6f1e7, #1b1815);
  --card: light-dark(#fffdf9, #282420);

  /* Hatching means "not available", both on a blocked option and where the records run out. */
  --hatch-line: color-mix(in srgb, var(--foreground) 9%, transparent);
  --hatching: linear-gradient(
      135deg,
      var(--hatch-line) 10%,
      transparent 0 50%,
      var(--hatch-line) 0 60%,
      transparent 0
    )
    0 0 / 6px 6px;
}

.options { display: grid; gap: 0.3125rem }
