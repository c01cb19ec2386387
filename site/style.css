@import "stet/look";

@palette { color: #28407a; gray: warm; buttons: ink }

:root {
  --radius: 8px;
  --font-size: 14px;
  --font-sans: "Inter", "Segoe UI", "Helvetica Neue", Arial, "Liberation Sans", sans-serif;
  --font-heading: "Iowan Old Style", Charter, Georgia, "Liberation Serif", serif;
  --paper: light-dark(#f6f3ec, #171614);
  --sheet: light-dark(#fffefb, #23211e);
  --rule: light-dark(#ded8ca, #3f3b35);
  --ink: light-dark(#252a37, #ebe6db);
}

h2 { font: 700 22px/1.2 var(--font-heading) }

/* An element takes its color from --tone, which a coverage or a document sets. */
.is-single, .is-separate { --tone: light-dark(#b92d28, #ff8f85) }
.is-combined { --tone: light-dark(#996000, #f2bb50) }
.is-unfound { --tone: light-dark(#1b7843, #6fd69a) }
.is-blank, .is-mixed { --tone: light-dark(#63666f, #aaa9a6) }

/* The documents' colors keep clear of the red, amber and green that verdicts have. */
.ink-1 { --tone: light-dark(#2463d6, #7fb0ff) }
.ink-2 { --tone: light-dark(#bd2f8e, #f58fd0) }
.ink-3 { --tone: light-dark(#087c91, #55d0e3) }
.ink-4 { --tone: light-dark(#7444d4, #bba0ff) }
.ink-5 { --tone: light-dark(#7a5843, #d4b299) }
.ink-0 { --tone: light-dark(#42526b, #adbdd6) }

.tinted { color: var(--tone); background: color-mix(in srgb, var(--tone) 11%, var(--sheet)) }
.clipped { min-width: 0; overflow: hidden; text-overflow: ellipsis; white-space: nowrap }
