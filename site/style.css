@import "stet/look";

@palette { color: #f0b24a; gray: cool }

:root {
  --radius: 8px;
  --font-size: 15px;

  --space: #080c16;
  --panel: #101726;
  --rule: #26314a;
  --ink: #e9eef8;
  --faint: #9aa8c3;

  /* Each subject keeps its color in the cutaway, the verdict and the charts. */
  --power: #f5c05a;
  --fuel: #8fe3b0;
  --data: #b7a5ff;
  --frost: #8fd8ff;
  --heat: #ffab7a;
  --alarm: #ff8a8a;
}

body {
  min-height: 100dvh;
  background:
    radial-gradient(60rem 40rem at 28% 45%, #15203b, transparent),
    var(--space);
  font-variant-numeric: tabular-nums;
}

.eyebrow {
  margin: 0;
  color: var(--faint);
  font-size: 0.75rem;
  font-weight: 600;
  letter-spacing: 0.08em;
  text-transform: uppercase;
}

/* The look only paints over the page behind a dialog, which would still be in the printout. */
@media print { .page:has(dialog) > :not(dialog) { display: none } }

@media (prefers-reduced-motion: reduce) {
  *, *::before, *::after { animation: none !important; transition: none !important }
}
