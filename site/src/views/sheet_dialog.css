.sheet { width: min(60rem, 100vw - 1rem); max-width: none }

header { display: flex; flex-wrap: wrap; align-items: center; justify-content: space-between; gap: 0.5rem }
h2 { margin: 0; font-size: 1.4rem }
h3, h4 { margin: 0 0 0.3rem; font-size: 0.8rem; letter-spacing: 0.08em; text-transform: uppercase }
.tools { display: flex; gap: 0.4rem }

.finding { margin: 0.8rem 0; padding: 0.5rem 0.9rem; border-inline-start: 4px solid #1d8a53; background: #1d8a5314 }
.finding.failing { border-color: #c23030; background: #c2303014 }
.finding p { margin: 0 }

.sections { display: grid; grid-template-columns: repeat(auto-fit, minmax(min(24rem, 100%), 1fr)); gap: 1rem 2rem }
section { min-width: 0; break-inside: avoid }
.subsection { margin-top: 0.8rem; padding-inline-start: 0.7rem; border-inline-start: 3px double }
.line { margin: 0 0 0.3rem; font-size: 0.9rem }

/* A printer may leave out backgrounds and color, but not a border. */
.mark { display: flex; align-items: center; gap: 0.4rem; padding: 0.25rem 0.6rem; border: 2px solid; background: #f0b24a40 }

@media print { .tools { display: none } }
