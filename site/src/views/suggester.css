.suggester { display: grid; gap: 0.4rem; padding: 0.6rem 0.7rem 0.7rem; border: 1px solid var(--rule); border-radius: 10px }

fieldset { display: grid; grid-template-columns: repeat(auto-fill, minmax(7.8rem, 1fr)); gap: 0 0.3rem; min-width: 0; margin: 0; padding: 0; border: 0 }
legend { margin: 0; padding: 0; color: var(--faint); font-size: 0.8rem; font-weight: 500 }
label { min-height: 1.8rem; margin: 0; font-size: 0.85rem; white-space: nowrap }

.asking { display: grid; grid-template-columns: 6rem auto minmax(0, 1fr); gap: 0.5rem; align-items: end }
.remark { margin: 0; font-size: 0.85rem; line-height: 1.3 }

/* The remark's line is kept free, so that the buttons below don't move when it comes and goes. */
@media (width < 44rem) { .remark { grid-column: 1 / -1; min-height: 2.6em } }
