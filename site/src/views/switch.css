.switch {
  --lit: var(--ink);
  position: relative;
  display: flex;
  align-items: center;
  gap: 0.4em;
  width: 100%;
  min-height: 2.35em;
  padding: 0 0.5em 0 0.3em;
  border: 1px dashed #ffffff55;
  border-radius: 1.2em;
  background: #0000001f;
  color: #ffffffe0;
  font-size: 0.95em;
  line-height: 1.1;
  text-align: start;
  cursor: pointer;
  transition: background-color 0.2s, border-color 0.2s;
}

.role-transmitter { --lit: var(--power) }
.role-instrument { --lit: var(--data) }
.role-heater { --lit: var(--heat) }
.role-vital { --lit: #aab6cc; cursor: not-allowed }

.switch[aria-checked="true"] { border: 1px solid #0000; background: #0b1020e6; color: #fff }
.switch.frozen { --lit: var(--frost); background: #dff3ff; box-shadow: 0 0 1em var(--frost); color: #0b3a63 }
.switch:hover { border-color: var(--lit) }

.lamp {
  display: grid;
  flex: none;
  place-items: center;
  width: 1.75em;
  height: 1.75em;
  border-radius: 50%;
  transition: background-color 0.2s, box-shadow 0.2s;
}

.lamp :global(svg) { width: 1.15em; height: 1.15em }
[aria-checked="true"] .lamp { background: var(--lit); box-shadow: 0 0 0.6em var(--lit); color: #141020 }
.role-vital[aria-checked="true"] .lamp { box-shadow: none }

.name { flex: 1 }
.draw { font-size: 0.9em; opacity: 0.85; white-space: nowrap }

@media (width < 44rem) {
  .switch { display: grid; grid-template-columns: auto 1fr; gap: 0 0.3em; align-content: center; min-height: 3.3em; padding: 0 0.2em; border-radius: 0.7em }
  .lamp { grid-row: span 2; width: 1.5em; height: 1.5em }
  .name { line-height: 1 }
}
