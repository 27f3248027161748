.craft {
  position: relative;
  display: grid;
  grid-template: ". dish ." "generator hull booms" ". jets ." / 125fr 650fr 125fr;

  /* Three grids of different sizes make a field of stars that doesn't seem to repeat. */
  background:
    radial-gradient(1px 1px at 23px 41px, #fff9, transparent) 0 0 / 131px 113px,
    radial-gradient(1px 1px at 140px 90px, #fff6, transparent) 0 0 / 197px 157px,
    radial-gradient(1.5px 1.5px at 260px 210px, #cfe0ffaa, transparent) 0 0 / 283px 241px;
}

/* Everything in the hull is sized in ems of this font, so that it all scales together. */
.hull { grid-area: hull; container-type: inline-size; min-width: 0 }

.bays {
  position: relative;
  display: grid;
  grid-template: repeat(3, 1fr) / repeat(3, minmax(0, 1fr));
  gap: 0.5em;
  height: 36em;
  padding: 0.55em;
  border-radius: 1.8em;
  background: linear-gradient(135deg, #d9b25f, #86652a 22%, #c9a050 45%, #6f5322 70%, #b8924a);
  box-shadow: 0 0 0 1px #0008;
  font-size: 2.02cqw;
}

.bay {
  display: flex;
  flex-direction: column;
  gap: 0.3em;
  padding: 0.55em 0.8em;
  border-radius: 0.4em;
  background-image: radial-gradient(at 50% 40%, #ffffff14, #00000038);
  box-shadow: inset 0 0 0 1px #0007, inset 0 0.2em 0.8em #0006;
  transition: background-color 0.7s;
}

.bay-command { border-top-left-radius: 1.3em }
.bay-optics { border-top-right-radius: 1.3em }
.bay-port_side { border-bottom-left-radius: 1.3em }
.bay-starboard_side { border-bottom-right-radius: 1.3em }

/* These leave room for a fuel line to pass. */
.bay-port_side { padding-left: 1.2em }
.bay-keel, .bay-starboard_side { padding-right: 1.3em }

header { display: flex; align-items: baseline; gap: 0.4em; color: #fff; line-height: 1.5 }

h3 {
  flex: 1;
  margin: 0;
  font-size: 0.85em;
  font-weight: 600;
  letter-spacing: 0.05em;
  text-transform: uppercase;
  white-space: nowrap;
}

.temperature { font-size: 1.35em; font-weight: 700 }

.change { padding: 0 0.35em; border-radius: 0.35em; color: #ffe0c7; font-size: 0.85em; font-weight: 600; white-space: nowrap }
.change.colder { color: #cdeeff }
.change.supposed { background: #ffd3b0; color: #3a1a05 }
.change.supposed.colder { background: #cdeeff; color: #0b3a63 }

.stamp { position: absolute; top: 0.5rem; left: 0; margin: 0; color: var(--faint); font-size: 0.85rem }
.stamp b { display: block; color: var(--ink); font-size: 2rem; line-height: 1.1 }

/* On a phone the hull takes the whole width, and grows taller to keep its switches easy to press. */
@media (width < 44rem) {
  .craft { grid-template: "dish" "hull" "jets" / minmax(0, 1fr) }
  .bays { height: 46em; gap: 0.35em; padding: 0.35em; font-size: min(3.15cqw, 0.9rem) }
  .bay { padding: 0.4em }
  .bay-port_side { padding-left: 0.9em }
  .bay-keel, .bay-starboard_side { padding-right: 0.9em }
  header { flex-wrap: wrap; gap: 0 0.4em; line-height: 1.25 }
  h3 { flex-basis: 100% }
  .change { order: 1 }
  .stamp { top: 0; font-size: 0.7rem }
  .stamp b { font-size: 1.2rem }
}
