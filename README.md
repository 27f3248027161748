# Petrel: aging probe power modes

The Petrel is an invented space probe whose generator weakens every year. Switching off an
instrument saves power, but its heat was keeping the neighbors warm, and a fuel line may freeze.
This page shows how many years each arrangement can last, and what gives out first.

- **Press the switches** in the cutaway to draft a mode. Pointing at one previews what it would do,
  and the slider shows the draft in a later year.
- **Outlook** charts power, warmth and data. **Trade-offs** has the best modes for each lifetime.
- **Switching order** lists the commands from the present mode, and **Mode sheet** gives the whole
  mode to print or download.
- **Send** the draft to the probe, **fly on** until it's about to fail, and find a leaner one. The
  **Log** scores your flight against a perfect one.

The flight is saved in the browser, and each change can be undone. There's no server.

    stet run --watch    # serves it at http://127.0.0.1:8080
    stet prove
    stet test

It's written in Stet, whose pages are experimental. It has only been tried in Chromium.

## The rules that it keeps

These are proved, for every mode and year:

- **The command receiver is never switched off,** in a draft, in the probe, or at any step between
  them. Nor is the flight computer, and the radio is never in two modes at once.
- **No step of a switching order exceeds the available power,** in whole milliwatts, counting the
  surge as a device starts. Each step moves one switch, and the order leads from the present mode to
  the one asked for. An order is always found if both modes fit and the new one has room for the
  largest surge.
- **A mode that leaves any bay on a fuel line's route below 5 °C is never viable,** and nor is one
  that takes more power than there is.
- The year given for a failure is the first in which the mode isn't viable, and it never recovers.
- The probe is never left in, or flown into, a year in which its mode isn't viable.
- Switching something off never warms a bay, and nor does age.

The proofs take the loads and temperatures as the code works them out. These are only tested:

- Adding up a load, and settling the temperatures. They're checked against each bay's heat balance,
  and against figures from a separate model that solved the balance exactly.
- The cold limits of the instruments, the data rates and totals, the trade-offs and the score.
- That an order is found whenever any exists, which is compared with a search of every order, and
  that every viable mode can be started from nothing.
- What the page shows, saving and undo. A saved flight that breaks a rule isn't read.

Printing is left to the browser, and isn't tested.

## What the brief left open

- A year has one figure for power and one for waste heat. The present year counts, so a mode that
  fails next year "lasts 1 year", and the data sent so far includes this year's.
- Every milliwatt drawn becomes heat in its bay. Heat crosses walls and leaks to space in proportion
  to the difference in temperature. Nothing overheats.
- The steps of an order are taken to be too quick for a bay to cool, so only their power is checked.
  Heaters and instruments may be paused to make room for a surge.
- A running device has a cold limit too. One that's off doesn't.
- There's no recorder, so data that doesn't fit in the link is lost. A mode with the radio off can
  be viable.
- Temperatures are shown rounded down, so a line that's too cold never reads as 5.0°.

## The code

site/src/rules has the rules, with no vars or views. site/src/desk.stet holds the page's state, and
site/src/views draws it.

It uses Stet's look, tabs, dialog, toasts, tooltips, shortcuts, icons, data_table and undo. It
leaves out extra/sortable, since the order of switching is worked out and not dragged. That order
and the trade-offs are lists and not data tables, since each row is a step or a single button.
