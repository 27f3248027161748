# Petrel: aging probe power modes

The Petrel is an invented space probe whose generator weakens every year. Switching off an
instrument saves power, but its heat was keeping the neighbors warm, and a fuel line may freeze.
This page shows how many years each arrangement can last, and what gives out first.

- **Press the switches** in the cutaway to draft a mode. Pointing at one previews what it would do,
  and the slider shows the draft in a later year.
- **Outlook** charts power, warmth and data. **Trade-offs** has the best modes for each lifetime,
  with the rate that each sends this year.
- **Switching order** lists the commands from the present mode, and **Mode sheet** gives the whole
  mode to print or download, with a back-out. For a draft that isn't viable, both say why there's no
  order.
- **Send** the draft to the probe, **fly on** until it's about to fail, and find a leaner one. The
  **Log** scores your finished years against a perfect flight to the same year.
- **Plan** the rest of the mission before you fly it, by hand or with **Suggest**, and follow it with
  **Next step**.

The flight is saved in the browser, and there's no server. Each change can be undone, until the page
is reloaded or another tab changes the flight. **Start over** asks first, and names the year that
the flight has reached. If another tab changes the year while it asks, the question is withdrawn.

    stet run --watch    # serves it at http://127.0.0.1:8080
    stet prove
    stet test --scripts

It's written in Stet, whose pages are experimental. It has only been tried in Chromium.

## A switch's preview

A preview is of the mode that pressing the switch would draft, in the slider's year. If that's later
than the present, the preview names it, gives the rate in it, and counts the lifetime from it, that
year included. While an order plays, from Send or Next step, it says that the probe is switching, and
gives no figures, in its words or in the bays. A switch can still be pressed then.

## Back-outs

A back-out lists the commands that undo an order of switching, on the same year's power. It's under
the order on the mode sheet, and under each change's commands on the plan sheet, on the screen, in
print and in the file. It can't be sent, and the tabs don't show it. Where there are no commands,
there's no back-out.

- **It retraces the order.** Each device that differs between the two modes is put back, the last
  one switched first. A device that was only paused is left alone.
- **If a step of that would exceed the available power,** the back-out is the order of switching that
  the page would give for the way back, and the sheet says so. That starts the largest surges first,
  and may pause devices.

## Planning

A plan has an end year, from the present to 2092, and at most one change of mode for each year from
the present to that one. It's saved with the flight, each action on it is one Undo, and Start over
clears it. Planning never changes the probe.

- **Add to plan** enters the draft for the slider's year, in place of any change there. It's disabled
  for a year after the end. A change can be removed, or opened as the draft, which also moves the
  slider to its year.
- **A leg** is in use from its first year to the year that it's left or the plan ends, both included.
  The first is the present mode, unless that's changed this year. A change to the mode that's
  already running is still a leg, with no commands.
- **A plan holds** if every mode is viable while it's in use. Its total is what "Sent so far" will
  read in the end year. A broken plan names the first year that fails and each fault in it, of
  both modes if there's a change that year. It has no total, and no commands or figures from the leg
  that fails on.
- **Reserves** of power (0 to 50,000 mW) and warmth (0° to 20°) mark each leg that has less to spare.
  They don't apply to surges, and never change viability, lifetimes or the score.
- **Suggest** replaces the changes with the plan of greatest total that holds and keeps the reserves,
  the most changes (0 to 21) and the ticked instruments. Among equals it takes the fewest changes,
  and for each leg the mode that takes the least power. If none fits, it changes nothing, and names
  the latest end year that would.
- **Next step** flies to the next change's year, sends it and takes it off the plan, or with none
  left flies to the end year. The draft becomes the probe's mode. The words beside it give the year
  and the number of commands, or say that the plan is broken or finished. If they change while the
  mouse or the space bar holds it down, that press does nothing. A tap counts as the finger lifts.
- **While End year holds text that hasn't been entered,** those words say so, and Next step is
  enabled. A click or tap on it only enters the text or refuses it, and it takes another to fly.
- **Flying by hand** takes the end year along if it passes it. A change that falls outside the
  plan's years is dropped, with a notice.
- **A bad number** is refused with a message, and the old one stays. 2,000 may have its comma.
- **Plan sheet** gives all of this, with devices by name, to print or download. A reserve's mark is
  bold and boxed, with a warning sign, and in the file it's between `!!!` and `!!!`.

In Trade-offs, the Log and the plan, each heater's icon has its initial beside it.

## Limits

- **An order of switching checks only power.** Cold limits apply to a mode's settled temperatures,
  and the steps are taken to be too quick for a bay to cool or warm. Changing the first mode's radio
  passes through a state that would settle with the starboard line at 0.7°. An ordinary back-out can
  start an instrument too cold, with no warning: in a new flight's suggested plan, the 2087 back-out
  starts the spectrometer at −8.4°, against a limit of 4°.
- **A mode with the radio off can be viable,** and no other can reach 2092.
- **Nothing minds heat, or the cold while it's off.** The hottest bay of a viable mode is at 48°.
- **A first-version save is stepped back without a notice.** That version of the page could fly a
  mode for a year too long, so a flight that it saved is taken back to its last viable year, or to
  the start if it has none.
- **An order of switching isn't always the shortest.**
- **Ctrl+Z in a field undoes only the typing,** and doesn't bring dropped changes back.
- **Very small windows and forced colors have flaws.** The page scrolls sideways at 320 pixels.
  Forced colors hide the slider's track. At 800 by 400, the focus can land on a covered switch.
- **A save that's edited by hand can beat the perfect flight,** by flying modes through their last
  good years. The Log then shows an error.

## The rules that it keeps

The proofs cover the rules that the page calls on. That each button calls the right rule, and that
the page shows and saves its answer, is only tested. A temperature here is always a mode's settled
one, so nothing is proved about the cold during an order or a back-out (see Limits).

These are proved, for every mode and year:

- **The command receiver is never switched off,** in a draft, in the probe, or at any step between
  them. Nor is the flight computer, and the radio is never in two modes at once.
- **No step of a switching order exceeds the available power,** in whole milliwatts, counting the
  surge as a device starts. Each step moves one switch, and the order leads from the present mode to
  the one asked for. For a viable mode, an order is found whenever any exists.
- **An order followed by its back-out leaves the probe in just the mode that it had before,** and no
  step of a back-out exceeds the order's available power or switches off the receiver. It retraces
  the order whenever every step of that fits, and otherwise a way back is found whenever any exists.
- **No order is given for a draft that isn't viable** in the present year, and its sheet has no
  commands or back-out.
- **A mode that leaves any bay on a fuel line's route below 5 °C is never viable,** by however
  little. Each temperature is the one exact solution of the heat balance, rounded down to a
  thousandth of a degree, so rounding never changes a verdict.
- A mode is viable unless it takes more power than there is, a fuel line is too cold, or a running
  device is. Its list of faults has each of those once, and nothing else. The mode sheet's verdict
  says "Viable" just when it is.
- The year given for a failure is the first, from the present on, in which the mode isn't viable. A
  mode that has failed never recovers.
- The probe is never left in, or flown into, a year in which its mode isn't viable. It refuses a
  viable mode only if no order reaches it.
- Flying keeps the present mode and the years already flown. It stops at the year asked for or at
  the mode's last good year, whichever is first, and never goes back. The log's stints cover each
  year once, in the mode that was flown.
- **Sending a mode never changes "Sent so far", and flying never lowers it.** It's the data of
  all the finished years, each in the mode that was flown.
- Switching something off never warms a bay, and nor does age.
- Start over doesn't replace the flight until a question is answered with a yes. This proof relies
  on Stet's experimental model of a page.

These are proved for every plan:

- A plan holds just when every mode is viable while it's in use, so **no plan holds that leaves a
  fuel line too cold.** A broken one names the first year that fails and has no total. It has no
  figures or commands from the failing leg on, though that's only tested when two legs fail in the
  same year. What a leg has to spare is the least in any of its years.
- **No planned command exceeds its own year's power or switches off the receiver.**
- **A step of a plan that holds is never refused,** and sends just the commands that were listed.
  What's left still holds, with the same commands and total, and after the last step that total is
  "Sent so far". The year and the number of commands that are worked out for Next step are right for
  the saved plan. That a press does what the words said as it began is only tested.
- **A suggestion holds and keeps all that was asked of it.** No plan that does, of any of the 8,192
  modes, sends more, or as much in fewer changes. If it says that none fits, none does, and the end
  year that it names is the latest for which one would.

The proofs take the probe's figures as given: the tables in craft.stet, the generator's curves, and
the sums that define a mode's load, its data in a year, and the heat that a bay gains and loses. Most
don't rule out a panic, in which an action stops with an error and gives no answer. Working out a
temperature or the data sent is proved never to panic.

These are only tested:

- Those figures and sums. A plain model with its own copy of them has to agree on when and why each
  of the 8,192 modes fails, and each device's figures are read back from the handbook.
- That every viable mode can be started from nothing, which is tried for all of them. Checking a
  plan and listing a back-out rely on this, and would panic at a viable mode that no order reaches.
- That the sheets and their files list each order's own back-out, in the right words. A test
  carries out each written back-out of plans that have a change in every year.
- The trade-offs and the best heaters, which are compared with every mode.
- The data rates, and that the log's stints add up to the total.
- **That flying a mode to its last good year adds just the data that its sheet promised.** The sheet
  of every offer is tried in every year.
- The score. From 2072 on, the best flight among all the modes has to score 100%.
- What the page shows, the rest of the mode sheet, saving and undo. That includes a switch's preview,
  the slider's place in windows of 36 sizes, the year that Start over names, and that no button but
  Undo and Redo takes years from a flight without asking.
- What the Plan tab, the plan sheet and its file show, including the faults, the reserves' marks,
  the words beside Next step and the notices, and that planning leaves the probe alone. That a plan
  is never in the past is checked each time that it's saved or loaded.
- That a printed sheet has every line of the one on screen, and no buttons or cutaway. The tests
  use Chromium's print styles, and don't see where it breaks the pages. They see a mark's sign and
  size, but its border was only checked by eye.
- That the Handbook prints whole, and that every text in it, the sheets and the side panel stands out
  from its background in print. test/printing.mjs checks the colors, and needs node and Chromium.

Suggest should answer within two seconds, which was only measured by hand. Its largest search took
0.2 to 0.3 seconds in Chromium, and 1.9 with the processor slowed six times. That it picks the mode
of least power among equals is only tested.

A saved flight is checked against the rules each time that it's loaded, and isn't read if it breaks
one. The page then says so, and starts a new one.

## What the brief left open

- A year has one figure for power and one for waste heat. The present year counts toward a
  lifetime, so a mode that fails next year "lasts 1 year".
- Data counts only for finished years. A mode has to be left in its last good year, so its sheet
  promises nothing for that one. The score's perfect flight is the one that sends the most in the
  finished years and still reaches the present, and until a year is finished there's no score.
- Each figure in Gbit is rounded by itself, so those shown may not add up to the last digit.
- Every milliwatt drawn becomes heat in its bay. Heat crosses walls and leaks to space in proportion
  to the difference in temperature.
- Heaters and instruments may be paused to make room for a surge.
- A running device has a cold limit too.
- There's no recorder, so data that doesn't fit in the link is lost.
- The slider goes back to the present when the year changes, a mode is sent, or another tab changes
  the flight.
- In a wide window, the cutaway and the slider stay in view as the panel scrolls. If it's too short
  for both, the top of the cutaway scrolls away and the slider stays.
- The Handbook and the sheets print alone, and dark on light, with backgrounds on or off. The page
  itself prints in its own colors, and is faint without backgrounds.
- Temperatures are shown rounded down, so a line that's too cold never reads as 5.0°.

## The code

site/src/rules has the rules, with no vars or views. There, balance.stet states the heat balance and
solves it exactly, and model.tests has the plain model. Orders and back-outs are in switching.stet.
A plan is checked in review.stet, flown in following.stet and found in suggestion.stet, whose tests
have a plain model of their own. site/src/desk.stet holds the page's state, and site/src/views draws
it.

It uses Stet's look, tabs, dialog, toasts, tooltips, shortcuts, icons, data_table and undo. It
leaves out extra/sortable, since the order of switching is worked out and not dragged. That order
and the trade-offs are lists and not data tables, since each row is a step or a single button. So
are the plan's legs, each of which holds its own list of commands.
