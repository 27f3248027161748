# Petrel: aging probe power modes

The Petrel is an invented space probe whose generator weakens every year. Switching off an
instrument saves power, but its heat was keeping the neighbors warm, and a fuel line may freeze.
This page shows how many years each arrangement of the switches can last, and what gives out first.
It then gives you a safe order in which to switch them.

## Starting it

You need Stet and node. Run this in the project's folder, and open http://127.0.0.1:8080.

    stet run --watch

The page runs wholly in the browser, and keeps your flight there. It has only been tried in
Chromium, and Stet's pages are experimental.

## From a draft to a mode sheet

A **mode** is the position of every switch. The one that the probe is in is the **present mode**.
Pressing switches doesn't touch the probe, but makes a **draft** of another mode. A mode is
**viable** in a year if the generator can power it and nothing is too cold.

This example starts from a new flight, in 2071. If you've used the page before, Start over gives you
one.

1. Read the panel beside the cutaway. The present mode "Lasts 3 years", and in 2074 "The generator
   is 1,169 mW short."
2. To save power, press **Mid-rate radio** and then **Camera** in the cutaway. The draft is "Not
   viable", because the bays have lost that heat: "The starboard line is at 2.0°, below its limit of
   5.0°."
3. Press **Starboard heater**. The draft now "Lasts 13 years".
4. Open **Switching order**. It lists the commands that lead from the present mode to the draft.
   A device takes an extra **surge** of power as it starts, which each step's demand includes.

   | Step | Command                        | Demand     | Spare     |
   |------|--------------------------------|------------|-----------|
   | 1    | Switch off the high-rate radio | 93,700 mW  | 38,700 mW |
   | 2    | Switch off the camera          | 82,460 mW  | 49,940 mW |
   | 3    | Switch on the mid-rate radio   | 107,560 mW | 24,840 mW |
   | 4    | Switch on the starboard heater | 108,160 mW | 24,240 mW |

5. Press **Mode sheet**. It begins "Viable through 2083", and gives the switches, temperatures,
   power and data. Then come the same four commands, and a **back-out** of six, which undoes them if
   something misbehaves. You can **Print** it, or **Download** it as petrel-mode-2071.txt.
6. Press **Close**, and then **Send to probe**. Once the commands have played, press **Fly to
   2083**. That's the mode's last good year, so it's time to draft a leaner one.

The rest of the page helps you to choose:

- Pointing at a switch gives a **preview** of what it would do, and the **slider** under the cutaway
  shows the draft in a later year.
- **Outlook** charts power, warmth and data.
- **Trade-offs** offers the best modes for each lifetime, with the rate that each sends this year.
- **Plan** lays out later changes of mode, which you enter by hand or get from **Suggest**. Each
  mode's part in a plan is a **leg**, and **Next step** flies the plan one change at a time.
- **Log** lists the modes that you've flown, and scores the flight.
- The **Handbook** gives each device's figures.

## What's proved, and what's only tested

The three rules of the brief, SPEC.md, are proved for every mode, year and plan:

1. **No step of a switching order exceeds the available power,** in whole milliwatts, counting the
   surge as a device starts. That goes for back-outs too, and for each planned command on the power
   of its own year.
2. **A mode that leaves a fuel line below its limit is never viable.** The limit is 5 °C in every
   bay on the line's route, and missing it by however little is enough. No plan holds that has such
   a mode in use.
3. **The command receiver is never switched off,** in a draft, in the probe, or at any step of an
   order, a back-out or a plan. Nor is the flight computer, and the radio is never in two modes at
   once.

Each section below gives the rest of its rules, with those that are proved first. The proofs have
these bounds:

- They cover the rules that the page calls on. That each button calls the right rule, and that the
  page shows and saves its answer, is only tested.
- They take the probe's figures as given. Those are the tables in craft.stet, the generator's
  curves, and the sums that define a mode's load, its data in a year, and the heat that a bay gains
  and loses. In the tests, a plain model with its own copy of them has to agree on when and why each
  of the 8,192 modes fails, and each device's figures are read back from the Handbook.
- A temperature is always the one that a mode settles at, so nothing is proved about the cold during
  an order or a back-out (see Limits).
- Most don't rule out a panic, in which an action stops with an error and gives no answer. Working
  out a temperature or the data sent is proved never to panic.

`stet prove` checks the proofs, and `stet test --scripts` runs the tests, which need Chromium.

### Power, warmth and lifetime

A year has one figure for power and one for waste heat. Every milliwatt drawn becomes heat in its
bay. Heat crosses walls and leaks to space in proportion to the difference in temperature.

These are proved:

- A mode is viable unless it takes more power than there is, a fuel line is too cold, or a running
  device is below its own cold limit. Its list of faults has each of those once, and nothing else.
- Each temperature is the one exact solution of the heat balance, rounded down to a thousandth of a
  degree, so rounding never changes a verdict.
- The year given for a failure is the first, from the present on, in which the mode isn't viable. A
  mode that has failed never recovers.
- Switching something off never warms a bay, and nor does age.

These are only tested:

- The present year counts toward a lifetime, so a mode that fails next year "lasts 1 year".
- Temperatures are shown rounded down, so a line that's too cold never reads as 5.0°.
- No mode beats the offers in Trade-offs, and no heaters last longer than those that the page
  recommends. Both are compared with every mode.

### Orders and back-outs

These are proved:

- Each step moves one switch, and the order leads from the present mode to the one asked for.
- For a viable mode, an order is found whenever any exists. None is given for a draft that isn't
  viable in the present year.
- An order followed by its back-out leaves the probe in just the mode that it had before. The
  back-out is on the same year's power.
- A back-out retraces the order whenever every step of that fits. It puts back each device that
  differs between the two modes, the last one switched first, and leaves alone one that was only
  paused. Otherwise a way back is found whenever any exists.

These are only tested:

- An order starts the largest surges first, and may pause heaters and instruments to make room.
- A back-out that can't retrace is the order that the page would give for the way back, and the
  sheet says so.
- Where there's no order, Switching order and the mode sheet both say why.
- Every viable mode can be started from nothing, which is tried for all of them. Checking a plan and
  listing a back-out rely on this, and would panic at a viable mode that no order reaches.

### Flying and the score

These are proved:

- The probe is never left in, or flown into, a year in which its mode isn't viable. It refuses a
  viable mode only if no order reaches it.
- Flying keeps the present mode and the years already flown. It stops at the year asked for or at
  the mode's last good year, whichever is first, and never goes back.
- "Sent so far" is the data of the finished years, each in the mode that was flown. So sending a
  mode never changes it, and flying never lowers it.
- The Log's rows cover each year once, in the mode that was flown.

These are only tested:

- The data rates are right. There's no recorder, so data that doesn't fit in the link is lost.
- The Log's rows add up to "Sent so far". But each figure in Gbit is rounded by itself, so those
  shown may not add up to the last digit.
- The score compares the finished years with a perfect flight, which is the one that sends the most
  in those years and still reaches the present. There's no score until a year is finished. From then
  on, the best flight among all the modes scores 100%.

### Plans

A plan has an end year, from the present to 2092, and at most one change of mode for each year from
the present to that one. A leg is in use from its first year to the year that it's left or the plan
ends, both included. The first leg is the present mode, unless that's changed this year. A change to
the mode that's already running is still a leg, with no commands.

These are proved:

- A plan **holds** just when every mode is viable while it's in use. Its total is what "Sent so far"
  will read in the end year, once the plan has been followed.
- A **broken** plan names the first year that fails, and has no total. It has no figures or commands
  from the failing leg on, though that's only tested when two legs fail in the same year.
- What a leg has to spare is the least in any of its years.
- Suggest finds a plan that holds, and keeps the reserves, the limit on changes and the ticked
  instruments. No plan that does, of any of the 8,192 modes, sends more, or as much in fewer
  changes. If it says that none fits, none does, and it names the latest end year for which one
  would.
- Next step flies to the next change's year, sends it and takes it off the plan, or with none left
  flies to the end year. A step of a plan that holds is never refused, and sends just the commands
  that were listed. What's left still holds, with the same commands and total.
- The year and the number of commands that are worked out for Next step are right for the saved
  plan.

These are only tested:

- Planning never changes the probe. That a plan is never in the past is also checked each time that
  it's saved or loaded.
- Add to plan enters the draft for the slider's year, in place of any change there. It's disabled
  for a year after the end. A change can be removed, or opened as the draft, which also moves the
  slider to its year.
- A broken plan names each fault in the year that fails, of both modes if there's a change that
  year.
- The reserves of power (0 to 50,000 mW) and warmth (0° to 20°) mark each leg that has less to
  spare. They don't apply to surges, and never change viability, lifetimes or the score.
- Suggest replaces the plan's changes with its own, of which Most changes allows 0 to 21. Among
  modes that send as much in a leg, it takes the one of least power. If no plan fits, it changes
  nothing.
- A bad number is refused with a message, and the old one stays. 2,000 may have its comma.
- Flying by hand takes the end year along if it passes it. A change that falls outside the plan's
  years is dropped, with a notice.
- After Next step, the draft is the probe's mode.
- The words beside Next step give the year and the number of commands, or say that the plan is
  broken or finished. A press does what they said as it began. If they change while the mouse or the
  space bar holds it down, that press does nothing. A tap counts as the finger lifts.
- While End year holds text that hasn't been entered, those words say so, and Next step is enabled.
  A click or tap on it only enters the text or refuses it, and it takes another to fly.

Suggest should answer within two seconds, which was only measured by hand. Its largest search took
0.2 to 0.3 seconds in Chromium, and 1.9 with the processor slowed six times.

### Sheets and printing

It's proved that the mode sheet's verdict says "Viable" just when the mode is, and that otherwise
the sheet has no commands or back-out.

These are only tested:

- The mode sheet's other figures are right. A mode has to be left in its last good year, so its
  sheet promises no data for that one. Flying to that year adds just what was promised, which is
  tried for every offer in every year.
- The plan sheet gives all that the Plan tab does, with devices by name, to print or download.
- A back-out is under the order on the mode sheet, and under each change's commands on the plan
  sheet, on the screen, in print and in the file. It can't be sent, and the tabs don't show it.
  Where there are no commands, there's no back-out. A test carries out each written back-out of
  plans that have a change in every year.
- On the plan sheet, a reserve's mark is bold and boxed, with a warning sign, and in the file it's
  between `!!!` and `!!!`. The box's border was only checked by eye.
- The Handbook and the sheets print whole and alone, with no buttons. They're dark on light, with
  backgrounds on or off. The tests use Chromium's print styles, and don't see where pages break.
- The page itself prints in its own colors, and is faint without backgrounds. With them, every text
  in the side panel stands out.

### The cutaway and the slider

These are only tested:

- A preview is of the mode that pressing the switch would draft, in the slider's year. If that's
  later than the present, the preview names it, gives the rate in it, and counts the lifetime from
  it, that year included.
- While an order plays, from Send or Next step, a preview says that the probe is switching, and
  gives no figures, in its words or in the bays. A switch can still be pressed then.
- The slider goes back to the present when the year changes, a mode is sent, or another tab changes
  the flight.
- In a wide window, the cutaway and the slider stay in view as the panel scrolls. If it's too short
  for both, the top of the cutaway scrolls away and the slider stays. Windows of 36 sizes are tried.
- In Trade-offs, the Log and the plan, each heater's icon has its initial beside it.

### Saving, Undo and Start over

It's proved that Start over doesn't replace the flight until a question is answered with a yes. That
proof relies on Stet's experimental model of a page.

These are only tested:

- The plan is saved with the flight. A save is checked against the rules each time that it's loaded,
  and isn't read if it breaks one. The page then says so, and starts a new flight.
- Each change to the draft, the flight or the plan is one Undo. It can be undone until the page is
  reloaded or another tab changes the flight.
- Start over clears the plan too. Its question names the year that the flight has reached, and is
  withdrawn if another tab changes that year.
- No button but Undo and Redo takes years from a flight without asking.

## Limits

- **An order of switching checks only power.** Its steps are taken to be too quick for a bay to cool
  or warm. Changing the first mode's radio passes through a state that would settle with the
  starboard line at 0.7°. An ordinary back-out can start an instrument too cold, with no warning: in
  a new flight's suggested plan, the 2087 back-out starts the spectrometer at −8.4°, against a limit
  of 4°.
- **An order of switching isn't always the shortest.**
- **A mode with the radio off can be viable,** and no other can reach 2092.
- **No device minds heat, or the cold while it's off.** The hottest bay of a viable mode is at 48°.
- **Ctrl+Z in a field undoes only the typing,** and doesn't bring dropped changes back.
- **Very small windows and forced colors have flaws.** The page scrolls sideways at 320 pixels.
  Forced colors hide the slider's track. At 800 by 400, the focus can land on a covered switch.
- **A first-version save is stepped back without a notice.** That version of the page could fly a
  mode for a year too long, so a flight that it saved is taken back to its last viable year, or to
  the start if it has none.
- **A save that's edited by hand can beat the perfect flight,** by flying modes through their last
  good years. The Log then shows an error.

## The code

The code is in site/src, and a file's tests are beside it.

- rules/ has the rules, with no vars or views. There, balance.stet states the heat balance and
  solves it exactly, and switching.stet finds orders and back-outs. A plan is checked in
  review.stet, flown in following.stet and found in suggestion.stet.
- desk.stet holds the page's state, views/ draws it, and wording.stet puts figures into words.
- sheet.stet has what any sheet is made of, and mode_sheet.stet and plan_sheet.stet each make one.
  views/documents.stet opens them and the Handbook.
- browsing.tests and views/planning.tests have the helpers that the page's tests share. A test in
  app.tests follows the example above.
- The spec functions, and the plain models in rules/model.tests and rules/suggestion.tests, repeat
  the code on purpose. Don't merge them with it, or one slip would change both.

The scripts in test/ drive the built page, for the few things that a page test can't do.

The page uses Stet's look, tabs, dialog, toasts, tooltips, shortcuts, icons, data_table and undo. It
leaves out extra/sortable, since the order of switching is worked out and not dragged. That order
and the trade-offs are lists and not data tables, since each row is a step or a single button. So
are the plan's legs, each of which holds its own list of commands.
