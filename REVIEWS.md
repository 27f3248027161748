# Reviews

All four bugs below have been fixed, and a switch's preview now speaks of the slider's year. The
owner has said that a back-out may go another way, and that the behavior in the other questions stays.

## 2027-01-08, at 86e8e58

I found two small bugs, both in what the page says a control will do. I found no wrong verdict,
order, back-out or total, and no way to break SPEC.md's three rules.

### What I tried

All of it was on the built page, in Chromium.

- 120 random flights, drafts and plans, from 2071 to 2092, against an exact model of my own. They
  agreed on temperatures, lifetimes, trade-offs, totals and suggestions. I carried out 333 orders and
  their back-outs from the sheets' words, and followed the 84 plans that held to their ends.
- Eight modes with a fuel line within a thousandth of a degree of its limit, on either side.
- Both sheets printed to PDF, with real page breaks, and the plan sheet as a file and at a phone's
  width.
- Saves that were cut short, from the first version, or edited to break a rule. Full storage, two
  tabs, Back to a page left earlier, Start over and Undo, odd numbers, and pressing twice.

### Bugs

1. **Next step flies and sends while it's shown as disabled, and says that it can't.**
   - Input: from a new flight, switch off the dust counter, open Plan, move the slider to 2072 and
     press Add to plan. Type 2073 in End year, without Enter. Next step is disabled, beside "The plan
     is broken, so it can't be followed." Click it.
   - Right answer: the probe stays in 2071, or else the words say beforehand that it will fly.
     The ticket asks that they say "what it will do, or why it's disabled".
   - What it did: that one click flew to 2072 and switched off the dust counter. Undo is the only
     way back.
   - An enabled button misleads too. From a new flight, enter the end year 2072, and then type 2073
     without Enter. The words say "Flies to 2072", and a click flies to 2073.
2. **While a sent order is playing, a switch's preview gives a wrong figure.**
   - Input: from a new flight, draft "16 years at 900 bit/s" and send it. At once, point at the keel
     heater, which still shows on, and then at the starboard heater, which still shows off.
   - Right answer: the first saves 4.4 W and the second costs 6.8 W, as their switches say, or else
     there's no figure while the probe is switching.
   - What it did: "Keel heater off would cost 0.0 W" and "Starboard heater on would cost 0.0 W".

### For the owner to decide

- **May a back-out start an instrument below its cold limit, with no warning?** README.md says that
  an order checks only power, but gives an extreme case, and this is an ordinary one. From a new
  flight, press Suggest and open the plan sheet. The 2086 back-out starts the camera in a bay that
  has settled at 4.9° (its limit is 8°), and the 2087 one starts the spectrometer at −8.4° (4°).
- **Should Suggest be allowed to switch the radio off?** That same plan does so from 2090 to 2092,
  and nothing can be ticked to keep it on. It can happen early too: fly to 2073, and set the end year
  to 2073 and the power reserve to 837. The mode is 1 mW short of that, and Suggest switches off the
  radio, the camera and the spectrometer.
- **README.md's question about retracing isn't a rare case.** In that first suggested plan, 12 of the
  14 back-outs go another way, since retracing would exceed the power.
- **Should a double click on Remove take two changes?** In that plan, two clicks on the 2072 change's
  Remove take the 2075 change too, whose button has moved under the pointer. There's no notice.
- **Should Ctrl+Z in End year bring dropped changes back?** In that plan, enter 2077, which drops 11
  changes, then press Ctrl+Z and leave the field. The end year is 2092 again, but only the typing was
  undone, and the 11 are still gone.
- **Should a first-version save say that it lost a year?** One that flew the first mode to 2074 opens
  in 2073 without a word, as README.md says.

## 2027-01-08, a second review, at 069ddeb

I found two small bugs, both in how the page is laid out or printed. I found no wrong figure, lost
flight or panic. The code hasn't changed since the review above, so its two bugs are still open.

### What I tried

All of it was on the built page, in Chromium, where the review above didn't look.

- 88 random flights and drafts, four in each year, against an exact model of my own. They agreed on
  Outlook's figures, the heat arrows, the heater tip, 1,232 previews of a switch, the score, and the
  number of legs in the Log, up to 21. I also sorted a long Log each way.
- All 159 offers in Trade-offs, from 2071 to 2092. No mode that lasts as long as an offer sends
  more, either this year or over the offer's whole life.
- Two gaps that README.md names. Suggest took the least power in all 41 legs of 20 plans, 16 of
  which had a tie. A plan with two legs failing in one year named both faults, and gave no commands.
- 1,560 random actions in 12 runs. Each run was undone to its start, redone and reloaded, and came
  back the same. Undo also went back through 262 steps in a row, Start over among them.
- The keyboard, touch, Ctrl+Z in each kind of dialog, typing while an order plays, the slider pushed
  into the past, blocked storage, high contrast, and windows from 320 to 2,560 pixels wide.

### Bugs

1. **In a short, wide window, the slider is out of sight until the very end of the plan.**
   - Input: make the page's area 1280 by 560, as on a small or zoomed laptop screen. From a new
     flight, open Plan and press Suggest. Scroll down to reach the slider, to pick a change's year.
   - Right answer: a little scrolling shows it, since it's just under the cutaway. Add to plan takes
     its year from the slider, so the two are used together.
   - What it did: the cutaway stayed put, with the slider just below the window's edge, for 3,080
     of the page's 3,135 pixels of scrolling. Add to plan is out of sight after 630, so they're never
     on the screen together. At a height of 585 they are.
2. **The Handbook prints black on black when backgrounds are printed.**
   - Input: open the Handbook, and print it from the browser with background graphics on.
   - Right answer: a page that can be read, as it is with backgrounds off, and as the mode sheet is
     with them on. It's the only table of the surges and cold limits.
   - What it did: the PDF has a near-black box, in which only the column headings can be read.

### For the owner to decide

- **Should a switch's preview speak of the slider's year?** Its temperatures do, but its words are
  about the present year, and don't say so. From a new flight, move the slider to 2082 and point at
  the mid-rate radio. Under "Forecast for 2082" it would "send home 900 bit/s, and last 8 years".
  In 2082 that mode sends 672 bit/s and isn't viable. This matters when drafting a later change.
- **Should Next step say that it throws the draft away?** README.md says that it does, but the page
  doesn't. Press Suggest, switch off the camera and switch on the tank heater. The page says "Send
  or discard the draft to fly on", yet Next step flies to 2072, and only Undo brings the draft back.
- **Should the page suit high contrast and very small windows?** With forced light colors, the
  slider's track and the charts' mark of the failing year vanish, and the load's line nearly does.
  On a phone 320 pixels wide, the Mode sheet button runs off the edge (at 360 the page fits). At
  800 by 400, Shift+Tab puts the focus on switches that are hidden under the bar with the lifetime.
