# Reviews

## 2027-01-08, at 86e8e58

I found two small bugs, both in what the page says a control will do. I found no wrong verdict,
order, back-out or total, and no way to break SPEC.md's three rules.

### What I tried

All of it was on the built page, in Chromium.

- 120 random flights, drafts and plans, from 2071 to 2092, against an exact model of my own. They
  agreed on temperatures, lifetimes, trade-offs, totals and suggestions. I carried out 333 orders and
  their back-outs from the sheets' words, and followed the 84 plans that held to their ends.
- Eight modes with a fuel line within a thousandth of a degree of its limit, on either side.
- Both sheets printed to PDF, with real page breaks, and the plan sheet as a file and at a phone's
  width.
- Saves that were cut short, from the first version, or edited to break a rule. Full storage, two
  tabs, Back to a page left earlier, Start over and Undo, odd numbers, and pressing twice.

### Bugs

1. **Next step flies and sends while it's shown as disabled, and says that it can't.**
   - Input: from a new flight, switch off the dust counter, open Plan, move the slider to 2072 and
     press Add to plan. Type 2073 in End year, without Enter. Next step is disabled, beside "The plan
     is broken, so it can't be followed." Click it.
   - Right answer: the probe stays in 2071, or else the words say beforehand that it will fly.
     The ticket asks that they say "what it will do, or why it's disabled".
   - What it did: that one click flew to 2072 and switched off the dust counter. Undo is the only
     way back.
   - An enabled button misleads too. From a new flight, enter the end year 2072, and then type 2073
     without Enter. The words say "Flies to 2072", and a click flies to 2073.
2. **While a sent order is playing, a switch's preview gives a wrong figure.**
   - Input: from a new flight, draft "16 years at 900 bit/s" and send it. At once, point at the keel
     heater, which still shows on, and then at the starboard heater, which still shows off.
   - Right answer: the first saves 4.4 W and the second costs 6.8 W, as their switches say, or else
     there's no figure while the probe is switching.
   - What it did: "Keel heater off would cost 0.0 W" and "Starboard heater on would cost 0.0 W".

### For the owner to decide

- **May a back-out start an instrument below its cold limit, with no warning?** README.md says that
  an order checks only power, but gives an extreme case, and this is an ordinary one. From a new
  flight, press Suggest and open the plan sheet. The 2086 back-out starts the camera in a bay that
  has settled at 4.9° (its limit is 8°), and the 2087 one starts the spectrometer at −8.4° (4°).
- **Should Suggest be allowed to switch the radio off?** That same plan does so from 2090 to 2092,
  and nothing can be ticked to keep it on. It can happen early too: fly to 2073, and set the end year
  to 2073 and the power reserve to 837. The mode is 1 mW short of that, and Suggest switches off the
  radio, the camera and the spectrometer.
- **README.md's question about retracing isn't a rare case.** In that first suggested plan, 12 of the
  14 back-outs go another way, since retracing would exceed the power.
- **Should a double click on Remove take two changes?** In that plan, two clicks on the 2072 change's
  Remove take the 2075 change too, whose button has moved under the pointer. There's no notice.
- **Should Ctrl+Z in End year bring dropped changes back?** In that plan, enter 2077, which drops 11
  changes, then press Ctrl+Z and leave the field. The end year is 2092 again, but only the typing was
  undone, and the 11 are still gone.
- **Should a first-version save say that it lost a year?** One that flew the first mode to 2074 opens
  in 2073 without a word, as README.md says.
