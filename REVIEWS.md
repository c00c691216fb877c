# Reviews

## 9 January 2027, at 19d5f99

### What was tried

All of this was on the built page in Chromium, apart from a scan of the charts' coastlines and contours.

- About 4,400 generated reports, with 914 issues and some publishing and withdrawing, against a model written from README.md and the drawn contours. The rules, depths and entries agreed, except at one position that's exactly on a contour.
- Odd numbers, dates and reporters in links, the charts' corners, and the largest reading and tide.
- A double click on Issue, Back and Undo after replaced answers, zooming and dragging, two tabs, a withdrawal after another tab had published, and a tab that was left and returned to.
- Registers of 1,000 and 3,500 Notices. With 1,000 spread over a chart, a keystroke takes 20 to 100 ms, and issuing or publishing under 0.2 s.

Each case below begins with the opening sample, "Rock on the ferry route", and an empty register.

### Bugs

**1. A chart that draws land gets a radio warning of "less water than charted".**

- **Input:** position 10.80 N 12.24 W, and a reading of 2 m. The rock dries 0.6 m. Chart 735 is the best there, and already shows "dries 0.9 m". The cards for 701 and 712 say "Land".
- **Right answer:** no warning and no entry, since no chart shows more water than was found. README.md gives a warning only for a depth that's shallower than mariners have been told, and says that a notice only makes a chart shallower. Ground that covers is deeper than land.
- **What it did:** the headline is "Yes. Warn ships by radio now.", for 712 alone. That card says "Land", and under it "the chart promises more water than there is". The warning says "LESS WATER THAN CHARTED", and the Notice inserts a drying height inside the coastlines of 701 and 712. Both can be issued.
- At 08.93 N 20.11 W with a reading of 1 m, 724 is rightly warned, but so are 712 and 713, which draw land. It only happens in the narrow strips where the coastlines differ, and errs toward alarm. An earlier ticket let a "Land" card say "Urgent warning", but that was for a position on land, which gets no verdict or draft.

**2. Issuing can leave the slider's reading off its own scale.** This is only a blemish, and the decisions are right.

- **Input:** slide "Try another reading" to its end, 15.00 m, and press Issue.
- **Right answer:** the heading, the thumb and the bars' needles all show one reading.
- **What it did:** the heading says 15.00 m, while the thumb is at the end of a scale that now stops at 10.00 m. The needles are gone, and the rock is out of the side view.

### For the owner to decide

Each of these follows README.md, and could still hurt someone. "The wreck" is at 09.92 N 13.13 W, with a reading of 9.42 m.

1. **Should a wreck be marked again once its figure has been replaced?** Issue the wreck. Then issue a shoal at 09.96 N with a reading of 7.5 m, whose entry for 724 is "Insert depth 4.9 m, replacing 6.8 m from Notice 1/2027." No chart shows the wreck now, yet reporting it again gets "No. Notice 2/2027 already covers it." That's the harm that rule 1 was added to stop. An obstruction at 9.3 m takes the wreck off in the same way. A shoal's entry could leave a wreck alone, or a replaced wreck could stop counting as marked.
2. **Should a replaced figure still spare a chart its warning?** Issue the rock at 07.95 N, then at 08.00 N with a reading of 8.9 m, and publish. Now report the rock at 07.90 N. Charts 712 and 724 wait, as showing "6.4 m by Notice 1/2027". But that figure is struck out, the one that stands is 185 m away, and 724 prints 12.6 m closer than that. With an empty register, both get a warning.
3. **Should a warning give a depth that the office knows is too deep?** Issue the rock with a reading of 7.6 m and small craft, which is a Notice of 5.0 m with no warning. Then report it at 9.07 m with ferries. The radio says "LEAST DEPTH 6.4 METRES", and the week's bulletin inserts 5.0 m and then 6.4 m at one position. The caution says that Notice 1/2027 is close by, but not that it's shallower.
4. **Should a second wreck within 100 m get its own entry?** This is README.md's open question. Issue the wreck, and report one 74 m off, at 09.96 N with a reading of 9.5 m. It gets "No. Notice 1/2027 already covers it."
5. **Should two tabs be able to use one number?** Two tabs that issued different reports at the same instant both said "Issued Notice 1/2027, with warning 1/2027.", and only one was kept. With 1,000 Notices it also happened at 10 ms apart, but not at 50 ms, so one person is unlikely to do it.

The last ticket has already settled that a warning tells mariners on all of its Notice's charts. Here's what that costs. Issue the rock dated 2015, whose warning names only 712, and then report it dated 2026. Chart 724, which ferries steer by, is never named by radio.

## 9 January 2027, a second look, at 4e41d06

The program hasn't changed since the review above, so its bugs and questions stand. This one looked elsewhere.

### What was tried

All of this was on the built page in Chromium, apart from a scan of every printed sounding against its own chart's contours and coastline.

- 600 generated reports, with 123 issues. The sums, the distances from named places and the cards' rings were right. So were the slider's limits, at about 8,500 decisions that were typed in on either side of them.
- The whole interview by keyboard, dates and times a key at a time, numbers of up to 41 digits, odd reporters, and time zones 14 hours ahead and 11 behind.
- Copied and downloaded texts, sorting the list of charts, and withdrawing 14 Notices in turn across the register's pages.
- A register saved by the build before the last ticket, with that build still open in another tab. Storage that's blocked, or cleared from another tab.
- Scrolling, pinching and tapping on a phone, windows down to 320 by 256, dark mode and forced colors. Neither a quick double tap nor a held Enter confirms a question by accident.

Each case below begins with the opening sample, "Rock on the ferry route", and an empty register.

### Bugs

**1. A chart gets a radio warning for a depth that it already prints at that very spot.** It's small, and errs toward alarm.

- **Input:** position 07.15 N 25.40 W, and a reading of 8.05 m. That's 5.45 m below datum, exactly where chart 713 prints 2 fm 5 ft, which is 5.18 m.
- **Right answer:** 713 waits by rule 2, since it shows less water there than was found. The owner settled that a sounding from beyond a contour promises only that contour's depth, but this one is at the position itself.
- **What it did:** 713's card says "3 fm", "by the contour", and "the chart promises more water than there is". The radio warning names 713, with "LESS WATER THAN CHARTED", and the Notice says `Insert depth 2 fm 5 ft marked “R”.` Once that's issued, the chart has the same figure twice for one spot. Chart 712 is rightly warned. Dated 2010, the warning is for 713 alone.
- Five more soundings are just on the deep side of a contour that they should be inside. They're on 701 at 06.95 N 14.38 W and 11.22 N 23.73 W, on 712 at 11.21 N 24.53 W and 05.46 N 25.33 W, and on 724 at 08.77 N 11.81 W. At the first, a reading of 2.55 m inserts a drying height of 1 m where 701 prints just that. At the third, 21.6 m gets 712 a correction, though it's only 0.6 m shallower than the sounding and the margin is 1 m.

### For the owner to decide

1. **Should the headline say that a Notice "already covers" something that it doesn't give?** It follows the register's ticket, but reads as if mariners had been told. Issue the rock, and then try either of these. Both get "No. Notice 1/2027 already covers it."
   - A wreck there, with a reading of 13 m and cargo ships, which could touch it. No Notice mentions a wreck.
   - A reading of 8.6 m with small craft. That's 6.0 m and the Notice gave 6.4 m, so the file note on the same page says "Add depth 6.0 m marked “R”, where it now shows 6.4 m."
2. **Should the drawn chart show an entry's marks?** Issue a wreck at 09.92 N 13.13 W, with a reading of 9.42 m. The Notice says to mark it "Wk", but 724's sheet and card draw only a boxed 6₈, as they would for a shoal. Rule 1 was added because a sounding doesn't tell anyone that a wreck is there.
3. **Should a survey be able to settle an unconfirmed report?** Issue the rock as an unconfirmed report, which is marked "R Rep (2026)", and publish. A multibeam survey then gets "No. Notice 1/2027 already covers it.", whether it finds the same 6.4 m or 10.4 m. Either way the file note says "Keep 6.4 m", and nothing takes "Rep" off.
4. **Should a replaced report outlast 50 clicks on a chart?** Change the reading, press **New report**, and click 55 spots on the chart. Each click is a step in the history, of which Chromium keeps 50, so Back no longer reaches the typed report. README.md gives no limit.
5. **Should Copy link go by the pin?** Click the chart, and press **Copy link** within half a second. The pin has moved, but the report is still waiting for a possible double click, so the link has the old position.
