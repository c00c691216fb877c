# Reviews

## 9 January 2027, at 19d5f99

### What was tried

All of this was on the built page in Chromium, apart from a scan of the charts' coastlines and contours.

- About 4,400 generated reports, with 914 issues and some publishing and withdrawing, against a model written from README.md and the drawn contours. The rules, depths and entries agreed, except at one position that's exactly on a contour.
- Odd numbers, dates and reporters in links, the charts' corners, and the largest reading and tide.
- A double click on Issue, Back and Undo after replaced answers, zooming and dragging, two tabs, a withdrawal after another tab had published, and a tab that was left and returned to.
- Registers of 1,000 and 3,500 Notices. With 1,000 spread over a chart, a keystroke takes 20 to 100 ms, and issuing or publishing under 0.2 s.

Each case below begins with the opening sample, "Rock on the ferry route", and an empty register.

### Bugs

**1. A chart that draws land gets a radio warning of "less water than charted".**

- **Input:** position 10.80 N 12.24 W, and a reading of 2 m. The rock dries 0.6 m. Chart 735 is the best there, and already shows "dries 0.9 m". The cards for 701 and 712 say "Land".
- **Right answer:** no warning and no entry, since no chart shows more water than was found. README.md gives a warning only for a depth that's shallower than mariners have been told, and says that a notice only makes a chart shallower. Ground that covers is deeper than land.
- **What it did:** the headline is "Yes. Warn ships by radio now.", for 712 alone. That card says "Land", and under it "the chart promises more water than there is". The warning says "LESS WATER THAN CHARTED", and the Notice inserts a drying height inside the coastlines of 701 and 712. Both can be issued.
- At 08.93 N 20.11 W with a reading of 1 m, 724 is rightly warned, but so are 712 and 713, which draw land. It only happens in the narrow strips where the coastlines differ, and errs toward alarm. An earlier ticket let a "Land" card say "Urgent warning", but that was for a position on land, which gets no verdict or draft.

**2. Issuing can leave the slider's reading off its own scale.** This is only a blemish, and the decisions are right.

- **Input:** slide "Try another reading" to its end, 15.00 m, and press Issue.
- **Right answer:** the heading, the thumb and the bars' needles all show one reading.
- **What it did:** the heading says 15.00 m, while the thumb is at the end of a scale that now stops at 10.00 m. The needles are gone, and the rock is out of the side view.

### For the owner to decide

Each of these follows README.md, and could still hurt someone. "The wreck" is at 09.92 N 13.13 W, with a reading of 9.42 m.

1. **Should a wreck be marked again once its figure has been replaced?** Issue the wreck. Then issue a shoal at 09.96 N with a reading of 7.5 m, whose entry for 724 is "Insert depth 4.9 m, replacing 6.8 m from Notice 1/2027." No chart shows the wreck now, yet reporting it again gets "No. Notice 2/2027 already covers it." That's the harm that rule 1 was added to stop. An obstruction at 9.3 m takes the wreck off in the same way. A shoal's entry could leave a wreck alone, or a replaced wreck could stop counting as marked.
2. **Should a replaced figure still spare a chart its warning?** Issue the rock at 07.95 N, then at 08.00 N with a reading of 8.9 m, and publish. Now report the rock at 07.90 N. Charts 712 and 724 wait, as showing "6.4 m by Notice 1/2027". But that figure is struck out, the one that stands is 185 m away, and 724 prints 12.6 m closer than that. With an empty register, both get a warning.
3. **Should a warning give a depth that the office knows is too deep?** Issue the rock with a reading of 7.6 m and small craft, which is a Notice of 5.0 m with no warning. Then report it at 9.07 m with ferries. The radio says "LEAST DEPTH 6.4 METRES", and the week's bulletin inserts 5.0 m and then 6.4 m at one position. The caution says that Notice 1/2027 is close by, but not that it's shallower.
4. **Should a second wreck within 100 m get its own entry?** This is README.md's open question. Issue the wreck, and report one 74 m off, at 09.96 N with a reading of 9.5 m. It gets "No. Notice 1/2027 already covers it."
5. **Should two tabs be able to use one number?** Two tabs that issued different reports at the same instant both said "Issued Notice 1/2027, with warning 1/2027.", and only one was kept. With 1,000 Notices it also happened at 10 ms apart, but not at 50 ms, so one person is unlikely to do it.

The last ticket has already settled that a warning tells mariners on all of its Notice's charts. Here's what that costs. Issue the rock dated 2015, whose warning names only 712, and then report it dated 2026. Chart 724, which ferries steer by, is never named by radio.
