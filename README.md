# Does this need a chart notice?

A boat reports a shallow spot. This page interviews you as a hydrographer would, and decides for each of five overlapping charts whether the depth needs an **urgent warning**, a **correction**, or only the **next edition**. Then it drafts the notices, and keeps a register of those that you issue.

The sea, its charts, its tide table and the office's policy are all made up. Never use it for navigation.

## An open question

**When does a chart already show a wreck?** As its ticket words it, rule 1 would ask for the same Notice again as soon as that was issued, for ever. A report that has just been issued needs no further notice, so the rule has the exception that's given below. That reaches 100 m, as issued figures do everywhere else. So a second wreck that's within 100 m of an issued one, and no shallower, is taken to be the same wreck. Should it get its own entry?

## Using it

It opens on a sample report. Try the others, or press **New report** and answer six questions: where (click a chart), when, how deep, how high the tide was, how reliable the reading is, and what ships pass. The verdict follows each change. Below it are a card for each chart, the drafts to copy, download or issue, a slider that shows where each decision would change, the register, and the policy itself.

The answers are kept in the page's address and nowhere else, so a reload keeps them and **Copy link** shares them. If a sample, a new report or a click on a chart replaces what you typed, the browser's Back button returns to it. A double click or a double tap only zooms.

A link that has `north` but no `ships` part was cut short, and is refused whole. It opens a blank report, and says so until something is answered or a sample is opened. An empty `ships=` is only a half-finished interview. In any link that isn't refused, even that one, a unit or a feature that's missing or unknown has the reading asked again. Control characters, line separators and marks that change the direction of text become spaces in the reporter, whether it's typed or comes from a link.

It's written in Stet, whose pages are experimental. It has no server, and has only been tried in Chromium. These commands need Node 22.15 or later, and some tests need Chromium.

    stet run --watch    # serves it at http://127.0.0.1:8080
    stet test           # runs the tests
    stet prove          # proves the claims
    stet release        # writes the site to site/dist

## Wrecks and obstructions

A sounding doesn't tell anyone that a wreck is there. So rule 1 of the policy gives a chart a correction, though it already shows that little water or less, when all of these are true:

- The report is of a wreck or an obstruction, and ships could touch it.
- It's the largest-scale chart that covers the position, and wasn't surveyed in a later year than the reading.
- The new depth is less than the chart's contour on the deep side of the position, if it has one.
- No Notice has marked it there yet. One has if it put a figure on that chart within 100 m, for the same kind of feature, that's no deeper than the new depth. So a rock's figure doesn't stand for a wreck, nor a wreck's for an obstruction. As with depths, a waiting Notice and a replaced figure count, and a withdrawn Notice doesn't.

The entry is an ordinary one, with the report's own rounded depth and marks. Once it's issued, the chart waits by rule 2. If the verdict is then no, and no chart's depth is an issued figure, the headline names the Notice that marked it: the shallowest, and the earliest on a tie.

## The register

- **Issuing.** **Issue** records the drafted Notice, which then waits for publication, and any radio warning, which is in force while its Notice waits. Notices, warnings and bulletins are each numbered from 1 in each UTC year of issue. Only a draft's first line changes. File notes aren't kept.
- **Deciding.** Each entry puts its rounded figure on its own chart. A chart's depth is the least of its printed depth and its issued figures within 100 m. Ties go to the printed depth, and then to the earliest Notice. If the verdict is no and some chart's depth is an issued figure, the headline names that Notice, going by the largest-scale such chart.
- **A waiting Notice with no radio warning has told nobody.** A chart that would get a warning without such Notices is decided without them, and a caution names each that has a figure within 100 m on that chart.
- **Replacing.** An entry replaces its chart's nearest issued figure within 100 m that's deeper than its own, the earliest on a tie. Failing that, it replaces the nearest printed sounding, if that's deeper and close by. What's replaced is struck through and can't be replaced again, but still counts in decisions.
- **Publishing.** **Publish the week** puts all the waiting Notices in one bulletin, and cancels their warnings. A cancelled warning has a message to copy.
- **Mistakes.** Only the newest waiting Notice can be withdrawn. It keeps its number and stays listed, its warning is cancelled, and the charts are as if it had never been issued. **Empty the register** starts everything over. Both ask first.
- **Keeping.** The register stays in this browser, and is the same in every tab. Links don't carry it. Each Notice records what it's of, and one that was saved before that goes by its own text. A change that can't be saved isn't made, and the page says so. If the register can't be read, the verdict says so and goes by the printed charts, and the saved text is left alone until the register is emptied.

## The rules that it keeps

These are proved for every report, whatever the register holds. The claims are in site/src/rules, and beside the code for the register, soundings, contours, drafts, cautions and bars.

- **The tide is taken off the reading exactly,** whether the reading is in metres, feet or fathoms, and whether the tide is above the datum or below it. The report holds the numbers that were read from the answers. Reading a number from its typed digits is only tested.
- **Depths are rounded toward the shallower value.** A chart's figure is the last of its steps that isn't deeper than the depth, so ground that dries is rounded higher. Its words, such as "3 fm 4 ft" or "6.7 metres", read back as just that figure, and say whether it dries.
- **The drafts give those figures.** The radio warning has the depth in metres and tenths, and in fathoms for a chart that's in fathoms. The Notice and the file note have each chart's own figure, and round the old depth by the same rule. That no other line gives a depth is only tested, by reading every depth back out of the finished text.
- **Every draft gives the report's own position and date.** The helpers that write out a position, and the date in the Notice and the file note, are only tested. So are the time of day, the distance from a named place, and the year in "Rep (2026)". Tests read all of these back out of each kind of draft, for every feature, unit, method and month.
- **Every chart that covers the position gets exactly one decision,** and no other chart gets one. A chart's edge counts as covered.
- **Every chart in a radio warning has exactly one entry in the Notice to Mariners,** so a warning always comes with a Notice. The Notice has an entry for each chart that gets a warning or a correction, in order of chart number. The radio warning names just the charts that get a warning, and the file note just those that can wait.
- **A position on land never gets a yes, a no or a draft,** whatever the reading. That's the only exception to these rules about the verdict and the drafts. A position is on land when the largest-scale chart that covers it draws it inside its coastline, and drying ground isn't land. The page says to check the position, and each chart keeps its card and its decision. Which side of the drawn coastline a position is on is only tested.
- **With the other answers unchanged, a shallower reading is never less urgent,** on any chart or in the verdict. On any chart, nor is a higher tide, a less reliable method or a deeper ship. The same depth gets the same decisions in any unit.
- **Each chart is compared with its own depth.** Its printed depth is its nearest sounding, kept between the contours that it draws on either side of the position. So between two contours, a sounding from beyond the shallower one promises only that contour's depth. Its issued figures within 100 m count too, with the ties and the one exception that are given above. Which side of a drawn line a position is on is only tested.
- **A hidden danger never waits for the next edition.** That's a depth which is less than both the charted depth and the ships' draught. If it's hidden on the largest-scale chart there, the verdict is a warning, unless that chart was surveyed in a later year than the reading. A Notice that has told nobody makes no difference to that. A later survey always raises a caution.
- **A chart gets a warning exactly when** the depth is shallower than mariners have been told, ships could touch, it wasn't surveyed in a later year, and it isn't an overview of a better chart. Any other danger that it hides gets a correction. A harmless depth gets one just when it's shallower than charted by the policy's margin, is under 30 m, and isn't overruled by a later survey.
- **A chart gets a correction by rule 1 exactly on the terms that are given above.** No other rule gives one for a depth that the chart already shows.
- **Calling a shoal a wreck or an obstruction never makes a chart's decision less urgent, or changes which charts get a radio warning.** It can only change a wait on the largest-scale chart.
- **A notice only makes a chart shallower, unless it marks a wreck or an obstruction by rule 1.** Even then it never replaces a sounding or an issued figure with a deeper one, or puts a depth inside a contour that warns of less water. A file note never says to keep a depth that's deeper than the new one.
- **An entry replaces the figure that the rule above gives it,** and never anything that's already replaced. That the register records the same one as the text names is only tested.
- **A report that has just been issued needs no further notice.** Issuing never makes a chart's depth deeper for any report, or changes a decision more than 100 m away.
- **Until the register is emptied, no number is skipped or used twice, and no issued text changes.** An issued text is its draft with a new first line. Only the newest waiting Notice can be withdrawn. Saving the register and reading it back are only tested, as is finding the feature in the text of a Notice that was saved without one, and its numbers are checked each time that it's read.
- **Every published Notice belongs to exactly one bulletin.** Publishing takes just the Notices that wait, and a published or withdrawn one never changes again. That the bulletin's text has them whole is only tested.
- **A warning is in force exactly while its Notice waits,** and has a cancellation after that. That the list has every item, from the newest, is only tested.
- **Nothing is withdrawn or emptied without a yes.**
- **The slider's bars give every reading its chart's decision,** to a hundredth of the reading's unit.
- **Nothing panics or runs for ever** in making the report from the answers, deciding, or working out the reasons, cautions, drafts and bars. Like any proof, that assumes that memory doesn't run out.

The proofs stop where a view begins. Page tests read back the figures, lists and drawings, and compare the cards, drafts and verdict with the rules in each unit. The claims take the charts' limits, the draughts and the allowances from the code's own tables, so only tests check those numbers.

Also only tested: that good answers are accepted, the wording of the drafts and the reasons, which Notice the headline names if several have marked a wreck, the page's working in centimetres as it's written out, when a sounding is close enough to be replaced, the tide table, the other cautions, the links, getting replaced answers back, cleaning the reporter, and what happens with several tabs or with storage that's full or damaged. The answers' ranges and a saved register are checked as they're read, and no rule above relies on any other check at run time.

## Where the brief was silent

- All five charts share one datum, but print depths in three ways. Decisions use the depth before it's rounded.
- The allowance for doubt counts toward whether ships could touch. It doesn't change the printed depth, or count against the chart: an unconfirmed 8.10 m waits where the chart shows 8.1 m.
- A chart that was surveyed in a later year than the reading never gets a warning. It gets a correction for a danger, which may replace a newer, deeper sounding, and otherwise waits. The page points out the later survey, in case the date is a slip.
- A card says "Land" if its own chart draws land there, even where a larger-scale chart doesn't, or a Notice has put a figure there.
- A tide that's over half a metre from the table still gets its decisions, with a caution. A position off every chart gets none, and the page says to pass the report on.
- A number with more than two decimals is refused and not rounded, since "1,000" could mean two things. So is a time in the future, or a tide outside −5 to 20 m.
- A Notice with a radio warning has told mariners on all of its charts, even one that the warning doesn't name.
- Once a Notice is withdrawn, the one that waited before it is the newest, and can be withdrawn in turn. Newest and earliest go by the order of issue, even if the clock was set back.
- **Issue** is refused if another tab has just changed what the drafts would say. A browser has no lock on its storage, so of two changes within a few milliseconds in different tabs, one could be lost.
- An issued figure is boxed in green beside its spot, with a line to it, so that what it replaces can still be read. Where there's no room, figures overlap.

## The code

| In site/src | What's there |
|-|-|
| rules | Depths, rounding, the charts, the policy and the answers, with their claims |
| sea | The seabed, and the contours and soundings that are taken from it when the page is built |
| words | The notices, reasons and cautions |
| register | The register with its claims, its storage and its views |
| interview, chart, results, handbook | The views, each with its styles beside it |
| app.stet | The rest of the state |

It uses Stet's look, icons, tabs, toasts, dialog, zoomable, gestures and data_table. The register has data_table's pagination but isn't a table, since each item is a whole text to read. It's saved with `Storage` and not a slot or records, since a change mustn't show unless it was saved. The decisions are cards and not a data_table, since each is built round a piece of its chart. The questions aren't tabs, since each shows its answer while it's closed. Undo is a toast and the browser's history, and not extra/undo, since only replacing answers needs it.
