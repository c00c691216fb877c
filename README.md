# Does this need a chart notice?

A boat reports a shallow spot. This page interviews you as a hydrographer would, and decides for each of five overlapping charts whether the depth needs an **urgent warning**, a **correction**, or only the **next edition**. Then it drafts the notices, and keeps a register of those that you issue.

The sea, its charts, its tide table and the office's policy are all made up. Never use it for navigation.

## Using it

It opens on a sample report. Try the others, or press **New report** and answer six questions: where (click a chart), when, how deep, how high the tide was, how reliable the reading is, and what ships pass. The verdict follows each change. Below it are a card for each chart, the drafts to copy, download or issue, a slider that shows where each decision would change, the register, and the policy itself.

The answers are kept in the page's address and nowhere else, so a reload keeps them and **Copy link** shares them. If a sample, a new report or a click on a chart replaces what you typed, the browser's Back button returns to it. A double click or a double tap only zooms.

A link that has `north` but no `ships` part was cut short, and is refused whole. It opens a blank report, and says so until something is answered or a sample is opened. An empty `ships=` is only a half-finished interview. In any link that isn't refused, even that one, a unit or a feature that's missing or unknown has the reading asked again. Control characters, line separators and marks that change the direction of text become spaces in the reporter, whether it's typed or comes from a link.

It's written in Stet, whose pages are experimental. It has no server, and has only been tried in Chromium. These commands need Node 22.15 or later, and some tests need Chromium.

    stet run --watch    # serves it at http://127.0.0.1:8080
    stet test           # runs the tests
    stet prove          # proves the claims
    stet release        # writes the site to site/dist

## Wrecks and obstructions

A sounding doesn't tell anyone that a wreck is there. So rule 1 of the policy gives a chart a correction, though it already shows that little water or less, when all of these are true:

- The report is of a wreck or an obstruction, and ships could touch it.
- It's the largest-scale chart that covers the position, doesn't draw land there, and wasn't surveyed in a later year than the reading.
- The new depth is less than the chart's contour on the deep side of the position, if it has one.
- No Notice has marked it there yet. One has if it put a figure on that chart within 100 m, for the same kind of feature, that's no deeper than the new depth. So a rock's figure doesn't stand for a wreck, nor a wreck's for an obstruction. As with depths, a waiting Notice and a replaced figure count, and a withdrawn Notice doesn't.

The entry is an ordinary one, with the report's own rounded depth and marks. Once it's issued, the chart waits by rule 2. A second wreck within 100 m, and no shallower, is the same wreck.

## The register

- **Issuing.** **Issue** records the drafted Notice, which then waits for publication, and any radio warning, which is in force while its Notice waits. Notices, warnings and bulletins are each numbered from 1 in each UTC year of issue. Only a draft's first line changes. File notes aren't kept.
- **Deciding.** Each entry puts its rounded figure on its own chart. A chart's depth is the least of its printed depth and its issued figures within 100 m. Ties go to the printed depth, and then to the earliest Notice.
- **Covering.** A Notice covers a report if it's within 100 m and isn't withdrawn, it's of the same kind of feature, and none of its figures is deeper than the new depth. Shoals and rocks count as one kind. A verdict of no names the newest Notice that covers the report, and if there's none it says "No. It can wait for the next edition."
- **A waiting Notice with no radio warning has told nobody.** A chart that would get a warning without such Notices is decided without them, and a caution names each that has a figure within 100 m on that chart.
- **Less water close by.** If a warned chart has an issued figure within 100 m that's shallower than its new figure, the warning gets one more item, just before its last: "ALSO FOUND WITHIN 100 METRES, LEAST DEPTH 5.0 METRES." That's the shallowest such figure on any warned chart, in metres and tenths, rounded toward the shallower value. Ground that dries is worded as in the first item.
- **Replacing.** An entry replaces its chart's earliest issued figure that's at the report's own position and deeper than its own. Only a wreck replaces a wreck's figure, and only an obstruction replaces an obstruction's. If there's no such figure, it replaces the nearest printed sounding, if that's deeper and close by. What's replaced is struck through and can't be replaced again, but still counts in decisions. That goes for a printed sounding too, since a shallower figure stands close by.
- **Notices already issued keep what they replaced.** One from an earlier version of the page may have struck out a figure up to 100 m from its own, or a wreck's or an obstruction's for something else. That figure stays struck through, and can still spare a chart its warning or its mark.
- **Publishing.** **Publish the week** puts all the waiting Notices in one bulletin, and cancels their warnings. A cancelled warning has a message to copy.
- **Mistakes.** Only the newest waiting Notice can be withdrawn. It keeps its number and stays listed, its warning is cancelled, and the charts are as if it had never been issued. **Empty the register** starts everything over. Both ask first.
- **Keeping.** The register stays in this browser, and is the same in every tab. Links don't carry it. Each Notice records what it's of, and one that was saved before that goes by its own text. A change that can't be saved isn't made, and the page says so. If the register can't be read, the verdict says so and goes by the printed charts, and the saved text is left alone until the register is emptied.

## The rules that it keeps

These are proved for every report, whatever the register holds. The proofs have limits, which are listed after the rules. The claims are in site/src/rules, and beside the code for the register, soundings, contours, drafts, cautions and bars.

### Depths

- **The tide is taken off the reading exactly,** in metres, feet or fathoms, and whether the tide is above the datum or below it.
- **Depths are rounded toward the shallower value.** A chart gets the deepest figure that it can print without overstating the water, so ground that dries is rounded higher. Words such as "3 fm 4 ft" or "6.7 metres" mean just that figure, and say whether it dries.
- **Each chart is compared with its own depth.** That's its nearest sounding, kept between the contours on either side of the position, or a shallower issued figure within 100 m. A figure still counts after it's been replaced. For a warning, a waiting Notice that had no radio warning doesn't count.

### Decisions

- **Every chart that covers the position gets exactly one decision,** and no other chart gets one. A chart's edge counts as covered.
- **With the other answers unchanged, a shallower reading is never less urgent,** on any chart or in the verdict. A higher tide, a less reliable method or a deeper ship is never less urgent on any chart. The same depth gets the same decisions in any unit.
- **A chart that draws land at the position waits by rule 2, whatever the report.** So it gets no warning and no entry, and its line in the file note begins "Keep the land, and file". The next four rules are about the other charts.
- **A hidden danger never waits for the next edition.** That's a depth which is less than both the chart's depth and the ships' draught. If the largest-scale chart hides it, the verdict is a warning, unless that chart was surveyed in a later year than the reading. A later survey always raises a caution.
- **A chart gets a warning exactly when** the new depth is less than the chart's, ships could touch, it wasn't surveyed in a later year, and it isn't an overview of a better chart. Any other depth that's less than the chart's, and that ships could touch, gets a correction.
- **A depth that ships clear gets a correction exactly when** it's shallower than the chart's by the policy's margin, it's under 30 m, and the chart wasn't surveyed in a later year.
- **Rule 1 applies exactly on the terms under "Wrecks and obstructions".** No other rule gives a correction for a depth that the chart already shows.
- **Calling a shoal a wreck or an obstruction never makes a chart's decision less urgent, or changes which charts get a radio warning.** All that it can change is a wait on the largest-scale chart.
- **A position on land never gets a yes, a no or a draft,** whatever the reading. It's on land when the largest-scale chart there draws it inside its coastline, and drying ground isn't land. Each chart still has its decision. This is the only exception to the rules here about the verdict and the drafts.
- **The slider's bars give every reading its chart's decision,** to a hundredth of the reading's unit.

### Drafts

- **Each draft names just the charts that need it.** The radio warning names those that get a warning, and the file note those that can wait. The Notice to Mariners has one entry for each chart that gets a warning or a correction, in order of chart number. So a warning always comes with a Notice.
- **The drafts give the rounded depths.** The radio warning has metres and tenths, and also fathoms for a chart that's in fathoms. The Notice and the file note have each chart's own figures, old and new, though land has no old one.
- **A warning gives the shallowest issued figure within 100 m that's less than a warned chart's new one,** and has no such item if there's none.
- **Every draft gives the report's own position and date.**
- **An entry's figure is shallower than the depth that its chart was compared with,** unless it marks a wreck or an obstruction by rule 1. That doesn't always make the chart shallower, since with a warning the entry may be deeper than the figure of a waiting Notice that had none.
- **An entry never replaces a sounding or an issued figure with a deeper one,** or puts a depth inside a contour that warns of less water. It replaces what "The register" says, and nothing is replaced twice.
- **An issued figure is replaced only by a shallower one at its own position, and a wreck's or an obstruction's only by its own kind.** That's proved of each Notice as it's issued, and not of those that an earlier version saved.
- **A file note never says to keep a depth that's deeper than the new one.**

### Issuing

- **A report that has just been issued needs no further notice.** Issuing never makes a chart's depth deeper for any report, or changes a decision more than 100 m away.
- **The headline names only a Notice that covers the report.** Just after issuing, that's the new one.
- **Until the register is emptied, no number is skipped or used twice, and no issued text changes.** An issued text is its draft with a new first line. This is proved of one register, so two tabs that issue at the same instant can still be given one number, and only one of their Notices is kept.
- **Every published Notice belongs to exactly one bulletin.** Publishing takes just the Notices that wait. Only the newest of those can be withdrawn, and a published or withdrawn one never changes again.
- **A warning is in force exactly while its Notice waits,** and has a cancellation after that.
- **Nothing is withdrawn or emptied until it's been confirmed.**

It's also proved that **nothing panics or runs for ever** in reading the answers, deciding, or working out the reasons, cautions, drafts and bars, so long as memory doesn't run out.

### What's only tested

The rules above rest on these, which have tests but no proof.

- **What the page shows.** The proofs stop where a view begins. Page tests read back the cards, drafts, verdict, sums, lists and drawings.
- **Reading the answers:** turning typed digits into a number, accepting good answers, cleaning the reporter, the links, and getting replaced answers back.
- **The charts and the policy's numbers:** which side of a drawn coastline or contour a position is on, when a sounding is close enough to be replaced, the charts' limits, the draughts, the allowances for doubt and the tide table.
- **The wording.** That includes how a position, a date and a time are written out, the distance from a named place, marks such as "Wk" and "Rep (2026)", and that a draft gives no other depth. Tests read these back out of the finished drafts. It also includes the reasons, the caution about the tide, and that the headline passes over no newer Notice that covers the report.
- **That the charts get what a Notice says.** It's proved that issuing records a figure for each entry, at the report's position and no deeper than was found. It's only tested that this is the figure in the Notice's text, that it strikes out what the text names, and that it stays on the chart once it's published.
- **The register's texts and storage:** that a bulletin has its Notices whole, that the list has every item, saving and reading back, finding the feature in an older Notice's text, several tabs, and storage that's full or damaged.

The answers' ranges and a saved register's numbering are checked each time that they're read. No rule above relies on any other check at run time.

## Where the brief was silent

- All five charts share one datum, but print depths in three ways. Decisions use the depth before it's rounded.
- The allowance for doubt counts toward whether ships could touch. It doesn't change the printed depth, or count against the chart: an unconfirmed 8.10 m waits where the chart shows 8.1 m.
- A chart that was surveyed in a later year than the reading never gets a warning. It gets a correction for a danger, which may replace a newer, deeper sounding, and otherwise waits. The page points out the later survey, in case the date is a slip.
- A card says "Land" if its own chart draws land there, even where a larger-scale chart doesn't, or a Notice has put a figure there.
- A tide that's over half a metre from the table still gets its decisions, with a caution. A position off every chart gets none, and the page says to pass the report on.
- A number with more than two decimals is refused and not rounded, since "1,000" could mean two things. So is a time in the future, or a tide outside −5 to 20 m.
- A Notice with a radio warning has told mariners on all of its charts, even one that the warning doesn't name.
- Once a Notice is withdrawn, the one that waited before it is the newest, and can be withdrawn in turn. Newest and earliest go by the order of issue, even if the clock was set back.
- **Issue** is refused if another tab has just changed what the drafts would say. A browser has no lock on its storage, so of two changes within a few milliseconds in different tabs, one could be lost.
- An issued figure is boxed in green beside its spot, with a line to it, so that what it replaces can still be read. Where there's no room, figures overlap.

## Limits

- Issuing can leave the slider's reading off its scale.
- Six soundings are just on the deep side of their own contour, which overrules them.
- An issued figure is drawn without its marks, such as "Wk".
- Nothing takes "Rep" off, or makes a chart deeper.
- Back reaches only the last 50 steps, and each click on a chart is one.
- Copy link gives the old position for half a second after a click on a chart.
- Each chart is judged alone, so one can be warned of a depth that a larger-scale chart already shows.
- A reading that's 1 cm shallower than an issued figure can be warned again, while the first warning stays in force.

## The code

| In site/src | What's there |
|-|-|
| rules | Depths, rounding, the charts, the policy and the answers, with their claims |
| sea | The seabed, and the contours and soundings that are taken from it when the page is built |
| words | The notices, reasons and cautions |
| register | The register with its claims, its storage and its views |
| interview, chart, results, handbook | The views, each with its styles beside it |
| app.stet | The rest of the state |

It uses Stet's look, icons, tabs, toasts, dialog, zoomable, gestures and data_table. The register has data_table's pagination but isn't a table, since each item is a whole text to read. It's saved with `Storage` and not a slot or records, since a change mustn't show unless it was saved. The decisions are cards and not a data_table, since each is built round a piece of its chart. The questions aren't tabs, since each shows its answer while it's closed. Undo is a toast and the browser's history, and not extra/undo, since only replacing answers needs it.
