# Does this need a chart notice?

A survey boat finds a spot that's shallower than the charts say, and the office that makes those charts has to decide how quickly to tell mariners. This page asks six questions about the report. For each of five overlapping charts, it then recommends an **urgent warning** by radio, a **correction** this week, or a wait for the chart's **next edition**. It drafts the messages, and keeps a register of those that you issue.

The sea, its charts, its tide table and the office's policy are all made up. Never use it for navigation.

## The words that it uses

- **Chart datum** is the level that charts measure depths from, and the tide seldom falls below it. A boat's **reading** is measured from the surface, so the **new depth** is the reading less the height of the tide.
- A **sounding** is a depth that's printed at one spot on a chart. A **contour** is a line that joins places of the same depth.
- **Drying ground** stands above chart datum, so the sea covers it at high tide and leaves it dry at low tide. "Dries 1 m" means that it's 1 m above the datum. It isn't land, which the sea never covers.
- A **Notice to Mariners,** or just a **Notice,** tells everyone who owns a chart how to correct it. It has an **entry** for each chart that it changes, and the depth that an entry adds is an **issued figure.** Each week's Notices are published together in a **bulletin.**
- A **file note** records a depth for a chart's next edition, and tells nobody outside the office.
- A report is of a **shoal** (a shallow patch of seabed), a rock, a wreck or an **obstruction** (anything else that's in the way). An entry **marks** the last three "R", "Wk" or "Obstn", and adds "Rep" and the year if nobody has confirmed the report.
- A chart at a **larger scale** shows a smaller area in more detail. Ships steer by the **best chart,** which is the one at the largest scale that covers the spot.
- A ship's **draught** is how deep it sits in the water. A **fathom** is six feet, or about 1.83 m.

## Running it

The page has no server, and is written in Stet. These commands need Node 22.15 or later, and some of the tests need Chromium.

    stet run --watch    # serves it at http://127.0.0.1:8080
    stet test           # runs the tests
    stet prove          # proves the claims
    stet release        # writes the site to site/dist

### One report, from start to finish

Open the page, press **New report,** and give these answers. They're also those of the first sample, "Rock on the ferry route". The numbers below are for an empty register in 2027.

| Question | Answer |
|-|-|
| Where was it? | Latitude 08.00 and longitude 18.56. You could click a chart instead. |
| When was it measured? | 14 September 2026, at 10:40 UTC |
| How deep was it? | A reading of 9.07 metres, over a rock |
| How high was the tide? | 2.6 m |
| How reliable is it? | Single-beam survey, reported by "Survey launch Petrel" |
| What ships pass there? | Ferries |

The rock is 9.07 − 2.6 = 6.47 m below chart datum. That kind of survey may be 0.5 m out, and ferries need 7.5 m, so they could touch it. The verdict is "Yes. Warn ships by radio now." It follows any change that you make to the answers. Below it, each chart that covers the spot has a card.

| Chart | Shows now | New depth | Decision | Why |
|-|-|-|-|-|
| 701 | 10 m | 6 m | Correction | Ships steer by a larger-scale chart here. |
| 712 | 9.9 m | 6.4 m | Urgent warning | It promises more water than there is. |
| 713 | 3 fm | 3 fm 3 ft | Next edition | It already shows less water than was found. |
| 724 | 10.0 m | 6.4 m | Urgent warning | It promises more water than there is. |

Next come three drafts, which you can copy or download. This is the radio warning:

    DRAFT NAVIGATIONAL WARNING
    MERROW SEA. 1.1 MILES SOUTH OF THE CALF.
    CHARTS 712, 724.
    1. ROCK, LEAST DEPTH 6.4 METRES, FOUND IN 60-08.00N 021-18.56W AT 141040 UTC SEP 2026.
    2. LESS WATER THAN CHARTED. MARINERS KEEP CLEAR.

The Notice has entries for 701, 712 and 724. The one for 712 is `Insert depth 6.4 m marked “R”, replacing 9.9 m close by.` The file note is for 713, and says `Keep 3 fm, and file depth 3 fm 3 ft marked “R” with the sources.` Under the drafts, a slider shows the readings at which each decision would change.

Press **Issue.** The register now lists Notice 1/2027 as waiting, and Warning 1/2027 as in force. The new figures are drawn on their charts, and the verdict becomes "No. Notice 1/2027 already covers it."

Press **Publish the week.** The Notice goes out in the bulletin Weekly Notices 1/2027. Its warning is cancelled, and the register has a message that says so: `CANCEL NAVIGATIONAL WARNING 1/2027.`

## The rules

### Depths

- A reading can be in metres, feet or fathoms, and the tide can be above the datum or below it. All five charts share one datum, and nothing is rounded until it's printed.
- A depth is always rounded toward the shallower value. A chart gets the deepest figure that it can print without overstating the water, so drying ground is rounded higher. The charts print whole metres, metres and tenths, or fathoms and feet.
- A chart's printed depth at a spot is its nearest sounding, kept between the contours on either side of the spot. The chart **shows** the least of that and its issued figures within 100 m. A tie goes to the printed depth, and then to the earliest Notice.
- A waiting Notice with no radio warning has told nobody. If a chart would get a warning without such Notices, it's decided without them, and a caution names each that has a figure within 100 m on that chart. A Notice with a warning has told mariners on all of its charts, even one that the warning doesn't name.

### Each chart's decision

Every chart that covers the position gets exactly one decision, and no other chart gets one. A chart covers its own edges.

Ships **could touch** if the new depth, less an allowance for doubt, is under their draught plus the clearance that they keep. The allowance depends on how the depth was measured. It's used for nothing else, so an unconfirmed 8.10 m waits where the chart shows 8.1 m. A chart has a **later survey** if it was surveyed in a later year than the reading.

The first of these rules that applies decides. The page lists them under the same numbers.

| Rule | When it applies | Decision |
|-|-|-|
| 1 | A wreck or an obstruction needs marking, as described below. | Correction |
| 2 | The chart already shows that little water or less, or it draws land there. | Next edition |
| 3 | Ships could touch, but the chart has a later survey. | Correction |
| 4 | Ships could touch, but the chart is at 1:150,000 or smaller and isn't the best chart. | Correction |
| 5 | Ships could touch. | Urgent warning |
| 6 | The chart has a later survey. | Next edition |
| 7 | The new depth is 30 m or more. | Next edition |
| 8 | It's at least 0.5 m shallower where the chart shows up to 10 m, 1 m where it shows up to 30 m, or 2 m beyond that. | Correction |
| 9 | None of the others applies. | Next edition |

A sounding doesn't tell anyone that a wreck is there. So rule 1 gives an ordinary entry to a chart that already shows that little water or less, when all of these are true:

- The report is of a wreck or an obstruction, and ships could touch it.
- This is the best chart, it doesn't draw land there, and it has no later survey.
- The new depth is less than the contour on the deep side of the spot, if there is one.
- The chart has no issued figure within 100 m that marks the same thing and is no deeper. A rock's figure doesn't stand for a wreck, nor a wreck's for an obstruction. A second wreck within 100 m, and no shallower, is taken to be the same wreck.

### The verdict

- The verdict is the most urgent of the charts' decisions.
- A verdict of no names the newest Notice that already covers the report, or else says "No. It can wait for the next edition." A Notice covers a report if it's within 100 m, isn't withdrawn, is about the same kind of thing, and has no figure that's deeper than the new depth. Shoals and rocks count as one kind.
- A position that the best chart draws as land is probably a slip. It gets no yes, no no and no draft, though each chart still has its decision. A card says "Land" whenever its own chart draws land there, even if a Notice has put a figure on the spot.
- A position that's off every chart gets no decision, and the page says to pass the report on.
- A later survey raises a caution, in case the date is a slip. So does a tide that's over half a metre from the tide table.

### The drafts

- The radio warning names the charts that get a warning. The Notice has one entry for each chart that gets a warning or a correction, in order of chart number. The file note names the charts that can wait. Every draft gives the report's own position and date.
- The warning gives the new depth in metres and tenths, and again in fathoms for a chart that uses them. The Notice and the file note give each chart's own figures. For a chart that draws land, the note begins "Keep the land, and file".
- If a warned chart has an issued figure within 100 m that's shallower than its new one, the warning gets one more item just before its last, such as "ALSO FOUND WITHIN 100 METRES, LEAST DEPTH 5.0 METRES." It gives the shallowest such figure on any warned chart, rounded and worded as in the first item.
- An entry replaces its chart's earliest issued figure that's at the very same position and is deeper. Only a wreck replaces a wreck's figure, and only an obstruction replaces an obstruction's. If there's no such figure, the entry replaces the nearest sounding, provided that it's deeper and close by. That may be a sounding from a later survey.
- What's replaced is struck through, and can't be replaced again. It still counts in decisions, whether it's an issued figure or a printed sounding, since a shallower figure stands close by.

### The register

- **Issue** records the drafted Notice and any warning, and changes only their first lines. The Notice then waits to be published, and the warning is in force for just as long as it waits. File notes aren't kept.
- An issued figure is boxed in green beside its spot, with a line to it, so that what it replaces can still be read.
- **Publish the week** puts all the waiting Notices, and no others, in one bulletin. A warning that's no longer in force has a cancellation to copy.
- Notices, warnings and bulletins are each numbered from 1 in each UTC year of issue, and no number is skipped or used twice. "Newest" and "earliest" go by the order of issue, even if the clock was set back.
- Only the newest waiting Notice can be withdrawn, and then the one before it can be. It keeps its number and stays listed, and the charts are as if it had never been issued.
- No issued text ever changes, and nor does a Notice that's been published or withdrawn. **Empty the register** starts everything over. Withdrawing and emptying both ask first.
- The register stays in this browser, and is the same in every tab. **Issue** is refused if another tab has just changed what the drafts would say.
- A change that can't be saved isn't made, and the page says so. If the register can't be read, the verdict says so and goes by the printed charts, and the saved text is left alone until the register is emptied.
- A register from an earlier version still opens. If one of its Notices doesn't record what it's about, that's read from its text.

### Answers and links

- A number with more than two decimals is refused and not rounded, since "1,000" could mean two things. So is a time in the future, or a tide outside −5 to 20 m.
- The answers are kept in the page's address and nowhere else, so a reload keeps them and **Copy link** shares them. A link carries none of the register.
- If a sample, a new report or a click on a chart replaces what you typed, the browser's Back button returns to it. A double click or a double tap only zooms.
- A link that has a `north` part but no `ships` part was cut short, and is refused whole. It opens a blank report, and says why until something is answered or a sample is opened. An empty `ships=` is only a half-finished interview.
- If any other link has a missing or unknown `unit` or `feature`, the page asks for the reading again.
- In the reporter's name, control characters, line separators and marks that change the direction of text become spaces, whether the name is typed or comes from a link.

## What's proved, and what's only tested

Stet's compiler proves the *claims* that are written beside the code, and a proof covers every report and every register. The rules under "Depths", "Each chart's decision", "The verdict", "The drafts" and "The register" are proved, apart from the parts that are listed below as only tested. So are these promises:

- With the other answers unchanged, a shallower reading is never less urgent, on any chart or in the verdict. A higher tide, a less reliable method or a deeper ship is never less urgent on any chart.
- The same depth gets the same decisions in any unit, and words such as "3 fm 4 ft" mean just the figure that they stand for.
- A chart that hides a danger never waits. That's one which doesn't draw land at the spot, where the new depth is less than both what it shows and the ships' draught. If it's the best chart and has no later survey, the verdict is a warning.
- Calling a shoal a wreck or an obstruction changes no warning. All that it can do is to turn the best chart's wait into a correction.
- An entry's figure is shallower than the depth that its chart was compared with, except by rule 1. It never puts a depth inside a contour that warns of less water.
- A file note never says to keep a depth that's deeper than the new one.
- For each entry, the register records the very figure that the Notice's text gives, and what the text says that it replaces.
- A report that has just been issued needs no further notice, and the new Notice is the one that covers it. Issuing never makes a chart deeper for any report, or changes a decision more than 100 m away.
- The slider's bars give every reading its chart's decision, to a hundredth of the reading's unit.
- Nothing crashes or runs for ever in reading the answers, deciding, or working out the reasons, cautions, drafts and bars, so long as memory doesn't run out.

These have tests, but no proof:

- **What the page shows.** The proofs stop where the drawing begins. Tests read back the cards, drafts, verdict, sums, lists and charts, and one follows the example above.
- **The rules under "Answers and links",** including turning typed digits into a number and accepting every good answer.
- **The charts and the policy's numbers.** That covers which side of a coastline or a contour a position is on, when a sounding is close enough to be replaced, and the charts' limits. It also covers the draughts, the allowances for doubt and the tide table.
- **Which of rules 3 to 9 a card names.** The decision itself is proved, and so is the choice of rule 1.
- **The wording.** That covers how a position, a date and a time are written, the distance from a named place, marks such as "Wk", and that a draft gives no other depth. It also covers the reasons and the caution about the tide.
- **That the verdict misses no Notice that covers the report.** It's proved that one which it names does cover it.
- **That the charts follow the register exactly.** It's proved that each entry gives its chart a figure at the report's position, no deeper than was found. It's only tested that this is the recorded figure, that it strikes out what was recorded, and that it stays once it's published and goes if it's withdrawn.
- **The register's texts and storage.** That covers a bulletin's layout, the list of what's been issued, saving and reading back, older registers, several tabs, and storage that's full or damaged.

The answers' ranges and a saved register's numbering are checked each time that they're read. Nothing that's proved relies on any other check at run time.

## Limits

- Each chart is judged alone, so one can be warned of a depth that a larger-scale chart already shows.
- A reading that's 1 cm shallower than an issued figure can be warned again, while the first warning stays in force.
- An entry that comes with a warning can be deeper than the figure of a waiting Notice that had none, so it doesn't always make the chart shallower.
- Nothing takes "Rep" off, or makes a chart deeper.
- Six soundings are just on the deep side of their own contour, which overrules them.
- An issued figure is drawn without its marks, such as "Wk". Where there's no room, issued figures overlap.
- Issuing can leave the slider's reading off its scale.
- Back reaches only the last 50 steps, and each click on a chart is one.
- Copy link gives the old position for half a second after a click on a chart.
- A browser has no lock on its storage. Of two changes that are made within a few milliseconds in different tabs, one can be lost, and two Notices can be given the same number.
- The rule on replacing is proved of each Notice as it's issued. One from an earlier version may have struck out a figure up to 100 m from its own, or a wreck's or an obstruction's figure for something else. That figure stays struck through, and can still spare a chart its warning or its mark.
- Stet's pages are experimental, and this one has only been tried in Chromium.

## The code

| In site/src | What's there |
|-|-|
| rules | The answers, depths, charts and policy, and all that's decided from them. `decisions` decides for one chart, `outcomes` gives the verdict, and `entries` says what a Notice changes. `urgency` and `issuing` have only proofs. |
| sea | The seabed, and the contours and soundings that are taken from it when the page is built |
| words | The drafts, reasons and cautions |
| register | The register and its views. `papers` has what's saved in it, `register` has the ways that it can change, and `keeping` has its storage. |
| interview, chart, results, handbook | The other views, each with its styles beside it |
| app.stet | The rest of the state |

The code calls an issued figure an `Amendment`, and its `Figure` is any depth as a chart prints it. Only a chart `covers` anything there, and a Notice `accounts_for` a report. Tests sit beside their subject, and share the steps in steps.tests and the reports in rules/fixtures.tests. A claim, a spec function or a test's model may look like the code that it checks. Keep them apart, since one slip would otherwise change both.

The page uses Stet's look, icons, tabs, toasts, dialog, zoomable, gestures and data_table. The register has data_table's pagination but isn't a table, since each item is a whole text to read. It's saved with `Storage` and not a slot or records, since a change mustn't show unless it was saved. The decisions are cards and not a data_table, since each is built round a piece of its chart. The questions aren't tabs, since each shows its answer while it's closed. Undo is a toast and the browser's history, and not extra/undo, since only replacing answers needs it.
