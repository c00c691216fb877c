# Does this need a chart notice?

A boat reports a shallow spot. This page interviews you as a hydrographer would, and decides for each of five overlapping charts whether the depth needs an **urgent warning**, a **correction**, or only the **next edition**. Then it drafts the notices.

The sea, its charts, its tide table and the office's policy are all made up. Never use it for navigation.

## Using it

It opens on a sample report. Try the others, or press **New report** and answer six questions: where (click a chart), when, how deep, how high the tide was, how reliable the reading is, and what ships pass. The verdict follows each change. Below it are a card for each chart, the drafts to copy or download, a slider that shows where each decision would change, and the policy itself.

The answers are kept in the page's address and nowhere else, so a reload keeps them and **Copy link** shares them.

It's written in Stet, whose pages are experimental. It has no server, and has only been tried in Chromium. These commands need Node 22.15 or later, and some tests need Chromium.

    stet run --watch    # serves it at http://127.0.0.1:8080
    stet test           # runs the tests
    stet prove          # proves the claims
    stet release        # writes the site to site/dist

## The rules that it keeps

These are proved for every report, in site/src/rules.

- **Depths are rounded toward the shallower value.** The tide is taken off the reading exactly, whether that's in metres, feet or fathoms. The figure for a chart is never deeper than the result, and in water under 20 m it's within that chart's finest step. Ground that dries is rounded higher. Turning a figure into words is only tested.
- **Every chart that covers the position gets exactly one decision,** and no other chart gets one. A chart's edge counts as covered.
- **With the other answers unchanged, a shallower reading is never less urgent,** on any chart. Nor is a higher tide, a less reliable method or a deeper ship.
- **A hidden danger never waits for the next edition.** That's a depth which is less than both the charted depth and the ships' draught. It gets a warning on any chart at a larger scale than 1:150,000 that wasn't surveyed in a later year than the reading.
- **A warning or a correction is only given for a depth that's shallower than charted,** and a warning only if ships could touch.
- **The search for the reading at which a decision changes is exact,** to a hundredth of the reading's unit. Making the slider's bars from it is only tested.

The charted depth in those rules is the nearest sounding, or the contour at the position if that's deeper. That choice is proved, but making the soundings and finding the contour are only tested. The proofs about decisions assume that deciding doesn't panic, which is tested on generated reports.

The rest is only tested: when a harmless change earns a correction, how typed text is read, the notices' wording, the tide table, the links, and all that the page draws. Page tests read back its figures, lists and drawings.

## Where the brief was silent

- All five charts share one datum, but print depths in three ways. Decisions use the depth before it's rounded.
- The allowance for doubt counts toward whether ships could touch. It doesn't change the printed depth, or the comparison with the chart. So a doubtful reading that matches the chart needs no notice.
- A chart that was surveyed in a later year than the reading never gets a warning. It gets a correction for a danger, and otherwise waits. The page points this out, in case the date is a slip.
- A position on land, or a tide that's over half a metre from the table, still gets its decisions, with a caution. A position off every chart gets none, and the page says to pass the report on.
- A number with more than two decimals is refused and not rounded, since "1,000" could mean two things. So is a time in the future, or a tide outside −5 to 20 m.
- Each chart is named in just one draft. The correction that would follow a warning isn't drafted.

## The code

| In site/src | What's there |
|-|-|
| rules | Depths, rounding, the charts, the policy and the answers, with their claims |
| sea | The seabed, and the contours and soundings that are taken from it when the page is built |
| words | The notices, reasons and cautions |
| interview, chart, results, handbook | The views, each with its styles beside it |
| app.stet | The state |

It uses Stet's look, icons, tabs, toasts, zoomable and data_table. The decisions are cards and not a data_table, since each is built round a piece of its chart. The questions aren't tabs, since each shows its answer while it's closed. Undo is a toast and not extra/undo, since only replacing a whole report needs it.
