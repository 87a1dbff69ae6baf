# Line Sag and Trees

A power line that looks clear on a cool morning hangs lower on a hot afternoon. This page fits a hanging wire to field measurements, grows the trees under it year by year, and tells a trimming planner which to refer to the utility, which to cut now and how far, and which can wait.

It has no server, and keeps its survey in the browser. It's written in Stet, whose pages are experimental. It's a planning aid, and not a permit to work near a live line.

    stet run --watch    # serves it at http://127.0.0.1:8080, and needs Node 22.15 or later
    stet release        # writes the site to site/dist
    sh .ci/run          # proves the claims and runs the tests, which need Chromium

## Using it

1. Under **Span**, enter the span's length and the wire's height at each pole. Drag the blue wire through the point that you measured, or type that point.
2. Under **Utility figures**, enter the clearance limit, the expansion, and each condition to check. The example's figures and growth rates are made up.
3. **Outline a crown** by clicking or tracing, or **Add a tree** and drag its corners. Set how fast it grows.
4. **Play** lowers the wire and grows the trees until the next visit. **After trimming** shows the cut trees growing back.
5. **Export** prints the work order, or downloads the list or the span.

The arrow keys move a handle by 10 cm, or 1 cm with Shift, and Delete removes a corner. Escape calls off a drag, and Ctrl+Z undoes a change.

## The rules, and how each is checked

The rules are in site/src/rules, which has no vars or views. The proofs take the wires' shapes, the grown crowns and the distance between two of them as given, and cover what's concluded from those distances.

**Proved**

- A tree's clearance is the least of its distances over all the conditions, and the condition that's named is one that gives it. No entered condition is left out.
- Each tree is in the work list exactly once, with the first whole year in which it's inside the limit. If it has no year, it stays clear for 50 years.
- A tree is marked for referral exactly when it's inside the limit today, in any condition. So a crew is never told to trim one.
- A tree can wait exactly when it stays clear in every year up to and including the visit's.
- The list is in order of year, and then of clearance in that year. No referral comes after other work.
- No two trees have the same number.

**Only tested**

- The wire is a catenary through both ends and the measured point, and drops as it warms. It's compared with textbook values, and tried on generated spans.
- A distance is the shortest one from the grown crown to the wire. It's compared with cases worked out by hand, and with a plain search on generated crowns.
- What's left under a cut line stays clear until the visit, and a level cut at the listed height is enough. Both are tried on generated crowns and slopes.
- All that the page shows, saves and exports. Page tests read back the figures and the drawing, and interrupt drags and outlines.

## What was decided where the brief is silent

- **Years.** Year 0 is the survey's. A tree that crosses the limit after 1.4 years is listed in year 2. One that's exactly at the limit isn't inside it.
- **Rounding.** Lengths are in meters. Clearances are rounded down to the centimeter, from a curve that's followed to half a millimeter.
- **Conditions.** The wire as measured counts as one. The worst is found for each tree, so a limb above the wire is measured to the highest wire. Temperatures between the entered ones aren't checked.
- **Sag.** The wire's length follows its temperature, and its elasticity is left out. That overstates how far it moves, both down in heat and up in cold. Ice and creep are entered as extra sag.
- **Growth.** Every part of a crown grows *out* in all directions and *up* at the top, at steady rates that never slow with age or quicken after a cut.
- **One plane.** Crowns are measured as if they stood in line with the wire. Trunks, wind and the next span aren't measured.
- **No wire, no verdict.** If the measurements fit no hanging wire, the page says why, and lists no trees until they're mended.

## Stet's parts

It uses the look, data_table, zoomable, undo, tabs, menus, toasts, tooltips, shortcuts, icons, and the file button from uploads. It leaves out panes, since the picture needs the page's whole width, and dialog, since every change can be undone and so needs no question first.
