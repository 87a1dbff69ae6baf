# Line Sag and Trees

A power line that looks clear on a cool morning hangs lower on a hot afternoon. This page fits a hanging wire to field measurements, and grows the trees near it year by year. It tells a trimming planner which trees to refer to the utility, which to cut now and how far, and which can wait. It's a planning aid, and not a permit to work near a live line.

It has no server, and keeps its span in the browser. It's written in Stet, whose pages are experimental.

    stet run --watch    # serves it at http://127.0.0.1:8080, and needs Node 22.15 or later
    stet release        # writes the site to site/dist
    sh .ci/run          # proves the claims and runs the tests, which need Chromium

## One span and one tree

A first visit shows an example, whose figures are made up. From there:

1. Choose **New**, and then **An empty span**. Its wire is 12 m high at both poles and 11 m high where it was measured, and the next visit is in 4 years.
2. Under **Span**, enter 60 for "Span length", 30 for "From pole A" and 10 for "Wire was at".
3. Under **Utility figures**, enter 3 for "Clearance limit", 20 for "Expansion" and 70 for the temperature of the first condition. Remove the other three conditions.
4. Choose **Add a tree**, and then **Maple**. It stands under the middle of the span, and grows up by 0.5 m a year. Enter 6.5 for "Height".

In 2027, the work list then reads:

| Tree | Action | Intrudes | Clearance now | Cut |
|-|-|-|-|-|
| T1 Maple | Trim now | Year 2, 2029 | 3.88 m, Hot afternoon, full load | Cut to 5.37 m. Level, from the ground under its middle: 1.13 m off, 19% of the crown |

You can also drag the blue wire through your measured point, and **Outline a crown** by clicking or tracing. **Play** lowers the wire and grows the trees until the visit, and **After trimming** shows the cut trees growing back. **Export** prints the work order, or downloads the list or the span. **New** and **Open** replace the span in every tab, and the last ten that were replaced are kept under **New**.

The arrow keys move a handle by 10 cm, or 1 cm with Shift. On a corner, Enter adds another and Delete removes it. Escape calls off a drag, and Ctrl+Z undoes a change.

## What's proved, and what's only tested

The proofs cover what's concluded from the distances: each tree's year, its action, its place in the list, and that the order for a tree that's referred or on hold is never to cut it. Each proved rule below begins with **Proved**. A few others say that they're checked, and the rest are only tested. So are three things that the proved rules rely on:

- **The geometry** is compared with cases worked out by hand, and with plain models that share no code with it. Wires agree to a tenth of a millimeter, and distances to a millimeter. In wind, the model follows only the likeliest places, and the one that the page found. The spans are drawn from the whole range that the page takes, with up to three conditions, and the crowns have up to 12 corners and are up to 8 m across.
- **The cuts** are tested by reading the order's words, cutting as they say, and having the models measure what's left. That covers all of a level cut, and that a side cut is found whenever one can be made. A side cut leaves at most 2 cm to spare, and so does the cut line of a tree at 0 that's away from the poles. Beside the line, a cut line leaves under 1 cm. The share that comes off is right to 3%.
- **The way in and out** is tested by typing, drawing and reading back the screen, the printout and the CSV. Presses are tried in Chromium, with a mouse and with emulated touch. Colors were only looked at.

## The rules

### The wire

- The wire is a catenary through both ends and the measured point. If none fits, the page says why, and lists no trees.
- Its length follows its temperature, with no elasticity, so more heat or ice never lifts it. That overstates how far it moves, both down in heat and up in cold. It also overstates the sag under ice of a wire that was measured hot, so it's best to measure on a cool day.
- **Proved.** If a wire fits, there's one as measured, one for each entered condition, and no other. Each has its own temperature and swing, and the utility's expansion.
- **Proved.** Extra sag, which is for ice or creep, is added to the wire at that temperature or the wire as measured, whichever sags more.
- In wind, each point swings both ways through every angle up to the condition's "Swing", which is at most 90°. It swings round the point above it on the straight line between the wire's ends.
- **Proved.** A condition's wind also swings the wire as measured, if that sags more than its own. No tree is farther from that condition than from either wire in that wind, or from its own wire hanging still.
- Both of those wires go by the condition's name, and its button gives the sag of its own. With no extra sag, a cold wind gives no more clearance than the same wind on the wire as measured.
- The wire also hangs still everywhere between its conditions, and the picture shades all of that.

### Trees and clearances

- Every part of a crown grows *out* in all directions and *up* at the top, at rates that neither age nor a cut changes.
- "To the side" is the level distance from the still wire to the crown's nearest edge, up to 50 m left or right as seen from pole A. The whole outline is at that distance and beyond, and growing out brings it nearer. Heights are from the ground under the wire.
- A distance is the shortest one in three dimensions, to a curve that's followed to half a millimeter. It's rounded down to the centimeter. A crown touches a wire if it's under a centimeter from it.
- **Proved.** A tree's listed clearance is its least distance to any of the wires, at the survey. If the wire comes level with it between two conditions, its distance to the side counts too. The list names a condition that gives that clearance, or "Between conditions" if none does.
- **Proved.** Rounding a distance down takes off less than a centimeter, and adds at most two micrometers, for any length up to 1,000 km.
- **Proved.** No two trees in a span have the same number, and adding, changing or removing one leaves the others alone. A new tree gets the number after the highest that its span has had, even if that tree was removed.
- Numbers start at T1, and the highest is saved with the span. Undoing an addition, or going back to an older copy, can give a number out again.

### The work list

- Year 0 is the survey's. A tree that crosses the limit after 1.4 years is listed in year 2, and one that's exactly at the limit isn't inside it.
- **Proved.** Each tree is listed exactly once, with the first whole year in which it's inside the limit. If it has no year, it stays clear for 50 years from the survey.
- **Proved.** A tree is referred exactly when it was inside the limit at the survey, or is forecast to be by this year, even if it's on hold. Its order is then "Keep crews off".
- **Proved.** A tree can wait exactly when it's neither referred nor on hold, and stays clear up to and including the visit's year.
- **Proved.** Referrals come first, then trimming, then what can wait, and then holds. Each group is in order of year, and then of clearance in that year.
- A referral's remark gives its cut line, or says to measure again if it's only forecast to be inside. A tree that can wait is given no height.
- This year is the device's, or 2027 if that's not from 1990 to 2200. Everything counts from the survey, however old it is. For an earlier year's survey, that year stands in for "now", and the screen, the printout and a last column of the CSV say so, and whether the visit is overdue.
- A tree that's at 0 and isn't referred has the note "Over the wire: check the trunk" if some of its crown, as surveyed, is straight above the wire as measured.
- **Proved.** A corner that's above that wire gives such a tree the note, and no referral or tree beside the line has it.
- **Proved.** A tree has a note about the next span exactly when some of its crown, as surveyed, is past a pole.
- Notes change no answer. They follow the remark, with the trunk's first, and share its cell in the CSV. The tree's panel warns of both, and of the next span even if no wire fits.

### Cuts

- A cut line follows the wire, and shows the least that has to come off for the tree to stay clear until the visit. So does **After trimming**.
- The order is for a level cut, which takes off all of that, and more on a slope. Its height is above the ground under the middle of the crown, and is low enough even if a crew follows the slope. Measuring its depth from the top is enough too.
- A tree beside the line can instead have a side cut, which is upright and parallel to the line. That it keeps the tree clear in every year up to and including the visit's is checked on every call, and the page gives up on a side cut if none passes.
- **Proved.** A side cut is never for a tree at 0, and takes off under half the outline's width.
- **Proved.** A side cut that's found is chosen, unless a level cut can be made and takes less off. A tree that's to be trimmed then reads "Side cut", with that cut's distance from the line.
- If there's no side cut, and a level cut would leave no crown, the order is "Consider removal".

### Holds

- A tree can be put on hold as "Owner refused", "Nesting birds" or "Protected tree". A new tree has no hold.
- **Proved.** A tree is listed as on hold exactly when it has a hold and isn't referred. Its order is then "Do not cut", with its reason as the remark.
- **Proved.** A hold changes neither a tree's clearance nor its year, and nothing in a held tree's entry depends on what its cut would have been.
- Its cut line is still drawn, to show the owner, but nothing is shaded or trimmed. Lifting the hold gives its order back.
- Holds have their own tally when there are any, and gray tags that read "On hold" in place of a year. A held referral stays red, is counted only as a referral, and has a remark that starts as in "On hold: Nesting birds. Do not cut".

### Pressing and drawing

- A click, tap or drag acts on what it landed on, and whatever was typed just before is kept. A picture keeps its place and its scale until it's let go, and a drag moves its part as far as the pointer goes. Anything else that moves still gets its click, unless the pointer has slid 12 pixels or more.
- Every click or tap of an outline is in the saved crown, to a centimeter, except that one under the ground or over 80 m up is moved to that bound. A trace gives a point every 6 pixels, and one where it's let go.
- From the fourth point on, letting go within 12 pixels of the first closes an outline that has been farther away than that. A double-click removes a corner only if both clicks were on its handle.
- During an outline, **Undo** and Ctrl+Z take back its last corner, and neither Undo nor Redo changes the span. The compiler checks that there's no other way to undo or redo.
- A crown has at most 48 corners. One that's drawn with more than 24 is smoothed outward, but is never made higher or wider. A long scribble has its hollows filled in.

### The pictures

- The side view paints a tree beside the line red only while it's truly inside the limit. It then paints all that overlaps the limit from there.
- The view from above has the side cuts, and draws a crown as deep as its outline is wide. One at 0 is centered on the wire, and any other is square toward it. Only crowns that are inside the limit are red.
- Tags that would overlap move apart, each with a line to its tree. If that isn't enough, they all lose their years, and then the more urgent is on top. A clearance that would cover a smaller one moves down, and names its tree.
- The measured point's label has a solid rim, is drawn over every crown and handle, stays within the picture, and is larger on paper. At a small scale, it only shows during a drag or after zooming in, and the printout's last lines give its figures.

### Saved spans

- Whatever is typed, opened or read back from the browser is checked as the page runs. It's refused if a figure is out of range, two trees share a number, or a hold has an unknown reason.
- A span from an earlier version opens with no wind, no holds and every tree at 0. Its numbers go on from its highest tree.

## Known limits

The page leaves out trees that fall, lean or sway, limbs that break, trunks, ground that slopes across the line, other wires, poles and insulators that move, a wire that gallops or is stretched by the wind, and the next span. It also has these faults:

- Past a pole, a tree can be cut too deep, or read "Consider removal" where a level cut would do.
- A printed row can split across two sheets.
- A pinch during an outline draws corners, and a swipe that starts on the wire moves the measured point.
- The CSV lacks the warning about heat, and a survey's year in the future gets no warning.
- With the browser's storage full, **New** can lose the span.

## The code

In site/src, rules/ has the arithmetic and the claims, state/ has what the page remembers, and picture/ and panels/ draw it. press/press.stet follows one press from start to end, and package.stet lets only press/clicks pass a click on. The spec functions and the plain models look like copies of the code on purpose, so keep them apart from it.

Of Stet's parts, it uses the look, data_table, zoomable, undo, tabs, menus, toasts, tooltips, shortcuts, icons and uploads. The table is given its own body, since its usual one would leave rows off a long printout. It leaves out panes, since the picture needs the page's whole width, and dialog, since every change can be undone.
