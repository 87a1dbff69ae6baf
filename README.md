# Line Sag and Trees

A power line that looks clear on a cool morning hangs lower on a hot afternoon. This page fits a hanging wire to field measurements, grows the trees under and beside it year by year, and tells a trimming planner which to refer to the utility, which to cut now and how far, and which can wait.

It has no server, and keeps its survey in the browser. It's written in Stet, whose pages are experimental. It's a planning aid, and not a permit to work near a live line.

    stet run --watch    # serves it at http://127.0.0.1:8080, and needs Node 22.15 or later
    stet release        # writes the site to site/dist
    sh .ci/run          # proves the claims and runs the tests, which need Chromium

## Using it

1. Under **Span**, enter the span's length and the wire's height at each pole. Drag the blue wire through the point that you measured, or type that point.
2. Under **Utility figures**, enter the clearance limit, the expansion, and each condition to check, with its swing in wind. The example's figures and growth rates are made up.
3. **Outline a crown** by clicking or tracing, or **Add a tree** and drag its corners. Set how fast it grows, and how far it is to the side. If it has to be left alone, say why under **On hold**.
4. **Play** lowers the wire and grows the trees until the next visit. **After trimming** shows the cut trees growing back. The view from above follows both, and has the side cuts.
5. **Export** prints the work order, or downloads the list or the span.
6. **New** and **Open** replace the span, in every tab. The last ten that were replaced are listed under **New**, and any that you need for longer should be exported.

The arrow keys move a handle by 10 cm, or 1 cm with Shift. On a corner, Enter adds another after it, and Delete removes it. Escape calls off a drag, and Ctrl+Z undoes a change. During an outline, **Undo** and Ctrl+Z take back its last corner, if it has one, and neither Undo nor Redo changes the span.

## The rules, and how each is checked

The rules are in site/src/rules, which has no vars or views.

**Proved**

The proofs cover what's concluded from the distances, and not the distances themselves. Three things that the rules below rely on are only tested:

- The geometry: how the wire is fitted, stretched, lowered and swung, how a crown grows, how far apart the two are, and whether the wire comes level with a crown between two conditions.
- Everything about a level cut, including whether one can be made, its height, and that it's enough.
- The way in and out: that the rules get what was typed or drawn, and this year's date, and that the screen, the printout and the CSV show their answers. Of the work order's wording, only what's named below is proved.

*Wires and clearances*

- If the measurements fit a wire, there's one as measured, one for each entered condition, and no other. Each uses its own temperature and swing, and the utility's expansion. Its extra sag is added to the wire at that temperature or the wire as measured, whichever sags more. Its swing is also applied to the wire as measured, if that sags more than its own. Otherwise the measured wire hangs still.
- Wind never makes a tree look farther from the wire than it is from the still one. Nor is it farther from a windy condition than from the measured wire in that wind, if that sags more. That every angle of the swing is counted is only tested.
- A tree's listed clearance is its least distance to any of those wires, at the survey. If the wire comes level with it between two conditions, its distance to the side counts too. The list names a condition that gives that clearance, or "Between conditions" if none does.
- Rounding down takes less than a centimeter off a length of up to 1,000 km, and adds at most two micrometers.

*The work list*

- Each tree is listed exactly once, with the first whole year in which it's inside the entered limit. If it has no year, it stays clear for 50 years.
- A tree is referred exactly when it was inside the limit at the survey, or is forecast to be by this year, whether or not it's on hold. Its order is then "Keep crews off".
- A tree can wait exactly when it's neither referred nor on hold, and stays clear in every year up to and including the visit's.
- Referrals come first, then trimming, then what can wait, and then what's on hold. Each group is in order of year, and then of clearance in that year.
- A tree has a note about the next span exactly when some of its crown, as surveyed, is past a pole. Which pole it names is only tested.
- A tree at 0 that isn't referred has the note about its trunk if a corner of its crown is straight above the wire as measured. No referral has it, and nor does a tree beside the line. It's only tested that a crown gets it for an edge that's over the whole span, and that one that's nowhere above the wire doesn't.

*Side cuts*

- A side cut leaves the tree clear in every year up to and including the visit's. That's checked on every call: the page measures each cut that it proposes, and gives up on a side cut if none passes. That it finds one whenever one can be made, and cuts no deeper than it need, is only tested.
- A side cut is never for a tree at 0 to the side, and takes off under half the outline's width.
- A side cut that's found is chosen, unless a level cut can be made and takes less off. A tree that's to be trimmed then reads "Side cut", with that cut's distance from the line.

*Holds*

- A tree is listed as on hold exactly when it has a hold and isn't referred. Its order is then "Do not cut", with its reason as the remark.
- Any tree with a hold has the order "Do not cut" or "Keep crews off", and nothing in its entry depends on what its cut would have been. That the pictures shade and trim none of it is only tested.
- A hold changes neither a tree's clearance nor its year. That it changes no cut line, and that lifting it gives the order back, is only tested.

*Trees' numbers*

- No two trees in a span have the same number, and adding, changing or removing one leaves the others as they were.
- A new tree gets the number after the highest that its span has had, even if that tree was removed. That this lasts through saving is only tested. Undoing an addition, or going back to an older copy, can give a number out again.

**Only tested**

The generated spans take the slope, the length, the ends' heights, the temperatures, the expansion, the swings and the limit from the whole range that the page allows, with up to three conditions. The generated crowns have 3 to 12 corners, and are up to 8 m across. The plain models share no code with what they check.

- The wire is a catenary through both ends and the measured point, and more heat or ice never lifts it. With extra sag, it's at least that much lower at mid-span than it was measured. It's compared with textbook values, and with a plain model to a tenth of a millimeter. Which measurements are refused is tested at each bound.
- A distance is the shortest one from the grown crown to the wire. It's compared with cases worked out by hand, and with a plain search to a millimeter. It's then rounded down. Beside the line and in wind, that search covers every angle, but follows only the likeliest places, and it also measures from the place that the page found.
- A cold wind with no extra sag gives no more clearance than the same wind at the measured temperature.
- A crown at 0 with any part between two wires has a clearance of 0.00 m, and is referred. Which crowns those are is compared with the plain model's wires.
- What's left under a cut line stays clear until the visit. For a tree at 0 that's away from the poles, it then has at most 2 cm to spare. For one beside the line, every point of the line has under 1 cm.
- A level cut at the listed height, measured from the ground under the middle of the crown, is enough until the visit. So is a level cut at the listed depth below the top. So is a side cut at the listed distance, with at most 2 cm to spare. The tests read the order's words, cut as they say, and have the plain models measure what's left.
- The share of the crown that comes off is compared with a count of points, to 3%.
- Every point that's clicked or tapped above the ground, and not taken back, is in the crown that's saved, to a centimeter. So is every point that's taken from a trace.
- During an outline, Undo and Redo leave the saved span alone, by button or by key. The compiler checks that there's no other way to undo or redo.
- A press acts on what it landed on. Drags and clicks are tried after nine kinds of entry, on three widths of screen, with a mouse and with emulated touch, in Chromium.
- That the page hands the open survey to the rules, and all that it shows, saves and exports. Page tests read back the figures and the drawing, and interrupt drags and outlines. Colors, such as a hold's gray and the rim round the measured point's label, were only looked at.

**Checked as it runs**

- Each figure that's typed, and each span that's opened or read back from the browser, is refused if it's out of range. So is a span in which two trees have the same number, or one has an unknown reason for its hold.

## Trees beside the line, and wind

- **Position.** "To the side" is the level distance from the still wire to the crown's nearest edge, from 0 to 50 m, on the left or the right as seen from pole A. The crown has its whole outline at that distance and beyond, and growing out brings it nearer. Heights are from the ground under the wire.
- **Wind.** A condition's "Swing" is from 0 to 90°. Each point of its wire swings both ways, through every angle up to that, round the point straight above it on the line between the wire's ends. The wire between conditions hangs still.
- **A cold wind.** A condition's wind also swings the wire as measured, through the same angles, if that hangs lower than its own. Both wires count, and are listed under the condition's name. So a cold wind never gives more clearance than the same wind on the wire as measured, unless extra sag is entered. The sag on a condition's button is that of its own wire.
- **Clearance** is the shortest distance in three dimensions to any of those places. It reads "Between conditions" when no condition is as near, to the centimeter.
- **Side cuts.** A tree that isn't at 0 can be cut upright, parallel to the line, unless that takes off half its outline's width or more. The order is for whichever cut can be made and takes fewer meters off, or the side cut on a tie. If neither can, it's "Consider removal".
- **Older spans** open with both figures at 0, and give the answers that they did.

## Trees on hold

- **The choice** is "No", "Owner refused", "Nesting birds" or "Protected tree". New trees and those in older spans have "No", and a file with any other reason is refused.
- **No crew is ever given a cut** for a tree on hold, on screen, on paper or in the CSV. Its cut line is still drawn, to show the owner, but nothing is shaded as coming off, and **After trimming** leaves it whole.
- **A hold changes no clearance or year,** and lifting it gives back just the order that the tree would have had.
- **In the list,** it reads "On hold", "Do not cut" and its reason. Such trees come last, in the usual order, and have a tally of their own when there are any. Their tags are gray, and read "On hold" wherever a tag has a year.
- **A referral outranks a hold.** A tree on hold that was inside the limit at the survey, or is forecast to be by this year, keeps its place, its red tag and "Keep crews off", and is counted only as one to refer. Its remark gives no cut line, and starts as in "On hold: Nesting birds. Do not cut".

## What's left out

Trees that fall, lean or sway, limbs that break, trunks, ground that slopes across the line, other wires on the same poles, poles and insulators that move, a wire that gallops or is stretched by the wind, and the next span.

## What was decided where the brief is silent

- **Years.** Year 0 is the survey's. A tree that crosses the limit after 1.4 years is listed in year 2. One that's exactly at the limit isn't inside it.
- **Old surveys.** Years, clearances, cuts and the order count from the survey, however old it is. This year is the one on the device's calendar, or 2027 if that's not from 1990 to 2200. If the survey's is earlier, the screen, the printout and a last column of the CSV say so, and that the visit is overdue if its year is past too. The survey's year then stands in for "now". The forecast still ends 50 years after the survey.
- **Rounding.** Lengths are in meters. Clearances are rounded down to the centimeter, from a curve that's followed to half a millimeter.
- **Conditions.** The wire as measured counts as one. The worst is found for each tree, so a limb above the wire is measured to the highest wire. The wire also hangs everywhere between them, and the picture shades all of that. A crown touches a wire if it's under a centimeter from it.
- **Sag.** The wire's length follows its temperature, and its elasticity is left out. That overstates how far it moves, both down in heat and up in cold. Ice and creep are entered as extra sag.
- **Extra sag** is added to whichever hangs lower: the wire at that temperature, or the wire as measured. That overstates the sag of a wire that was measured hot, since none of its tightening in the cold is counted. So a tree below may be referred or cut when it needn't be, and measuring on a cool day keeps that small.
- **Presses.** A click, tap or drag acts on what it landed on, whatever was typed just before, and whatever moves meanwhile. What was typed is kept, and a drag then moves its part as far as the pointer goes. A picture keeps its place and its scale until it's let go. If anything else moves, it still gets its click, unless the pointer has slid 12 pixels or more. The page passes that click on itself, which package.stet lets just one module do.
- **Drawing an outline.** Every click or tap is kept, however near it is to another, and so is the point that closes the outline. One that's where no crown can be, under the ground or over 80 m up, is moved to that bound. A trace gives a point every 6 pixels, and one where it's let go. From the fourth point on, letting go within 12 pixels of the first closes the outline, once it has been farther away than that. A double-click removes a corner only if both clicks were on its handle.
- **Outlines.** A crown has at most 48 corners. One that's drawn with more than 24 is smoothed outward, so that no point is left out, and is never made higher or wider. A long scribble has its holes and hollows filled in.
- **Growth.** Every part of a crown grows *out* in all directions and *up* at the top, at steady rates that never slow with age or quicken after a cut.
- **Cuts.** The picture's cut line follows the wire, and shows the least that has to come off, as does **After trimming**. The work order gives a level cut, which takes off all of that, and more on a slope. Its height is above the ground under the middle of the crown, where the trunk is drawn, and is low enough even if a crew follows the slope. If such a cut would leave no crown, the order is "Consider removal". A tree that can wait is given no height, since on a slope that can be below its top.
- **Numbers.** A span remembers the highest number that it has removed, wherever it's saved. One that was saved without that goes on from its highest tree, and a new span starts at T1. Undoing an addition frees its number. An older copy of a span, from a file or from under **New**, only knows the numbers that it had when it was saved, so it can give later ones out again.
- **A referral** always reads "Keep crews off", even where neither cut could be made. It then gives the height of its cut line, unless it's on hold.
- **The side view** paints a tree beside the line red only while it's truly inside the limit. It then paints all of it that overlaps the limit from there, which may be more than is inside.
- **The view from above** draws a crown as deep as its outline is wide. One at 0 is centered on the wire, and any other is square toward it, as it's measured. A low crown can overlap the limit there and still be clear, so only those that are inside are red.
- **Tags** that would overlap are moved apart, each with a line to its tree. If that isn't enough, they all lose their years, and where there's still no room, the more urgent is on top. A clearance that would cover a smaller one moves down, and names its tree.
- **The measured point's label** has a solid rim, is drawn over every crown and its handles, and is larger on paper. It moves to stay within the picture. At a small scale, as on a phone, it only shows during a drag or after zooming in, and the printout's last lines give its figures.
- **Over the wire.** Trunks still aren't measured, and the page can't know where one really stands. So a tree that's at 0 to the side, isn't referred, and has some of its crown, as surveyed, straight above the wire as measured has the note "Over the wire: check the trunk". It's shown as the note about the next span is, and ahead of that one. It changes no clearance, year, action or cut.
- **Past a pole.** A crown that's past a pole as surveyed has a note beside its remark, and in the CSV the two share a cell.
- **No wire, no verdict.** If the measurements fit no hanging wire, the page says why, and lists no trees until they're mended.

## Stet's parts

It uses the look, data_table, zoomable, undo, tabs, menus, toasts, tooltips, shortcuts, icons, and the file button from uploads. The table is given its own body, since its usual one would leave rows off a long printout. It leaves out panes, since the picture needs the page's whole width, and dialog, since every change can be undone, and a replaced span is kept, so nothing needs a question first.
