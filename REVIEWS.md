# Reviews

## 2027-01-09, of commit 89ddef4

The plain span below is TICKET.md's: 60 m and level, 12 m high at both poles and 11 m at mid-span at 10 °C, with an expansion of 20, a limit of 3 m, a visit in 4 years, and Hot at 70 °C. Points are (along, up), in meters.

### What was tried

All of it was on the built page in Chromium, with a mouse and with emulated touch.

- 1,243 random spans of ten trees, with slopes, wind, ice, holds, old surveys and outlines that cross themselves, against a separate model in three dimensions. Every clearance, year and action agreed, and the list was in order of year. Every cut was enough, no tree on hold had one, and **After trimming** left clear all that it trimmed. The proved rules held.
- Two tabs, undo, lifting a hold, odd numbers and names, decimal commas, formulas in the CSV, files that are cut short or invalid, the same file twice, full storage, and printing to PDF.
- An edit takes under 0.2 s with 40 trees of 48 corners in three winds, and under 0.3 s with 100.

### Bugs, worst first

**1. On a phone, a tablet or a narrow window, a drag can save a height far from where it was let go.** It happens when the wire starts or stops fitting during the drag.

- *Input.* Open the example, 390 pixels wide. Type 11 for the wire at both poles. The page says "Drag the blue crosshair to where the wire was measured". Drag it straight down to 9.5 m, which is 10 pixels.
- *Right answer.* About 9.5 m, with T2 (2.04 m) and T4 (2.09 m) referred, since both are inside the 2.5 m limit. Typing 9.5 gives that, and the same drag at 1440 pixels refers both too.
- *What it did.* The picture jumped 202 pixels down under the finger, and it saved 11.00 m, a wire with no sag. T2 (2.58 m) and T4 (2.79 m) read "Trim now", with no warning. It saves the same at 820 and 1024 pixels.
- *The other way.* In a fresh example, drag the wire's end at pole A from 12.4 down to 9.5 m. It saves 1.00 m at 390 pixels, 4.99 m at 820, and 6.82 m at 1024.

**2. An outline loses a corner that's clicked near the one before it, or near the first.** Unzoomed, "near" is one to three meters on a phone or a long span, so a treetop can go.

- *Input.* On the plain span, 390 pixels wide, choose **Outline a crown**, tap (27, 3), (27, 6.5), (30, 7), (30.3, 8), (33, 6.5) and (33, 3), and finish.
- *Right answer.* 2.38 m, "Refer to utility", as the same points give at 1440 pixels. README.md says that every clicked point is in the crown that's kept, and SPEC.md that a tree inside the limit is always referred.
- *What it did.* It left out the top, (30.3, 8), without a word. The tree reads 3.38 m, "Trim now", "Cut to 5.77 m".
- *Near the first.* Tap (28.7, 6.5), (27, 3), (33, 3), (31.5, 6.5) and (30, 8). The last is 2 m from the first, yet the outline closes without it: 3.88 m and "Trim now", in place of 2.38 m and a referral. At 1440 pixels, a 300 m span loses the last of (148.5, 6), (146, 2), (154, 2), (152, 6) and (150, 8) in the same way.

**3. Past a pole, it can order removal where a level cut would do.**

- *Input.* On the plain span, a rectangle at 0 to the side, from 64.5 to 70 m along and 8 to 16 m up, grows 0.5 m up and 0.5 m out.
- *Right answer.* A level cut at 9.7 m or a little higher. README.md keeps "Consider removal" for when no cut can be made, and with its top at 9.7 m, the page itself says year 5, "Clear until the visit".
- *What it did.* "Consider removal", "A level cut would leave no crown". Random crowns past a pole were also cut too deep, with up to 3.9 m to spare at the visit.

**4. The printout splits a tree's row across two sheets.**

- *Input.* Print the example on Letter paper, from a window 1440 pixels wide.
- *Right answer.* Each tree's order on one sheet, with its name, since a crew works from it.
- *What it did.* Sheet 1 ends with "T2 Maple", "Cut to 6.48 m". Sheet 2 begins with "Level, from the ground under its middle: 0.93 m off, 10% of the crown", in a row that names no tree, right above T6 Oak. Three other spans split a row too.

### For the owner to decide

Each of these was seen, and follows from a rule or a gap that README.md or a ticket gives.

1. **A cold gale can count for nothing.** With no elasticity, a wire that was measured warm goes straight in the cold, and a straight wire doesn't swing. On the plain span, set Hot to 80 °C and add Gale, at -5 °C with a swing of 60°. A rectangle from 26 to 34 m along and 3 to 16 m up is 3.4 m to the side, and grows 0.3 m up and 0.05 m out. If the wire was measured at 10 °C, it's referred, at 2.73 m. If at 35 °C, Gale "sags 0.00 m", and the tree reads 3.40 m, year 9, "Can wait", with no warning. README.md says only that the wire's movement is overstated, but here its swing is understated. Should a swinging wire sag at least as much as it was measured to, as an iced one does?
2. **A held tree that's about to intrude is listed last, and isn't referred.** On the plain span, a held rectangle from 27 to 33 m along and 2 to 7.3 m up, growing 0.5 m up and 0.2 m out, reads 3.08 m, year 1, in gray, below a tree that can wait 17 years. It would be inside the limit for three years before the visit. Should the utility be told? README.md's open question, on held trees that are already inside, also stands.
3. **Older copies under New look like the latest.** Going back to a span, holding a tree and replacing the span again leaves two entries that both read "Back to Test, 4 trees", and only one has the hold. Ten such visits to one span pushed another off the list.
4. **With the browser's storage full, New loses the saved span.** The page says that changes couldn't be saved, but also "The last span is kept under New". After a reload, there's only the empty one.
5. **The measured point's label isn't printed from a phone,** and doesn't show on a 150 m span at 1440 pixels until it's zoomed. The ticket asks for it on screen and on paper.

## 2027-01-09, a second look, at commit 7da3ee3

The code is the same as above, so those bugs and questions stand. The plain span is the same too, and "the four trees" are TICKET.md's.

### What was tried

The first review checked the arithmetic, so this one looked at what happens when one action runs into the next. All of it was on the built page in Chromium, with a mouse and with emulated touch.

- Leaving a field for each kind of control, double-clicks, pinches, both kinds of undo, shaping and outlining while zoomed, drags that reorder the list or end outside the picture, and traces of up to 770 points.
- 1,960 random clicks, drags, keys and entries in 28 sessions. Nothing panicked, and each list was the same after a reload.
- Crowns that are a point, a line or 500 m wide, damaged storage, six locales, and printing from a phone, in dark mode and during an outline.
- On a 300 m span with crowns of 48 corners, an edit takes 0.2 s with 40 trees in three winds, 0.7 s in ten, and 1.5 s with 300 trees in three.

### Bugs, worst first

**5. Closing an outline with a double-click removes its first corner.** If that's the treetop, a referral is lost.

- *Input.* On the plain span, 1440 pixels wide, choose **Outline a crown**, and click (30, 8), (33, 6.5), (33, 3), (27, 3) and (27, 6.5). End with a double-click on (30, 8).
- *Right answer.* 2.38 m, "Refer to utility", as a single click there gives. The page says "End where you began", and README.md that every clicked point is in the crown.
- *What it did.* It said "Outlined", and saved the crown without (30, 8): 3.88 m, year 3, "Trim now". A double tap at 1180 pixels does the same. Unlike bug 2, no corner is near another.
- *Also.* In the example, with no tree chosen and so no corners shown, double-click just inside the top of T1. Its top goes, and 4.91 m in year 7 becomes 6.94 m in year 12.

**6. Typing the span's length and then dragging the wire down can pull it straight.** That's step 1 in README.md, without pressing Enter.

- *Input.* The plain span has a rectangle from 27 to 33 m along and 2 to 7 m up, growing 0.5 m up and 0.2 m out. At 1440 pixels, type 80 for the length, and stay in the field. Press the blue wire 24 m from A, and drag it down 12 pixels.
- *Right answer.* A point below the 11.04 m where the wire was taken hold of. With Enter pressed first, the same drag saves 10.24 m at 24 m, and the tree is referred, at 2.38 m.
- *What it did.* The picture changed scale at the press, and it saved 12.00 m at 32 m, a wire with no sag. The tree reads 3.35 m, "Trim now", with no warning. It's the same by touch at 1180 pixels. Unlike bug 1, the wire fits throughout.

**7. During an outline, the Undo button takes back the last saved change, and not the last corner.** Finishing the outline then loses that change for good.

- *Input.* With the four trees, 390 pixels wide, set T3 to "Nesting birds". Choose **Outline a crown**, and tap (18, 2), (24, 2), (24, 6) and, by mistake, (21, 10). Tap Undo, and finish the outline.
- *Right answer.* The last corner goes and T3 stays on hold, as with Ctrl+Z. A phone has only the button.
- *What it did.* The corner stayed, and the hold was lifted with no message, while the list was off the screen. T3 reads "Trim now", "Cut to 5.55 m", and Redo is disabled. It's the same with a mouse at 1440 pixels.

**8. A click on a row is lost if it ends an entry that moves that row.** The next change then goes to the wrong tree.

- *Input.* With the four trees, choose T3, type 0.2 for "Grows up", and stay in the field. Click T2 in the list, and set **On hold** to "Nesting birds".
- *Right answer.* T2 is on hold, as it is if Enter is pressed first.
- *What it did.* The form stayed on T3, which got the hold. T2 still reads "Cut to 5.72 m". It's the same by touch at 390 pixels.

**9. A pinch during an outline draws corners, and doesn't zoom.**

- *Input.* On the plain span, 390 pixels wide, choose **Outline a crown**, and tap (27, 2) and (33, 2). Spread two fingers round (30, 7), to zoom in for the top.
- *Right answer.* It zooms, or at least adds no corner. At other times, a second finger calls off what the first was doing.
- *What it did.* It added 21 corners that zigzag between the fingers, up to 15.8 m high. By bug 7, a phone can't take them back, so the outline has to be started again.
- *Also.* Outside an outline, a pinch doesn't zoom if either finger lands on a crown, or the first on the wire, though the hint says to zoom in to shape a crown.

### For the owner to decide

Each of these was seen, and may be as intended.

6. **Typing a greater height can clear a tree.** "Height" raises the crown's base too, and trunks are left out. On the plain span, lower the wire to 9 m at the poles and 8 m in the middle, and add an oak. At 25 m high, it's referred. At 30 m, its crown starts 12 m up, and it reads 3.99 m, "Can wait", with no warning, though it's at 0 to the side and its trunk is in line with the wire. Should a crown at 0 that's wholly over the wire get a warning?
7. **The CSV leaves out the warning that heat isn't allowed for.** On the plain span, a rectangle from 27 to 33 m along and 2 to 7.6 m up, growing 0.05 m up and 0.02 m out, is referred at 2.78 m. Remove Hot, and the screen warns, but the CSV says just "Can wait", "Clear until the visit". It does carry the notice about an old survey.
8. **A survey's year in the future gets no warning.** On the plain span, a rectangle from 27 to 33 m along and 2 to 6.5 m up, growing 0.5 m up and 0.2 m out, is referred if it was surveyed in 2024. Mistyped as 2042, it reads "Trim now". An earlier ticket left later years as they were.
9. **On a phone, a swipe to scroll or an unsteady tap can change the survey.** In the example, a swipe up that starts on the wire moved the measured point to 12.25 m high at 20 m, and made every cut 0.2 to 0.3 m shallower. A tap on the wire that slips 4 pixels replaces the measured point too, and on the plain span, one on a tag moves its tree 0.78 m. A real phone may ignore so small a slip.
10. **In a field, Ctrl+Z undoes only the text.** Type 11 over a wire height of 10, and press Tab and Ctrl+Z. The field reads 10.00, but the list and the saved span keep 11 until the field is left.
11. **A level cut can be ordered for "100% of the crown".** On the plain span, an added oak that's 7 m high and grows 1.13 m up reads "Cut to 2.85 m", with that remark. Should there be a share above which it's "Consider removal"?
