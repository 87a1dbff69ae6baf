# Reviews

## 2027-01-09, of commit 89ddef4

The plain span below is TICKET.md's: 60 m and level, 12 m high at both poles and 11 m at mid-span at 10 °C, with an expansion of 20, a limit of 3 m, a visit in 4 years, and Hot at 70 °C. Points are (along, up), in meters.

### What was tried

All of it was on the built page in Chromium, with a mouse and with emulated touch.

- 1,243 random spans of ten trees, with slopes, wind, ice, holds, old surveys and outlines that cross themselves, against a separate model in three dimensions. Every clearance, year and action agreed, and the list was in order of year. Every cut was enough, no tree on hold had one, and **After trimming** left clear all that it trimmed. The proved rules held.
- Two tabs, undo, lifting a hold, odd numbers and names, decimal commas, formulas in the CSV, files that are cut short or invalid, the same file twice, full storage, and printing to PDF.
- An edit takes under 0.2 s with 40 trees of 48 corners in three winds, and under 0.3 s with 100.

### Bugs, worst first

**1. On a phone, a tablet or a narrow window, a drag can save a height far from where it was let go.** It happens when the wire starts or stops fitting during the drag.

- *Input.* Open the example, 390 pixels wide. Type 11 for the wire at both poles. The page says "Drag the blue crosshair to where the wire was measured". Drag it straight down to 9.5 m, which is 10 pixels.
- *Right answer.* About 9.5 m, with T2 (2.04 m) and T4 (2.09 m) referred, since both are inside the 2.5 m limit. Typing 9.5 gives that, and the same drag at 1440 pixels refers both too.
- *What it did.* The picture jumped 202 pixels down under the finger, and it saved 11.00 m, a wire with no sag. T2 (2.58 m) and T4 (2.79 m) read "Trim now", with no warning. It saves the same at 820 and 1024 pixels.
- *The other way.* In a fresh example, drag the wire's end at pole A from 12.4 down to 9.5 m. It saves 1.00 m at 390 pixels, 4.99 m at 820, and 6.82 m at 1024.

**2. An outline loses a corner that's clicked near the one before it, or near the first.** Unzoomed, "near" is one to three meters on a phone or a long span, so a treetop can go.

- *Input.* On the plain span, 390 pixels wide, choose **Outline a crown**, tap (27, 3), (27, 6.5), (30, 7), (30.3, 8), (33, 6.5) and (33, 3), and finish.
- *Right answer.* 2.38 m, "Refer to utility", as the same points give at 1440 pixels. README.md says that every clicked point is in the crown that's kept, and SPEC.md that a tree inside the limit is always referred.
- *What it did.* It left out the top, (30.3, 8), without a word. The tree reads 3.38 m, "Trim now", "Cut to 5.77 m".
- *Near the first.* Tap (28.7, 6.5), (27, 3), (33, 3), (31.5, 6.5) and (30, 8). The last is 2 m from the first, yet the outline closes without it: 3.88 m and "Trim now", in place of 2.38 m and a referral. At 1440 pixels, a 300 m span loses the last of (148.5, 6), (146, 2), (154, 2), (152, 6) and (150, 8) in the same way.

**3. Past a pole, it can order removal where a level cut would do.**

- *Input.* On the plain span, a rectangle at 0 to the side, from 64.5 to 70 m along and 8 to 16 m up, grows 0.5 m up and 0.5 m out.
- *Right answer.* A level cut at 9.7 m or a little higher. README.md keeps "Consider removal" for when no cut can be made, and with its top at 9.7 m, the page itself says year 5, "Clear until the visit".
- *What it did.* "Consider removal", "A level cut would leave no crown". Random crowns past a pole were also cut too deep, with up to 3.9 m to spare at the visit.

**4. The printout splits a tree's row across two sheets.**

- *Input.* Print the example on Letter paper, from a window 1440 pixels wide.
- *Right answer.* Each tree's order on one sheet, with its name, since a crew works from it.
- *What it did.* Sheet 1 ends with "T2 Maple", "Cut to 6.48 m". Sheet 2 begins with "Level, from the ground under its middle: 0.93 m off, 10% of the crown", in a row that names no tree, right above T6 Oak. Three other spans split a row too.

### For the owner to decide

Each of these was seen, and follows from a rule or a gap that README.md or a ticket gives.

1. **A cold gale can count for nothing.** With no elasticity, a wire that was measured warm goes straight in the cold, and a straight wire doesn't swing. On the plain span, set Hot to 80 °C and add Gale, at -5 °C with a swing of 60°. A rectangle from 26 to 34 m along and 3 to 16 m up is 3.4 m to the side, and grows 0.3 m up and 0.05 m out. If the wire was measured at 10 °C, it's referred, at 2.73 m. If at 35 °C, Gale "sags 0.00 m", and the tree reads 3.40 m, year 9, "Can wait", with no warning. README.md says only that the wire's movement is overstated, but here its swing is understated. Should a swinging wire sag at least as much as it was measured to, as an iced one does?
2. **A held tree that's about to intrude is listed last, and isn't referred.** On the plain span, a held rectangle from 27 to 33 m along and 2 to 7.3 m up, growing 0.5 m up and 0.2 m out, reads 3.08 m, year 1, in gray, below a tree that can wait 17 years. It would be inside the limit for three years before the visit. Should the utility be told? README.md's open question, on held trees that are already inside, also stands.
3. **Older copies under New look like the latest.** Going back to a span, holding a tree and replacing the span again leaves two entries that both read "Back to Test, 4 trees", and only one has the hold. Ten such visits to one span pushed another off the list.
4. **With the browser's storage full, New loses the saved span.** The page says that changes couldn't be saved, but also "The last span is kept under New". After a reload, there's only the empty one.
5. **The measured point's label isn't printed from a phone,** and doesn't show on a 150 m span at 1440 pixels until it's zoomed. The ticket asks for it on screen and on paper.
