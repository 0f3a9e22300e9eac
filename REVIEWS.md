# Reviews

## 2027-01-09, at 22acb03

Places are in cells from the tank's top left corner. The "careful rig" is upright bars at (41, 16), (104, 16), (41, 56) and (104, 56), with 0.7 V and full air.

I worked the built page in Chromium, by mouse, keyboard and touch, and looked at the picture in a test's tab. These went right:

- The Undo ticket's first case, and 240 random gestures. Each of 111 undos with the supply off gave back the same saved rig, figures and chart. The copper stayed at 2,760 mg, and no reload refused its rig.
- Lifting outside the tank, a second button or finger, a canceled touch, keys behind the notebook, and a phone 390 pixels wide.
- A notebook of over 200 entries in two tabs, a saved tank that was cut short, full storage, a pendant boxed in by plastic, and stripping after the bars and the bath had both run out.

### Bugs, worst first

**1. A tap of Draw or Shield that draws nothing counts as changing the rig, and can lose another tab's drawing.**

- *Input:* Open two tabs on the Star. In the first, pick Blank and draw from (50, 20) to (90, 20) to (90, 50). In the second, tap Draw on the bar at (10.5, 27), or above the tank at (60, -8). Nothing appears, and Undo stays disabled. Reload the first.
  - *Right:* The drawing comes back. README.md saves a gesture only if it "changed the rig", and says that drawing on a bar leaves every cell, edge, wire and bar as it was.
  - *Seen:* The Star is hung, and the drawing is gone, with no warning. With no tap, or with a tap of Erase at (60, -8), the drawing survives.
- *Input:* In one tab, hang the Star and plate it for a second. Tap Draw or Shield at either of those places, write it down, and pick Heart.
  - *Right:* The entry isn't "Hands-on", since README.md says that "a gesture that changes nothing" doesn't count. Heart is hung without a question.
  - *Seen:* The entry is "Hands-on", and the page asks before starting over.

**2. Space doesn't press the tool if Shift is already down.** This one is small.

- *Input:* On Blank, with the focus on the tank and Draw at (72, 37), hold Shift, then hold Space and press the down arrow.
  - *Right:* A line five cells long. README.md says that the arrows move the tool "five cells at a time with Shift, and Space presses it for as long as it's held".
  - *Seen:* Nothing is drawn. It works if Space goes down before Shift.

### For the owner to decide

README.md names or allows each of these, and I saw each one happen.

1. **Should a knob in an old tab replace a newer drawing?** With the two tabs of bug 1, turn the air to 5% in the second, in place of the tap. Reloading the first hangs the Star, and the drawing is gone with no warning.
2. **Should one coat get several verdicts?** Finish the Star with the careful rig, for 38%. Each stroke of silver that's then undone writes another entry. After drawing a shield off each tip and plating on to 2:43, a dot at (15, 37) and an undo made 41% the best, for a coat whose thinnest was 23.7 µm and not 10.
3. **Should the page say when an undo brings back only part of a coat?** Beside the careful Star, draw and wire a rod from (15, 12) to (15, 62), and use up the bars at 4.0 V. Erase the Star in one stroke, use the bars up again, and undo. About half of its 1,520 mg comes back, the bath goes to 0 mg, and the page says only that the bars are used up.
4. **Should plastic that can't be seen use up the undo?** Erase the Star's tip from (86, 32) to (97, 30), and tap Shield at (72, 37), where it's all behind silver. Undo takes back only that, and the tip can't be brought back.
5. **Should the S key ask first, or keep the undo?** One press took a 40-second coat for good. Pressed during a stroke of the eraser, it also left that whole stroke with no undo, even the part that came after the strip.
6. **Should the page ask before dropping a rig whose entry has been removed?** Draw on Blank, write it down, set that entry up, remove it, and pick Heart. The only copy of the drawing goes without a question.
7. **Is a wider spread between tries still acceptable?** README.md gives about 45% to 52% for a lone dot with no air, and I got 43% to 48%. With 5% air, seven tries of a dot at (72, 37) and 2.0 V got from 43% to 57%, so the same rig was both "journeyman work" and "a masterpiece".

### What's called proved

In a scratch copy, all 233 claims still proved with these slips planted. The program has none of them, and I didn't run the tests on them.

- The record that's made at a press forgets the coat's lumps, and always calls the rig changed (rule 14).
- Drawing on a bar uses up the undo (rule 14).
- Entries are ordered by their ids, and not by when they were written (rule 10).
- A tap on the solution makes a try hands-on (rule 11).
- Any edit, even erasing only plastic, wipes all the lumps (rule 9).
- Half of the outline is served before the other half (rule 3).

## 2027-01-09, at b2ed73e

A second look at the same code, where the first didn't go. Its two bugs and seven questions still stand. The "lone dot" is one tap of Draw at (72, 37) on Blank, with the bars as they're hung, 2.0 V and no air. After a reload, it gets 50% if it's left alone.

I worked the built page in Chromium, and looked at the picture in a test's tab. These went right:

- The careful rig finishes all five pendants, and a drawing and its mirror image get the same figures. Three four-minute tries at 4.0 V left the bath at 760 mg.
- A tank full of silver, one full of plastic, a dot boxed in with one bar until that ran out, undoing a wire, and opening the Key's hole and undoing that.
- A closed scribble of 2,000 movements is filled in 0.2 seconds. Erasing in a tank full of slivers takes under 0.1 seconds a frame.
- Blocked storage, site data cleared under an open page, Back, and restarting the browser.
- Shortcuts with Caps Lock, other modifiers and a Cyrillic layout, and behind the help and the start-over question. The end of a 60-entry notebook can be reached on seven touch screens, from 320 to 1,024 pixels wide.

### Bugs, worst first

**1. Holding the stirring rod still changes the verdict, and can set a best, but the entry isn't "Hands-on".**

- *Input:* Reload with the lone dot. At once, press Move at (72, 44), and hold it without moving until the verdict, about six seconds later.
  - *Right:* Either the 50% that the rig gets alone, or an entry that's marked "Hands-on". That mark is how the notebook says that a "rig alone may not repeat the result". Of presses on the solution, README.md excuses only a tap and "a gesture that changes nothing".
  - *Seen:* "58% even: a masterpiece", marked "Best" and not "Hands-on". Setting that rig up four times gave 48% to 51%. Held at (72, 33), the rod gives 10%, also unmarked. It makes no difference to the careful Star's 38%, which has full air.

**2. A drag of Move that stirs nothing makes the try "Hands-on".**

- *Input:* Reload with the careful Star, and plate it for two seconds. With Move, drag from (72, 37) to (73, 37), as if to shift the pendant. Or drag above the tank, from (60, -8) to (70, -8). Plate on to the verdict.
  - *Right:* The entry isn't "Hands-on". No solution was stirred, and README.md says that "a gesture that changes nothing" doesn't count.
  - *Seen:* It's "Hands-on", though its figures and every point of its chart are just those of a try that was left alone. The first review's bug 1 is about Draw and Shield, and this one changes no rig.

**3. A line that's under way when a pendant is hung comes back, filled in, on the new pendant.** It takes both hands, so it's rare.

- *Input:* On Blank, draw from (60, 20) by (90, 20), (90, 50) and (60, 50) to (60, 21), and keep the button down. Shift+Tab to Heart, press Enter, and answer "Start over" from the keyboard. Then lift the button, without moving.
  - *Right:* Just the Heart, with its 998 cells. The question said "Your drawing, shields and wires will go".
  - *Seen:* The old square is filled in across the Heart, which makes 1,266 cells. That's saved, and Undo is disabled.

**4. Whether a line is filled can be wrong by up to a cell, if it ends slowly.** This one is small. README.md says that "a line is filled in if it ends within five cells of where it began". Both inputs draw on Blank from (60, 30) by (85, 30) and (85, 50) to (60, 50), and then go on.

- *Input:* On to (60, 35.1), and then (60, 34.2), which is 4.2 cells from the start.
  - *Right:* It's filled, with 692 cells, as it is without the stop at (60, 35.1).
  - *Seen:* It's left open, with 351.
- *Input:* On by (60, 30) to (60, 25.1), and then (60, 24.2), which is 5.8 cells from the start.
  - *Right:* It's left open, with 377 cells, as it is without the stop at (60, 25.1).
  - *Seen:* It's filled, with 713.

### For the owner to decide

README.md allows each of these, and I saw each one happen.

1. **Should switching the supply off and on make a try "Hands-on"?** The solution recovers while the clock is stopped. With one second on and six off, the lone dot gets over 80% in place of 50%. With three on and six off, the careful Star with no air gets 32% at 1:23, in place of 6% at 7:01. Nothing in such an entry shows why, and "Set up" can't repeat it.
2. **Should a tap be allowed to slip a little?** On an emulated phone 390 pixels wide, a tap on the solution that slips one pixel makes the try "Hands-on". A tap on a bar that slips four moves the bar and doesn't turn it. I had no real phone to try.
3. **Should moving a bar give a finished coat more verdicts?** This is the first review's question 2, without Undo. Finish a ring whose sealed hole has room for a bar. One drag of a bar into the hole and out again, three times over, wrote three more entries.

## 2027-01-09, what came of those two

None of their findings is open. The owner's ticket had these mended: the first review's bug 1 and question 2, and the second's bugs 1 to 3 and questions 1 and 3. The rest stay as they are, and are under "Its limits" in README.md.
