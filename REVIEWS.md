# Reviews

## 2027-01-09, at 22acb03

Places are in cells from the tank's top left corner. The "careful rig" is upright bars at (41, 16), (104, 16), (41, 56) and (104, 56), with 0.7 V and full air.

I worked the built page in Chromium, by mouse, keyboard and touch, and looked at the picture in a test's tab. These went right:

- The Undo ticket's first case, and 240 random gestures. Each of 111 undos with the supply off gave back the same saved rig, figures and chart. The copper stayed at 2,760 mg, and no reload refused its rig.
- Lifting outside the tank, a second button or finger, a canceled touch, keys behind the notebook, and a phone 390 pixels wide.
- A notebook of over 200 entries in two tabs, a saved tank that was cut short, full storage, a pendant boxed in by plastic, and stripping after the bars and the bath had both run out.

### Bugs, worst first

**1. A tap of Draw or Shield that draws nothing counts as changing the rig, and can lose another tab's drawing.**

- *Input:* Open two tabs on the Star. In the first, pick Blank and draw from (50, 20) to (90, 20) to (90, 50). In the second, tap Draw on the bar at (10.5, 27), or above the tank at (60, -8). Nothing appears, and Undo stays disabled. Reload the first.
  - *Right:* The drawing comes back. README.md saves a gesture only if it "changed the rig", and says that drawing on a bar leaves every cell, edge, wire and bar as it was.
  - *Seen:* The Star is hung, and the drawing is gone, with no warning. With no tap, or with a tap of Erase at (60, -8), the drawing survives.
- *Input:* In one tab, hang the Star and plate it for a second. Tap Draw or Shield at either of those places, write it down, and pick Heart.
  - *Right:* The entry isn't "Hands-on", since README.md says that "a gesture that changes nothing" doesn't count. Heart is hung without a question.
  - *Seen:* The entry is "Hands-on", and the page asks before starting over.

**2. Space doesn't press the tool if Shift is already down.** This one is small.

- *Input:* On Blank, with the focus on the tank and Draw at (72, 37), hold Shift, then hold Space and press the down arrow.
  - *Right:* A line five cells long. README.md says that the arrows move the tool "five cells at a time with Shift, and Space presses it for as long as it's held".
  - *Seen:* Nothing is drawn. It works if Space goes down before Shift.

### For the owner to decide

README.md names or allows each of these, and I saw each one happen.

1. **Should a knob in an old tab replace a newer drawing?** With the two tabs of bug 1, turn the air to 5% in the second, in place of the tap. Reloading the first hangs the Star, and the drawing is gone with no warning.
2. **Should one coat get several verdicts?** Finish the Star with the careful rig, for 38%. Each stroke of silver that's then undone writes another entry. After drawing a shield off each tip and plating on to 2:43, a dot at (15, 37) and an undo made 41% the best, for a coat whose thinnest was 23.7 µm and not 10.
3. **Should the page say when an undo brings back only part of a coat?** Beside the careful Star, draw and wire a rod from (15, 12) to (15, 62), and use up the bars at 4.0 V. Erase the Star in one stroke, use the bars up again, and undo. About half of its 1,520 mg comes back, the bath goes to 0 mg, and the page says only that the bars are used up.
4. **Should plastic that can't be seen use up the undo?** Erase the Star's tip from (86, 32) to (97, 30), and tap Shield at (72, 37), where it's all behind silver. Undo takes back only that, and the tip can't be brought back.
5. **Should the S key ask first, or keep the undo?** One press took a 40-second coat for good. Pressed during a stroke of the eraser, it also left that whole stroke with no undo, even the part that came after the strip.
6. **Should the page ask before dropping a rig whose entry has been removed?** Draw on Blank, write it down, set that entry up, remove it, and pick Heart. The only copy of the drawing goes without a question.
7. **Is a wider spread between tries still acceptable?** README.md gives about 45% to 52% for a lone dot with no air, and I got 43% to 48%. With 5% air, seven tries of a dot at (72, 37) and 2.0 V got from 43% to 57%, so the same rig was both "journeyman work" and "a masterpiece".

### What's called proved

In a scratch copy, all 233 claims still proved with these slips planted. The program has none of them, and I didn't run the tests on them.

- The record that's made at a press forgets the coat's lumps, and always calls the rig changed (rule 14).
- Drawing on a bar uses up the undo (rule 14).
- Entries are ordered by their ids, and not by when they were written (rule 10).
- A tap on the solution makes a try hands-on (rule 11).
- Any edit, even erasing only plastic, wipes all the lumps (rule 9).
- Half of the outline is served before the other half (rule 3).
