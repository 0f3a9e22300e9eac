# The Copper Plating Bath

This is a web page where you plate a silver pendant with copper, and try to get the coat even. The pendant hangs in a blue bath, opposite four copper bars. Copper dissolves from the bars, streams along the electric field and settles on the pendant. It crowds onto the points, which grow rough lumps, and it neglects the hollows. Spent solution turns pale and rises in plumes.

Your job is to get 10 µm on the whole outline, as evenly as you can. The coat is drawn magnified, and two loupes follow its thinnest and thickest spots.

To run it, type `stet run` in this folder, and open http://127.0.0.1:8080 in a browser that has WebGPU.

## Finish the Star

The page opens on the Star, with the Move tool in your hand. All four bars hang on the left, so the Star's right side is getting almost nothing.

1. Drag a bar to each corner round the Star, and leave them all upright. Put the middles of two level with its top point, and the middles of the other two level with its feet. Keep each about half a bar's length further out than the tips of its arms.
2. Slide **Voltage** all the way down, to 0.7 V, and **Air** all the way up, to 100%.
3. Press **Strip the coat and try again**, which gives you a clean start.
4. Wait until the clock shows about 1:07. **Fast forward** gets you there sooner.

The page then says "Covered all over, and 38% even: journeyman work.", and the **Notebook** has an entry for that try. Your figure may be a point or two off, since it depends on just where the bars hang. That's the *careful rig*. To beat it, draw a short shield a little way off each tip, and strip the coat again.

## The tools

- **Move** carries a bar, or turns one that you tap. Drag it through the solution to stir.
- **Draw** makes a pendant of your own, if you don't want one of the five. **Erase** cuts it, and **Wire** connects a loose piece.
- **Shield** draws plastic, which the current has to go round. To take a shield off without harm, start the eraser on it.
- **Undo** takes back your last stroke, with any coat that it cost. So does Ctrl+Z, or Cmd+Z on a Mac.
- A lower **voltage** gives a slower and smoother coat, and **air** keeps the bath mixed. **Strip** casts the coat back into the bars.
- The **notebook** has an entry for each verdict, and for each time that you **write it down**. You can **set up** any of them again.

With a keyboard, tab to the tank. The arrow keys move the tool, five cells at a time with Shift, and Space presses it for as long as it's held.

Once you've changed what's in the tank, the page asks before it hangs another pendant or sets up an entry. The notebook and the tank outlast a reload.

## How far it's checked

`stet prove` proves the claims. `stet test` runs the tests, some of them in Chromium.

### Proved

[Rules 1 to 13](#the-rules) are proved, apart from each one's lines that begin "Only tested". Chief among them:

- The copper always adds up, and settles only on metal that's connected to the supply (1 and 2).
- The thinnest spot that's reported is the true thinnest on the exposed outline (4).
- A verdict needs 10 µm all over, and no gesture or undo gets a shape a second one (5).
- A gesture either makes a running try "Hands-on", or leaves it exactly as it was (10).
- Undo brings back exactly the rig that you had, and leaves the rest of the coat alone (13).

### Only tested

- **The lines of the rules that say so,** and rule 14, on what's saved.
- **The page:** that it passes on your gestures, keys, knobs and buttons, shows the answers and saves them. The proofs stop short of it, except that a hanging or a set-up ends a gesture (10), and that "Remove" needs a yes (11).
- **The picture:** tests look at pixels for the solution, pendant, bars, wires, shields, coat, lumps, ions, bubbles, rod, rings, loupes and lines of equal voltage.
- **The smoothing:** each cell of metal or plastic is drawn, or touches one that is, even a sliver that the eraser has left. Silver looks joined to its wire, and solution to the open bath, just when it is, apart from solution behind the corner of a loose piece.
- **The physics:** copper drifts along the field, tips get more than hollows and go rough, the solution pales and rises, and notches keep gaining. Bars all round, shields, air and stirring each help. Pale solution stays pale when it makes way.
- **Finishing:** the careful rig finishes each of the five pendants in six minutes, and drawings up to the size of the tank are plated.
- **The geometry:** what a brush, the eraser or a tap reaches, where there's room to draw, what's inside a closed line, and that a bar moves when it has room. So are where the smooth edge runs, and how much outline each cell's side stands for, which a thickness is worked out from.
- **That it doesn't crash.** The sizes of the lists, and some indexes and sums, are checked as the program runs, and one that failed would stop the bath. A test makes random gestures to look for that.

### Not checked

- How the room behind the tank is drawn.
- That the browser asks before a reload in the moment before an entry is on disk (14). Stet's storage promises that, but a test can't act quickly enough to see it.
- How fast it runs, and how it does in any browser but Chromium.
- How close its figures are to those of a real bath.

## The rules

Copper is counted in whole grains, on a grid of cells. A *wall* is a side of a metal cell that's on the outline, and a *rig* is the silver, plastic, wires and bars. A *gesture* lasts from press to lift, and a *stroke* is one that leaves the rig changed.

1. **The copper in the bars, the bath and the coat always adds up to the same amount.** None of it is dissolved inside a solid, or coats anything but the metal's outline. What settles on a wall comes out of the cell in front of it. The panel's three weights add up too, and each is less than a milligram out.

2. **Copper settles only on metal that's connected to the supply.** That means that the supply is on, and that a path of metal cells, joined side to side, leads to a wire. Plating never takes copper off the coat, and the bars don't wear while the supply is off. No tool adds to the coat, and outline that a tool leaves in place keeps its copper and its thickness. Undo only puts back what had settled.
    - *Only tested:* that any copper settles at all.

3. **Neither of two walls that face the same cell is served ahead of the other.** Each connected wall gets all that's proposed for it, if the cell has enough. If not, they all go short in proportion, to the grain.
    - *Only tested:* the physics proposes for all the walls at once, and about the same for walls that the rig treats alike.

4. **The thinnest spot that's reported is the true thinnest on the exposed outline,** to the nanometer, and so is the thickest. There's a report whenever anything is exposed. The chart has each exposed wall once, with its true thickness.
    - *Only tested:* the chart runs clockwise. The loupes and the chart's own "% even" go by the exposed outline too.

5. **A pendant gets its verdict, "Covered all over", as its whole outline goes from short of 10 µm to covered.**
    - It's judged as it would come out of the tank. The *whole outline* is all that would be exposed if the plastic were taken away, so a hole that the metal seals doesn't count. The verdict's evenness goes by it, and the goal's progress is what its thinnest spot has, so that's full just when the pendant is covered. Masking a part that has its 10 µm is fair, and masking a bare one holds the goal at zero.
    - Plating that covers it always gets a verdict. A gesture or an undo that covers it gets one only if that shape has had none since the clock was last zeroed, even if that one's entry has been removed. Nothing else gets one.
    - Any shape can get a verdict, which counts for the shape that's in the tank at that moment. So you may add a piece to draw current off a tip, and erase it or undo it before the end. If the piece was covered too, and is then erased whole, what's left needs a try of its own.
    - Two shapes are the same just when the same cells are silver, whatever the plastic, wires, bars, knobs or pendant's button. A shape's best is the notebook's highest verdict on it, if it has any, so it comes back whenever that shape does. Just that entry is marked "Best", or the earliest if several tie.
    - *Only tested:* telling which of two entries is the earlier, and that the panel shows the best for the shape that's in the tank.

6. **The advice names what stops the plating only when it's so:** nothing exposed, a supply that's off, used-up bars, an exposed piece with no wire, or plastic that hides outline that's short of 10 µm. If any of them is so, it names one, and only the supply, the bars or a loose piece comes before the plastic. It never asks for a knob to be turned further than it goes.
    - *Only tested:* its choice among the other advice, including "No current is getting through". The panel takes a reading about eight times a second. It shows new advice once that has held for 0.6 seconds, but drops an obstacle at the first reading where it's gone.

7. **The bath always has just the cells and wires that you gave it.** A cell is metal, plastic or bar just when a drawing or a bar covers its center, except that plastic passes behind metal. A brush adds just the cells under it, where there's room. Every wire is on metal. A tap of Wire takes off one wire that it touches, or else clips one on if there's metal there.

8. **The whole top row of the solution stays liquid,** whatever is drawn or moved. That row is the *surface*. Nothing stands in the glass, and no bar shares a cell with metal or plastic.

9. **Each stroke of the eraser goes by the first thing that its ring covers,** and changes nothing until then. Solution, bars, glass and plastic that's hidden behind silver don't count.
    - If that's plastic, it takes just the plastic under it until it's lifted, including any that passes behind silver. It never changes any silver or wire, or the coat's copper or thickness. A press or one movement that reaches plastic and silver together counts as plastic.
    - If that's silver alone, it takes all the cells and wires under it, and no others.
    - *Only tested:* taking plastic leaves the coat's lumps as they were, and the keyboard works the same way. The ring has the plastic's color while a stroke takes only plastic, and while it hovers where a press would start one.

10. **Once the clock has started, stepping in makes a try "Hands-on", and a gesture that changes nothing leaves no trace.**
    - The clock counts the bath's own steps, just while the supply is on. Stripping, hanging a pendant or setting up an entry zeroes it, and nothing is hands-on until it starts.
    - Stepping in is changing the rig or a knob, undoing, stirring, or switching the supply back on, even if what was changed is changed back. Plating and switching off never count. Any gesture, knob, undo or switching on that doesn't make a running try hands-on leaves the tank and the coat exactly as they were.
    - A gesture that at no moment changes a cell, edge, wire or bar, or stirs any solution, leaves the tank, the coat and the try exactly as they were. So the rig doesn't count as changed, and the page doesn't ask on its account.
    - A drag through the solution is a stir, however quick it is. A press of Move stirs nothing until it has moved, however long it's held, and nor does a rod that has no solution within five cells.
    - Hanging a pendant or setting up an entry ends any gesture that's under way, so moving on or lifting changes nothing.
    - *Only tested:* a try that isn't hands-on ends with the coat of one that was left alone, and fast forward changes neither that nor its time. Dragging a bar away and home again is a change. Drawing on a bar, above the tank or wholly inside the silver isn't, unless it's near enough to an edge to nudge it. A gesture that changes nothing saves nothing, even if an earlier save failed. Once the rod has moved, it stirs any solution within five cells until it's lifted, and held still, it slows that solution, which is stirring too.

11. **An entry has the rig, knobs, clock, weight and whole outline's figures of its moment.** One that's written by hand has the goal's percentage in place of a verdict, even at 100%, and never counts toward a best. The list has each entry once, newest first, and can be narrowed to just those with the silver that's in the tank. "Remove" drops one only after a yes.
    - *Only tested:* each verdict writes one entry, "Write it down" writes one whenever there's silver in the tank, and nothing but "Remove" drops or alters one.

12. **Setting up an entry gives exactly its rig, voltage, air and pendant's button,** with no coat, whatever was in the tank. So does starting from a saved tank. A rig that's set up counts as unchanged until you change it. A saved rig is either refused or rebuilt to the last bit, and then keeps rules 7 and 8.
    - *Only tested:* the two switches and the tool stay as they are, and a rig that the tools made is never refused.

13. **Undo gives exactly the rig from the press of the last stroke, and never changes the coat on outline that the stroke left alone.**
    - Outline that the stroke erased or drew over comes back with the copper, thickness and lumps that it had at the press, and never more. Outline that goes away is treated as if it had been erased.
    - The coat that comes back is taken from the bars, where it went. If they've been used up since, the solution lends the rest. It comes back with less only if both have run out.
    - It isn't a rewind, so the clock, knobs and supply stay as they are. The rig counts as changed just if it did before the stroke.
    - There's one step, and no redo. A gesture that leaves a cell, a wire or a bar changed becomes the stroke to undo, however long ago it was. Plating and knobs never use the undo up.
    - Undo is refused, with nothing changed, only during a gesture or when there's no stroke to undo. There's none as the page opens, or after undoing, stripping, hanging or setting up, even from a gesture that was under way.
    - *Only tested:* the copy that's made at the press is a true one. Moving only a smooth edge is a stroke, and stirring or drawing on a bar isn't. A coat that can't come back whole is thinned in proportion, and a strip repays what the solution lent. The tool and fast forward stay as they are. While Undo is refused, its button is disabled and its keys do nothing.

14. **A reload brings back the notebook, the pendant's button, the voltage, the air and the rig.** None of this rule is proved.
    - The rig is as the last finished gesture or undo left it, and counts as changed if it did then.
    - An entry is on disk a moment after it's written, and the browser would ask before a reload in that moment.
    - Tabs share the notebook, and each keeps its own tank. A reload gets the tank that was saved last. That's whenever a gesture that changed the rig ends or is undone, a knob is turned, a pendant is hung or an entry is set up.
    - If saving fails, the page says so and works on, and has the browser ask before a reload. It tries the tank again at the next of those moments.
    - If something that's saved is damaged, or has a rig that the tank's rules forbid, the page says so and opens the rest. For a damaged tank, it hangs the Star. A damaged entry is left where it's saved, and is reported at each visit.
    - A checksum finds damage. A rig is forbidden if it hasn't four bars, has a wire that isn't on silver, or has anything nearer to a bar, the glass or the surface than the tools allow.

## Its limits

- **A deep slit stays in the goal, however long it takes,** since it would really come out bare. One that's a cell wide and ten deep has under 4 µm after six minutes, with bars all round, 0.7 V and full air. It can be drawn over.
- **The coat isn't saved, and a strip can't be undone.** A reload strips it, and so does the S key, at once.
- **A try repeats closely, but not exactly,** since stripping and setting up leave the solution moving. The Star gets its 38% again with bars all round and full air, but a lone dot with no air gets from about 45% to 52%. With a little air, it gets from about 43% to 57%.
- **The notebook belongs to one browser,** and goes if its site data is cleared. An entry takes about 90 KB there.
- **A knob that's turned in an old tab saves that tab's rig,** in place of whatever another tab has drawn since.
- **An undo doesn't say when it brings back only part of a coat.** And plastic that's drawn where it's hidden behind silver uses the undo up.
- **A rig that was set up counts as unchanged, even once its entry is removed,** so the page doesn't ask before dropping it.
- **A tap on the solution that slips is a stir,** even by a pixel.
- **Space has to go down before Shift,** or it doesn't press the tool.
- **The five cells for filling a line can be a cell out,** either way, if the line ends slowly.

## What the brief left open

- **Exposed** means touching solution that's joined to the surface or to a bar. A sealed hole, such as the key's, doesn't count, and nor does metal that's pressed against plastic. A loose piece does count, so it holds the thinnest spot at zero until it's wired.
- A line is filled in if it ends within five cells of where it began. One that's under twenty cells long isn't, so a small loop stays open as an eye.
- The picture smooths the cells, but draws a sliver, a neck or a hair's gap about a cell across, however thin it is. A corner where two cells of metal meet passes neither current nor solution. It's drawn as a gap if just one of them is wired, and otherwise closed.
- The solution never overflows. What a drawing or a bar pushes aside is shared among the other cells in proportion to what they hold, so a large drawing has a stronger, darker bath.
- A loose piece blocks the current as plastic does. Real metal would pass some along.
- Where the solution is below an eighth of its strength, a wall takes only in proportion to what's left, so some copper gets past the mouth of a notch.
- Air mixes the bath in two ways. Its bubbles drive the flow, and it speeds up diffusion everywhere, which stands for eddies too fine for the grid. That's what feeds the bottom of a narrow notch.
- The coat doesn't change the pendant's shape in the field. It's drawn a cell deep for each 10 µm at first, and is squeezed as it thickens, so read it by its rings. The lumps are a drawing of how much of it went on rough.
- The streaks are markers that move faster than the copper does, and aren't counted.
- If outline is erased or drawn over, its coat goes back to the bars. If an edit only changes its slant, its coat is measured over the area that it was laid on, until it's stripped.

## The code

It's all in `site/src`. Start with `world.stet`, which steps everything on the CPU. The physics only proposes how copper should move, and the code in `rules/` moves it.

| | |
|-|-|
| `world/` | The clock and "Hands-on", stirring, Undo, and the relations that claims about a world use |
| `rules/` | The copper, what's connected and exposed, and the gauges, with their proofs |
| `rig/` | Drawings, bars and wires, and how they become cells and an outline, with the proofs of that |
| `physics/` | The field, the flow, plating, ions and bubbles |
| `hand.stet`, `grips/` | What the pointer does, and the work of the eraser, the rod, the pen and a held bar |
| `readings.stet`, `verdict.stet` | What the instruments say, and how a try is judged |
| `knobs.stet`, `setup.stet`, `sealed.stet` | What a try begins from, and the checksum that it's saved with |
| `notebook/` | An entry, the entries' order and the bests |
| `picture/` | The shaders |
| `page/` | The frame loop, the orders that it obeys, the canvases and their input, the controls, the panel, the notebook's drawer, and saving |
| `jeweler.tests`, `visitor.tests` | The helpers for tests of the world, and for tests of the page |

The page uses Stet's look, icons, dialog, toasts, tooltips and shortcuts. It leaves out extra/zoomable, since dragging on the tank is taken by the tools, and the loupes do the magnifying. It leaves out tabs too, since the tools and pendants are choices that have no panels. And it leaves out extra/data_table, since the notebook is a list of pictured entries in one fixed order, with nothing to sort or select.
