# The Copper Plating Bath

A silver pendant hangs in a blue bath, opposite four copper bars. Copper dissolves from the bars, streams along the electric field and settles on the pendant. It crowds onto the points, which grow rough lumps, and neglects the hollows. Spent solution turns pale and rises in plumes. The coat is drawn magnified around the outline, and two loupes follow its thinnest and thickest spots.

The job is to get 10 µm on the whole outline, as evenly as you can.

- **Move** the bars, or tap one to turn it. Drag through the solution to stir it.
- **Draw** your own pendant, or pick one of five. **Erase** cuts it, and **Wire** connects a loose piece.
- **Shield** a greedy tip with plastic, so that the current has to go round. To take a shield off without harm, start the eraser on it.
- **Undo** takes back your last stroke, with any coat that it cost. So does Ctrl+Z, or Cmd+Z on a Mac.
- Lower the **voltage** for a slower and smoother coat, and turn on the **air** to keep the bath mixed.
- **Strip** the coat to try again. Its copper is cast back into the bars.
- The **notebook** has an entry for each verdict, and for each time that you **write it down**. Any of them can be **set up** again.

With a keyboard, tab to the tank. The arrow keys move the tool, five cells at a time with Shift, and Space presses it for as long as it's held.

Once you've changed what's in the tank, the page asks before it hangs another pendant or sets up an entry. The notebook and the tank are kept in the browser, so they outlast a reload.

It needs a browser that has WebGPU.

    stet run      # serves it at http://127.0.0.1:8080
    stet prove    # proves the claims
    stet test     # runs the tests, some of them in Chromium

## Its limits

- **A deep slit stays in the goal, however long it takes,** since it would really come out bare. One that's a cell wide and ten deep has under 4 µm after six minutes, with bars all round, 0.7 V and full air. It can be drawn over.
- **The coat isn't saved, and a strip can't be undone.** A reload strips it, and so does the S key, at once.
- **A try repeats closely, but not exactly,** since stripping and setting up leave the solution moving. The Star gets its 38% again with bars all round and full air, but a lone dot with no air gets from about 45% to 52%. With a little air, it gets from about 43% to 57%.
- **The notebook belongs to one browser,** and goes if its site data is cleared. An entry takes about 90 KB there.
- **A knob that's turned in an old tab saves that tab's rig,** in place of whatever another tab has drawn since.
- **An undo doesn't say when it brings back only part of a coat.** And plastic that's drawn where it's hidden behind silver uses the undo up.
- **A rig that was set up counts as unchanged, even once its entry is removed,** so the page doesn't ask before dropping it.
- **A tap on the solution that slips is a stir,** even by a pixel.
- **Space has to go down before Shift,** or it doesn't press the tool.
- **The five cells for filling a line can be a cell out,** either way, if the line ends slowly.

## The rules that it keeps

Copper is counted in whole grains, on a grid of cells. A *wall* is a side of a metal cell that's on the outline, and a *rig* is the silver, plastic, wires and bars. The physics only proposes how copper should move, and the code in `site/src/rules` moves it.

These rules are proved, apart from what each one says is only tested. **The proofs stop short of the page,** except for the yes in rule 12 and all of rule 17. That it passes on your gestures, keys, knobs and buttons, shows the answers and saves them is only tested.

1. **The copper in the bars, the bath and the coat always adds up to the same amount.** None of it is dissolved inside a solid, or coats anything but the metal's outline. What settles on a wall comes out of the cell in front of it. The panel's three weights add up too, and each is less than a milligram out.
2. **Copper settles only on metal that's connected to the supply.** That means that the supply is on, and that a path of metal cells, joined side to side, leads to a wire. Plating never takes copper off the coat, and the bars don't wear while the supply is off. No tool adds to the coat, and outline that a tool leaves in place keeps its copper and its thickness. Undo only puts back what had settled, as rule 14 says. That any copper settles at all is only tested.
3. **Neither of two walls that face the same cell is served ahead of the other.** Each connected wall gets all that's proposed for it, if the cell has enough. If not, they all go short in proportion, to the grain. That the physics proposes for all the walls at once, and about the same for walls that the rig treats alike, is only tested.
4. **The thinnest spot that's reported is the true thinnest on the exposed outline,** to the nanometer, and so is the thickest. There's a report whenever anything is exposed. The chart has each exposed wall once, with its true thickness. That it runs clockwise is only tested.
5. **"Covered all over" is said just when the whole outline comes to have 10 µm, except that no gesture or undo gets a shape of silver a second verdict before the clock is zeroed.** The *whole outline* is all that would be exposed if the plastic were taken away, and the verdict's evenness goes by it too. The goal's progress is what its thinnest spot has, so it's full just when the pendant is covered.
6. **The advice names what stops the plating only when it's so:** nothing exposed, a supply that's off, used-up bars, an exposed piece with no wire, or plastic that hides outline that's short of 10 µm. If any of them is so, it names one. It never asks for a knob to be turned further than it goes. Its choice among the other advice, including "No current is getting through", is only tested.
7. **The bath always has just the cells and wires that you gave it.** A cell is metal, plastic or bar just when a drawing or a bar covers its center, except that plastic passes behind metal. A brush adds just the cells under it, where there's room. Every wire is on metal. A tap of Wire takes off one wire that it touches, or else clips one on if there's metal there.
8. **The whole top row of the solution stays liquid,** whatever is drawn or moved. That row is the *surface*. Nothing stands in the glass, and no bar shares a cell with metal or plastic.
9. **A stroke of the eraser that reaches plastic first never changes any silver, coat or wire.** It takes just the plastic under it. One that reaches silver alone first takes just the cells and wires under it. The proof covers the coat's copper and thickness, but not its lumps.
10. **The best for a shape of silver is the notebook's highest verdict on exactly those cells,** and there's none if it has none. Just that entry is marked "Best", or the earliest if several tie. The list has each entry once, newest first, and can be narrowed to just those with one shape. Telling which of two entries is the earlier is only tested.
11. **The clock counts the bath's steps just while the supply is on.** Stripping, hanging a pendant or setting up an entry zeroes it. Once it has started, changing the rig or a knob, stirring, or switching the supply back on makes the try hands-on. Nothing does before then, and plating and switching off never do.
12. **An entry has the rig, knobs, clock, weight and whole outline's figures of its moment.** "Remove" drops one only after a yes. That each verdict writes an entry, and that nothing else drops one, is only tested.
13. **Setting up an entry gives exactly its rig, voltage, air and pendant's button,** with no coat, whatever was in the tank. So does starting from a saved tank. A saved rig is either refused or rebuilt to the last bit, and then keeps rules 7 and 8. That a rig which the tools made is never refused is only tested, as is all that's said under "What's saved".
14. **Undo gives exactly the rig from before the last stroke, and never changes the coat on outline that the stroke left alone.** It goes back to a copy that's made at the stroke's press. That the copy is a true one is only tested.
    - Outline that comes back has the copper, thickness and lumps that it had. It has less only if the bars and the solution have both run out, and never has more.
    - The clock, knobs and supply stay as they are. The try is hands-on if the clock has started, and the rig counts as changed just if it did before the stroke.
    - A gesture that changes a cell, a wire or a bar becomes the stroke to undo. Plating and knobs never use the undo up. That moving only a smooth edge does, and that drawing on a bar doesn't, is only tested.
    - Undo is refused, with nothing changed, only during a gesture or when there's no stroke to undo. There's no stroke as the page opens, or after undoing, stripping, hanging or setting up.
15. **A gesture that at no moment changes a cell, edge, wire or bar, or stirs any solution, leaves the tank, the coat and the try exactly as they were.** So it isn't hands-on, and doesn't make the rig count as changed. A press of Move stirs nothing until it has moved, and nor does a rod that has no solution within five cells. That drawing on a bar or above the tank changes no edge, and that the page then saves nothing, is only tested.
16. **Once the clock has started, a gesture, a knob, an undo or switching on either makes the try hands-on, or leaves the tank and the coat exactly as they were.** That such a try goes on to have the coat of one that was left alone, with or without fast forward, is only tested.
17. **Hanging a pendant or setting up an entry ends any gesture that's under way.** Moving on or lifting then changes nothing in the tank.

The proofs don't rule out a crash. The sizes of the lists, and some indexes and sums, are checked as the program runs, and one that failed would stop the bath. A test makes random gestures to look for that.

The panel takes a reading about eight times a second. It shows new advice once that has held for 0.6 seconds, but drops any of rule 6's obstacles at the first reading where it's gone.

The rest is only tested:

- The geometry: what a brush, the eraser or a tap reaches, where there's room to draw, what's inside a closed line, and that a bar moves when it has room.
- That a coat which an undo can't bring back whole is thinned in proportion, and that a strip repays what the solution lent to it.
- The physics: that copper drifts along the field, that tips get more than hollows and go rough, that the solution pales and rises, that bars all round, shields, air and stirring each help, and that notches keep gaining.
- That drawings up to the size of the tank are plated, and that pale solution stays pale when it makes way.
- That each of the five pendants can be finished in six minutes, with bars all round, 0.7 V and full air.
- How much outline each cell's side stands for, which a thickness is worked out from, and where the smooth edge runs between the cells.
- That each cell of metal or plastic is drawn, or touches one that is, even a sliver that the eraser has left. That silver looks joined to its wire, and solution to the open bath, just when it is, apart from solution behind the corner of a loose piece.
- The picture and the page. Tests look at pixels for the solution, pendant, bars, wires, shields, coat, lumps, ions, bubbles, rod, rings and loupes, and read the panel's figures and chart back. Others work the tools from the keyboard, undo strokes, make stray gestures, rest the supply, try for second verdicts, see that the page asks before work is lost, and take the notebook through reloads, two tabs, damage and full storage. Nothing tests the room or the lines of equal voltage.

## What the eraser takes

A stroke goes by the first thing that its ring covers. Each one is decided afresh, and the keyboard works the same way.

- **Plastic first:** it takes only plastic until it's lifted, including any that passes behind silver. All silver, coat and wires stay. If the press, or one movement of the pointer, reaches plastic and silver together, that counts as plastic.
- **Silver alone first:** it takes everything under it.
- Plastic that's hidden behind silver doesn't count as reached. Nor do solution, bars or glass, and until a stroke reaches something, it changes nothing.

The ring has the plastic's color while a stroke takes only plastic, and while it hovers where a press would start such a stroke.

## What counts as a change

- **A gesture that at no moment changes a cell, edge, wire or bar, or stirs any solution, is no change.** It isn't "Hands-on", the page doesn't ask on its account, and it saves nothing, even if an earlier save failed. Drawing on a bar, above the tank or wholly inside the silver is such a gesture, unless it's near enough to an edge to nudge it.
- **A press of Move that hasn't moved leaves the solution alone,** however long it's held. Once it has moved, the rod stirs any solution within five cells of it until it's lifted. Held still, it then slows that solution, which is stirring too. A drag through the solution counts however quick it is.
- **Hanging a pendant or setting up an entry ends any gesture that's under way,** so moving on or lifting changes nothing.
- A gesture that changes something and puts it back, as when a bar is dragged away and home again, is a change.

## What Undo takes back

A *stroke* here is one gesture, from press to lift, that changed the rig: drawing, shielding, erasing, wiring, or moving or turning a bar.

- Undo takes back the last stroke, however long ago that was. The silver, plastic, wires and bars are exactly as they were at its press, with the same smooth edges.
- **Outline that the stroke erased or drew over** comes back with the coat that it had at the press, as thick and as rough. Outline that goes away is treated as if it had been erased.
- **It isn't a rewind.** The rest of the outline keeps the coat that it has now, and the clock, knobs, switches and tool stay as they are.
- It counts as changing the rig for "Hands-on", and is saved as a finished gesture is. The page then asks before hanging a pendant only if it would have before the stroke.
- **There's one step, and no redo.** Stirring or turning a knob doesn't use it up. Nor does a gesture that leaves every cell, edge, wire and bar as it found them, such as drawing on a bar.
- There's nothing to undo after an undo, a strip, hanging a pendant, setting up an entry or a reload. That goes for a gesture that was under way at a strip too. Then, and during any gesture, the button is disabled and the keys do nothing.
- **The coat that comes back is taken from the bars,** where it went. If they've been used up since, the solution lends the rest, and is paler until the next strip. If even that isn't enough, all of that coat comes back thinner in proportion, since no copper can be made and the rest of the coat is never touched.

## How a try is judged

A pendant is judged as it would come out of the tank. The goal's progress, the verdict, its evenness and the best score go by the whole outline that would be exposed if all the plastic were taken away. Outline that's under plastic, or shut in by it, counts with the coat that it has. So masking a part that already has its 10 µm is fair, and masking a bare one holds the goal at zero. A hole that the metal itself seals doesn't count.

A best belongs to a shape of silver, and two shapes are the same just when the same cells are silver. Plastic, wires, bars, knobs and the button that you began from make no difference. The panel shows the notebook's highest verdict for the shape that's in the tank, or none if it has none. Changing the silver loses no best, so when a shape comes back, its best does too.

Any shape can get a verdict, and it counts for the shape that's in the tank at that moment. So you may add a piece to draw current off a tip, and erase it or undo it before the end. A verdict comes only as the outline goes from short of the goal to covered. If the piece was covered too, and is then erased whole, what's left needs a try of its own.

Plating that takes the outline from short to covered always gets a verdict. A gesture or an undo that does so gets one only if that shape has had none since the clock was last zeroed. Removing its entry makes no difference to that.

While plastic hides outline that's short of the goal, the advice says so. Only a supply that's off, used-up bars or a loose piece is named first.

The thinnest and thickest figures, their loupes and the chart, with its own "% even", go by the exposed outline.

## The notebook

A *rig* is the silver, plastic, wires and bars.

- **The clock** counts the bath's own seconds while the supply is on, so fast forward doesn't change a try's time. Stripping, hanging a pendant or setting up an entry zeroes it.
- **Each verdict writes one entry.** "Write it down" writes one whenever there's silver in the tank. That has the goal's percentage in place of a verdict, even at 100%, and never counts toward a best. An entry's thinnest and thickest go by the whole outline, as the goal does.
- **"Hands-on"** means that the rig, the voltage or the air was changed, or the solution was stirred by hand, or the supply was switched back on, after the clock had started, even if it was changed back. Switching the supply off doesn't count, and nor does fast forward, a tap on the solution or a gesture that changes nothing.
- **Entries are listed newest first,** and a switch narrows them to the silver that's in the tank. Each shape's highest verdict is marked "Best", the earliest if they tie.
- **"Set up"** puts an entry's rig in place of all that's in the tank, with its voltage, its air, its pendant's button and a stripped coat. The two switches and the tool stay as they are. That rig counts as unchanged until you change it.
- **"Remove"** asks first, and nothing else drops or alters an entry.

## What's saved

- A reload brings back the notebook, the pendant's button, the voltage, the air, the rig as the last finished gesture or undo left it, and whether that counts as changed.
- An entry is on disk a moment after it's written, and the browser would ask before a reload in that moment.
- Tabs share the notebook, and each keeps its own tank. A reload gets the tank that was saved last. That's whenever a gesture that changed the rig ends or is undone, a knob is turned, a pendant is hung or an entry is set up.
- If saving fails, the page says so and works on, and has the browser ask before a reload. It tries the tank again at the next of those moments.
- If something that's saved is damaged, or has a rig that the tank's rules forbid, the page says so and opens the rest. For a damaged tank, it hangs the Star. A damaged entry is left where it's saved, and is reported at each visit.
- A checksum finds damage. A rig is forbidden if it hasn't four bars, has a wire that isn't on silver, or has anything nearer to a bar, the glass or the surface than the tools allow.

## What the brief left open

- **Exposed** means touching solution that's joined to the surface or to a bar. A sealed hole, such as the key's, doesn't count, and nor does metal that's pressed against plastic. A loose piece does count, so it holds the thinnest spot at zero until it's wired.
- A line is filled in if it ends within five cells of where it began. One that's under twenty cells long isn't, so a small loop stays open as an eye.
- The picture smooths the cells, but draws a sliver, a neck or a hair's gap about a cell across, however thin it is. A corner where two cells of metal meet passes neither current nor solution. It's drawn as a gap if just one of them is wired, and otherwise closed.
- The solution never overflows. What a drawing or a bar pushes aside is shared among the other cells in proportion to what they hold, so a large drawing has a stronger, darker bath.
- A loose piece blocks the current as plastic does. Real metal would pass some along.
- Where the solution is below an eighth of its strength, a wall takes only in proportion to what's left, so some copper gets past the mouth of a notch.
- Air mixes the bath in two ways. Its bubbles drive the flow, and it speeds up diffusion everywhere, which stands for eddies too fine for the grid. That's what feeds the bottom of a narrow notch.
- The coat doesn't change the pendant's shape in the field. It's drawn a cell deep for each 10 µm at first, and is squeezed as it thickens, so read it by its rings. The lumps are a drawing of how much of it went on rough.
- The streaks are markers that move faster than the copper does, and aren't counted.
- If outline is erased or drawn over, its coat goes back to the bars. If an edit only changes its slant, its coat is measured over the area that it was laid on, until it's stripped.

## The code

It's all in `site/src`. Start with `world.stet`, which steps everything on the CPU, and keeps what an undo goes back to.

| | |
|-|-|
| `rules/` | The copper, what's connected and exposed, and the gauges, with their proofs |
| `rig/` | Drawings, bars and wires, and how they become cells and an outline, with the proofs of that |
| `physics/` | The field, the flow, plating, ions and bubbles |
| `hand.stet`, `readings.stet`, `verdict.stet` | What the pointer does, what the instruments say, and how a try is judged |
| `knobs.stet`, `setup.stet`, `sealed.stet` | What a try begins from, and the checksum that it's saved with |
| `notebook/` | An entry, the entries' order and the bests |
| `picture/` | The shaders |
| `page/` | The controls, the panel, the frame loop, the notebook's drawer, and saving |

The page uses Stet's look, icons, dialog, toasts, tooltips and shortcuts. It leaves out extra/zoomable, since dragging on the tank is taken by the tools, and the loupes do the magnifying. It leaves out tabs too, since the tools and pendants are choices that have no panels. And it leaves out extra/data_table, since the notebook is a list of pictured entries in one fixed order, with nothing to sort or select.
