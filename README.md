# The Copper Plating Bath

A silver pendant hangs in a blue bath, opposite four copper bars. Copper dissolves from the bars, streams along the electric field and settles on the pendant. It crowds onto the points, which grow rough lumps, and neglects the hollows. Spent solution turns pale and rises in plumes. The coat is drawn magnified around the outline, and two loupes follow its thinnest and thickest spots.

The job is to get 10 µm on the whole outline, as evenly as you can.

- **Move** the bars, or tap one to turn it. Drag through the solution to stir it.
- **Draw** your own pendant, or pick one of five. **Erase** cuts it, and **Wire** connects a loose piece.
- **Shield** a greedy tip with plastic, so that the current has to go round. To take a shield off without harm, start the eraser on it.
- **Undo** takes back your last stroke, with any coat that it cost. So does Ctrl+Z, or Cmd+Z on a Mac.
- Lower the **voltage** for a slower and smoother coat, and turn on the **air** to keep the bath mixed.
- **Strip** the coat to try again. Its copper is cast back into the bars.
- The **notebook** has an entry for each verdict, and for each time that you **write it down**. Any of them can be **set up** again.

With a keyboard, tab to the tank. The arrow keys move the tool, five cells at a time with Shift, and Space presses it for as long as it's held.

Once you've changed what's in the tank, the page asks before it hangs another pendant or sets up an entry. The notebook and the tank are kept in the browser, so they outlast a reload.

It needs a browser that has WebGPU.

    stet run      # serves it at http://127.0.0.1:8080
    stet prove    # proves the claims
    stet test     # runs the tests, some of them in Chromium

## Its limits

- **A deep slit stays in the goal, however long it takes,** since it would really come out bare. One that's a cell wide and ten deep has under 4 µm after six minutes, with bars all round, 0.7 V and full air. It can be drawn over.
- **The coat isn't saved, and a strip can't be undone.** A reload strips it, and so does the S key, at once.
- **A try repeats closely, but not exactly,** since stripping and setting up leave the solution moving. The Star gets its 38% again with bars all round and full air, but a lone dot with no air gets from about 45% to 52%.
- **The notebook belongs to one browser,** and goes if its site data is cleared. An entry takes about 90 KB there.

## The rules that it keeps

Copper is counted in whole grains, on a grid of cells. The physics only proposes moves, and the code in `site/src/rules` makes them. These are proved:

1. **The copper in the bars, the bath and the coat always adds up to the same amount.** None of it is dissolved inside a solid, or coats anything but the metal's outline. What settles on a wall comes out of the cell in front of it, and no other. The three figures that are worked out for the panel add up too, and each is less than a milligram out.
2. **Copper settles only on metal that's connected to the supply.** That means that the supply is on, and that a path of metal cells, joined side to side, leads to a wire. No step of the world changes the coat anywhere else, thins it, or wears the bars while the supply is off. Moving, drawing, erasing, wiring or stirring never adds to it, and outline that's still there keeps just the copper and the thickness that it had. An undo only puts back coat that had settled, as rule 14 says. That any copper is proposed at all is only tested.
3. **Neither of two walls that face the same cell is served ahead of the other.** Connected metal takes all that's proposed for it if the cell in front of it has enough for all its walls. If not, they all go short in proportion, rounded down to a grain, whatever order they come in. That the physics proposes about the same for walls that the rig treats alike is only tested.
4. **The thinnest spot that's reported is the true thinnest on the exposed outline,** to the nanometer, and so is the thickest. There's no report only if nothing is exposed. The chart's samples are each exposed side of a cell just once, with its true thickness. That they run clockwise, and that the chart draws them, is only tested. The panel takes a reading about eight times a second.
5. **"Covered all over" is said just when the whole outline comes to have 10 µm,** which is all that would be exposed if the plastic were taken away. The verdict's evenness is that of the whole outline. The goal's progress is just what its thinnest spot has, up to 10 µm, or zero if it has no spots, so it's full just when the pendant is covered. That the page shows these is only tested.
6. **The advice names what stops the plating only when it's so:** nothing exposed, a supply that's off, used-up bars, a loose piece that's exposed, or plastic that hides outline that's short of 10 µm. If any of them is so, it names one, and says nothing of how the coat is going. Its words leave out the voltage when it's at its lowest, and the air when it's full. Its choice among the other advice, which includes "No current is getting through", and that the page tells it where the knobs are, is only tested. So is its timing: the page shows new advice once it has held for 0.6 seconds, but drops one of these at the first reading where it isn't so.
7. **The cells and wires that these rules go by are always the jeweler's.** A cell is metal, plastic or bar just when the drawing or a bar covers its center, except that plastic passes behind metal. The wires are just those that the rig has, and each is on metal. A brush adds just the cells under its stroke, where there's room for them. A tap takes off one wire that it touches, or else clips one on if there's metal there, and leaves all the others. The geometry that measures strokes, taps, bars, that room and the inside of a closed line is only tested. So is that the pointer works each tool, and that a bar moves when it has room.
8. **The whole top row of the solution stays liquid,** whatever is drawn or moved, and "joined to the surface" means to any cell of it. Nothing stands in the glass, and no bar shares a cell with metal or plastic.
9. **A stroke of the eraser that reaches plastic first never changes any silver, coat or wire.** It takes just the plastic under it. One that reaches silver alone first takes just the cells and wires under it. This is proved of each press, movement and lift, and so is that a stroke keeps to what it has settled on. That the page passes them on, from the pointer or the keyboard, is only tested, as are the ring's geometry and its color.
10. **The best for a shape of silver is the notebook's highest verdict on exactly those cells,** and there's none if it has none. An entry is marked "Best" just when it's that verdict, and the earliest of any that tie. The list has each entry once, or each that has the chosen silver, newest first, and a new entry is newer than all that the tab knows of. That the page shows these, and at every frame the best for the silver in the tank, is only tested.
11. **The clock gains one step of the bath just when the supply is on,** and stripping, hanging or setting up zeroes it. A change of rig or knob, or a movement of the rod, makes a try hands-on just when the clock has started. The steps and the supply's switch never do. That the page passes these on is only tested.
12. **An entry has the rig, knobs, clock, weight and whole outline's figures of its moment,** and a verdict just when it's given one. That the page writes one for each verdict, and can for any silver, is only tested. So is that nothing but "Remove" drops one. It's proved that "Remove" only does after a yes.
13. **Setting up gives the world exactly the rig, voltage, air and button that it's handed,** whatever was in the tank, with no coat. So does opening the page with a saved tank. A rig's parts read back from what's saved to the last bit, and are either refused or make just that rig, which keeps rules 7 and 8. That a rig which the tools made is never refused is only tested. So are the rest of an entry's way to storage and back, and all that's said under "What's saved".
14. **Undo gives exactly the rig from the last stroke's press, and never changes the coat on outline that the stroke left alone.** Outline that comes back has the copper, thickness and roughness that it had at the press, unless the bars and the solution have both run out, and it never has more. The clock, knobs and supply stay, the try is hands-on if the clock has started, and the rig counts as changed just if it did at the press. A gesture takes the last stroke's place just when it changes a cell, a smooth edge, a wire or a bar, and neither plating nor a knob uses it up. An undo is refused, and changes nothing, just during a gesture or when there's no stroke, and there's none after an undo, a strip, a hanging or a set-up, or as the page opens. That the button and keys pass it on, and that it's saved, is only tested. So is that a coat which goes short does so in proportion, that a strip repays the solution, and which cells an edge runs between.

The proofs are about calls that return. The sizes of the lists, and some indexes and sums, are checked as the program runs, and one that failed would stop the world. A test makes random gestures to look for that.

The rest is only tested:

- The physics: that copper drifts along the field, that tips get more than hollows and go rough, that the solution pales and rises, that bars all round, shields, air and stirring each help, and that notches keep gaining.
- That drawings up to the size of the tank are plated, and that pale solution stays pale when it makes way.
- That each of the five pendants can be finished in six minutes, with bars all round, 0.7 V and full air.
- How much outline each cell's side stands for, which a thickness is worked out from, and where the smooth edge runs between the cells.
- That each cell of metal or plastic is drawn, or touches one that is, even a sliver that the eraser has left. That silver looks joined to its wire, and solution to the open bath, just when it is, apart from solution behind the corner of a loose piece.
- The picture and the page. Tests look at pixels for the solution, pendant, bars, wires, shields, coat, lumps, ions, bubbles, rod, rings and loupes, and read the panel's figures and chart back. Others work the tools from the keyboard, undo strokes, see that the page asks before work is lost, and take the notebook through reloads, two tabs, damage and full storage. Nothing tests the room or the lines of equal voltage.

## What the eraser takes

A stroke goes by the first thing that its ring covers. Each one is decided afresh, and the keyboard works the same way.

- **Plastic first:** it takes only plastic until it's lifted, including any that passes behind silver. All silver, coat and wires stay. If the press, or one movement of the pointer, reaches plastic and silver together, that counts as plastic.
- **Silver alone first:** it takes everything under it.
- Plastic that's hidden behind silver doesn't count as reached. Nor do solution, bars or glass, and until a stroke reaches something, it changes nothing.

The ring has the plastic's color while a stroke takes only plastic, and while it hovers where a press would start such a stroke.

## What Undo takes back

A *stroke* here is one gesture, from press to lift, that changed the rig: drawing, shielding, erasing, wiring, or moving or turning a bar.

- Undo takes back the last stroke, however long ago that was. The silver, plastic, wires and bars are exactly as they were at its press, with the same smooth edges.
- **Outline that the stroke erased or drew over** comes back with the coat that it had at the press, as thick and as rough. Outline that goes away is treated as if it had been erased.
- **It isn't a rewind.** The rest of the outline keeps the coat that it has now, and the clock, knobs, switches and tool stay as they are.
- It counts as changing the rig for "Hands-on", and is saved as a finished gesture is. The page then asks before hanging a pendant only if it would have before the stroke.
- **There's one step, and no redo.** Stirring or turning a knob doesn't use it up. Nor does a gesture that leaves every cell, edge, wire and bar as it found them, such as drawing on a bar.
- There's nothing to undo after an undo, a strip, hanging a pendant, setting up an entry or a reload. That goes for a gesture that was under way at a strip or a hanging too. Then, and during any gesture, the button is disabled and the keys do nothing.
- **The coat that comes back is taken from the bars,** where it went. If they've been used up since, the solution lends the rest, and is paler until the next strip. If even that isn't enough, all of that coat comes back thinner in proportion, since no copper can be made and the rest of the coat is never touched.

## How a try is judged

A pendant is judged as it would come out of the tank. The goal's progress, the verdict, its evenness and the best score go by the whole outline that would be exposed if all the plastic were taken away. Outline that's under plastic, or shut in by it, counts with the coat that it has. So masking a part that already has its 10 µm is fair, and masking a bare one holds the goal at zero. A hole that the metal itself seals doesn't count.

A best belongs to a shape of silver, and two shapes are the same just when the same cells are silver. Plastic, wires, bars, knobs and the button that you began from make no difference. The panel shows the notebook's highest verdict for the shape that's in the tank, or none if it has none. Changing the silver loses no best, so when a shape comes back, its best does too.

Any shape can get a verdict, and it counts for the shape that's in the tank at that moment. So you may add a piece to draw current off a tip, and erase it or undo it before the end. A verdict comes only as the outline goes from short of the goal to covered. If the piece was covered too, and is then erased whole, what's left needs a try of its own. An undo that takes the outline from short to covered gets a verdict too, even if that coat has had one.

While plastic hides outline that's short of the goal, the advice says so. Only a supply that's off, used-up bars or a loose piece is named first.

The thinnest and thickest figures, their loupes and the chart, with its own "% even", go by the exposed outline.

## The notebook

A *rig* is the silver, plastic, wires and bars.

- **The clock** counts the bath's own seconds while the supply is on, so fast forward doesn't change a try's time. Stripping, hanging a pendant or setting up an entry zeroes it.
- **Each verdict writes one entry.** "Write it down" writes one whenever there's silver in the tank. That has the goal's percentage in place of a verdict, even at 100%, and never counts toward a best. An entry's thinnest and thickest go by the whole outline, as the goal does.
- **"Hands-on"** means that the rig, the voltage or the air was changed, or the solution was stirred by hand, after the clock had started, even if it was changed back. The two switches don't count, and nor does a tap on the solution or a gesture that changes nothing.
- **Entries are listed newest first,** and a switch narrows them to the silver that's in the tank. Each shape's highest verdict is marked "Best", the earliest if they tie.
- **"Set up"** puts an entry's rig in place of all that's in the tank, with its voltage, its air, its pendant's button and a stripped coat. The two switches and the tool stay as they are. That rig counts as unchanged until you change it.
- **"Remove"** asks first, and nothing else drops or alters an entry.

## What's saved

- A reload brings back the notebook, the pendant's button, the voltage, the air, the rig as the last finished gesture or undo left it, and whether that counts as changed.
- An entry is on disk a moment after it's written, and the browser would ask before a reload in that moment.
- Tabs share the notebook, and each keeps its own tank. A reload gets the tank that was saved last. That's whenever a gesture that changed the rig ends or is undone, a knob is turned, a pendant is hung or an entry is set up.
- If saving fails, the page says so and works on, and has the browser ask before a reload.
- If something that's saved is damaged, or has a rig that the tank's rules forbid, the page says so and opens the rest. For a damaged tank, it hangs the Star. A damaged entry is left where it's saved, and is reported at each visit.
- A checksum finds damage. A rig is forbidden if it hasn't four bars, has a wire that isn't on silver, or has anything nearer to a bar, the glass or the surface than the tools allow.

## What the brief left open

- **Exposed** means touching solution that's joined to the surface or to a bar. A sealed hole, such as the key's, doesn't count, and nor does metal that's pressed against plastic. A loose piece does count, so it holds the thinnest spot at zero until it's wired.
- A line is filled in if it ends within five cells of where it began. One that's under twenty cells long isn't, so a small loop stays open as an eye.
- The picture smooths the cells, but draws a sliver, a neck or a hair's gap about a cell across, however thin it is. A corner where two cells of metal meet passes neither current nor solution. It's drawn as a gap if just one of them is wired, and otherwise closed.
- The solution never overflows. What a drawing or a bar pushes aside is shared among the other cells in proportion to what they hold, so a large drawing has a stronger, darker bath.
- A loose piece blocks the current as plastic does. Real metal would pass some along.
- Where the solution is below an eighth of its strength, a wall takes only in proportion to what's left, so some copper gets past the mouth of a notch.
- Air mixes the bath in two ways. Its bubbles drive the flow, and it speeds up diffusion everywhere, which stands for eddies too fine for the grid. That's what feeds the bottom of a narrow notch.
- The coat doesn't change the pendant's shape in the field. It's drawn a cell deep for each 10 µm at first, and is squeezed as it thickens, so read it by its rings. The lumps are a drawing of how much of it went on rough.
- The streaks are markers that move faster than the copper does, and aren't counted.
- If outline is erased or drawn over, its coat goes back to the bars. If an edit only changes its slant, its coat is measured over the area that it was laid on, until it's stripped.

## The code

It's all in `site/src`. Start with `world.stet`, which steps everything on the CPU, and keeps what an undo goes back to.

| | |
|-|-|
| `rules/` | The copper, what's connected and exposed, and the gauges, with their proofs |
| `rig/` | Drawings, bars and wires, and how they become cells and an outline, with the proofs of that |
| `physics/` | The field, the flow, plating, ions and bubbles |
| `hand.stet`, `readings.stet`, `verdict.stet` | What the pointer does, what the instruments say, and how a try is judged |
| `knobs.stet`, `setup.stet`, `sealed.stet` | What a try begins from, and the checksum that it's saved with |
| `notebook/` | An entry, the entries' order and the bests |
| `picture/` | The shaders |
| `page/` | The controls, the panel, the frame loop, the notebook's drawer, and saving |

The page uses Stet's look, icons, dialog, toasts, tooltips and shortcuts. It leaves out extra/zoomable, since dragging on the tank is taken by the tools, and the loupes do the magnifying. It leaves out tabs too, since the tools and pendants are choices that have no panels. And it leaves out extra/data_table, since the notebook is a list of pictured entries in one fixed order, with nothing to sort or select.
