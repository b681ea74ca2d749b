# The Great Circulating Circus

Draw a circus poster with a brush that makes blood vessels. A troupe of 200 red cells in tiny hats
carries all the color, and every stroke competes for them.

It's a web page written in Stet, whose pages are experimental. It has been tried only in Chromium.

    stet run --watch    # serves it at http://127.0.0.1:8080, and needs Node 22.15 or later
    stet test           # the page tests need Chromium
    stet prove

## How to use it

- **Draw** anywhere outside the ring. Slow strokes are wide and busy, and quick ones are hairlines.
  Cells are fired to where a stroke starts, and a vein takes them home from where it ends.
- **Shade by diverting traffic.** Start or end a stroke on another vessel to make a junction. A fat
  branch leaves the vessel pale on one side of it. Lines that merely cross don't join.
- **For the surprise,** bring on the Lion, wait for its color, and then add the Fat shortcut.
- **Click a cell** and a spotlight follows it, in slow motion through the heart and lungs. Escape or
  a click on bare paper brings the lights up. P pauses the show.
- **Undo** (Ctrl or ⌘ Z) reels in the last vessel, and its passengers parachute to their seats. Add
  Shift to redo. A ready-made act is one step, and so is Clear. Undo remembers the last 1,000 steps.
- **Save poster** downloads a 2400 × 1800 PNG, with your own words on the banner.

The browser keeps your strokes, and its tabs share them. After a reload or another tab's change, the
poster has the color that it would have settled at, and Undo goes back a stroke at a time, to the
settled color of each. The earlier steps are forgotten then, so **a Clear can no longer be undone,**
and there's nothing to redo. A poster holds 200 strokes, or about 60 times its own width of line.

## The rules it keeps

The rules are in site/src/rules, the painters in site/src/paint, and the state and views in site/src.
The proofs cover calls that return. That nothing panics is only tested.

| Rule | Proved | Only tested |
|-|-|-|
| The number of cells never changes. | There are always 200, and the counts for the four stages add up to that. | That the page shows those counts. |
| Whatever enters a junction leaves it. | The flow into each junction equals the flow out, exactly, and all that leaves the cannon comes home. A moving cell gets on the roads only at the cannon, goes from a stretch only to one that leaves the junction at its end, and gets off only at home. | That the junctions are where the lines meet, that the flow divides by width and length as it would in real pipes, and that every cell does get home. That each junction has a way out is checked whenever the flow is worked out. |
| Every round trip goes right heart, lungs, left heart, drawing. | As time passes, a cell stays in its stage or goes to the next. Changing the poster changes no cell's stage. | That every way from the cannon to a vein is through a drawn vessel, and that the spotlight reports the chambers in order. |
| The cells carry all the color. | As time passes, a tone deepens only where a cell has just passed. Drawing adds no color. Every tone is from 0 to 1,000, and there's one for each segment of each vessel, and none for a flight or a vein. | That a passing cell does deepen the tone, and that it settles or fades to what its traffic keeps up. |
| Undo restores the earlier flow and color exactly. | After up to 1,000 steps, with any mix of Undo, Redo and waiting, undoing them all leaves the strokes, flow and ink identical to what they were. So does redoing whatever was undone. A cell whose road has gone gets a parachute, and no other cell is moved. | That parachutes land, and that the same ink paints the same pixels. |

The seats count as the queue for the right heart, and flights, veins and parachutes as part of the
drawing. A blank poster has no round trips, so the cells wait. Undo is exact even if the color was
still arriving, and the cells then carry on from there.

## Stet's parts

The page uses the starter's look, icons, widgets/shortcuts and storage. It leaves out these, which
might have fitted:

- extra/undo, since its steps are private, and the proof of several Undos has to say what they hold.
- extra/zoomable, since it pans by dragging, and here a drag draws.
- widgets/toasts, since the ringmaster remarks on every stroke, and toasts would pile up.
- widgets/dialog, since a Clear by mistake can be undone on the spot, and so needs no question.
- extra/data_table, since the roll call is four steps in a fixed order, and not data to sort.
