# The Great Circulating Circus

Draw a circus poster with a brush that makes blood vessels. A troupe of 200 red cells in tiny hats
carries all the color, and every stroke competes for them.

It's a web page written in Stet, whose pages are experimental. It has been tried only in Chromium.

    stet run --watch     # serves it at http://127.0.0.1:8080, and needs Node 22.15 or later
    stet test --scripts  # the page tests and the crash test need Chromium
    stet prove

## How to use it

- **Draw** anywhere outside the ring. Slow strokes are wide and busy, and quick ones are hairlines.
  Cells are fired to where a stroke starts, and a vein takes them home from where it ends.
- **Shade by diverting traffic.** Start or end a stroke on another vessel to make a junction. A fat
  branch leaves the vessel pale on one side of it. Lines that merely cross don't join. Blood has to
  run downhill, so a joined stroke may flow backward, and if its ends touch two places that are
  about equally far downstream, only its start joins.
- **For the surprise,** bring on the Lion, wait for its color, and then add the Fat shortcut.
- **Hurry** (H) saves you the wait. When it goes dim, the color is all in.
- **Click a cell** and a spotlight follows it, in slow motion through the heart and lungs. Escape or
  a click on bare paper brings the lights up. P pauses the show.
- **With no pointer,** Tab to the poster. Arrows move a nib, Space starts and ends a stroke, 1, 2 and
  3 set its width, and Enter follows the nearest cell.
- **Undo** (Ctrl or ⌘ Z) reels in the last vessel, and its passengers parachute to their seats. Add
  Shift to redo. A ready-made act is one step, and so is Clear, which asks first. Undo remembers
  the last 1,000 steps.
- **Save poster** downloads a 2400 × 1800 PNG, with your own words on the banner.

The browser keeps your strokes, and its tabs share them. After a reload or another tab's change, the
poster has the color that it would have settled at, and Undo goes back a stroke at a time, to the
settled color of each. The earlier steps are forgotten then, so **a Clear can no longer be undone,**
and there's nothing to redo. A poster holds 200 strokes, or about 60 times its own width of line.

## Retouching

- **Turn Retouch on,** and a click picks a vessel instead of a cell. It takes the nearest line among
  the vessels with a wall within 24 pixels, or else none, and never draws. The nib's Enter picks the
  nearest at any distance, and a drag still draws.
- **Busiest** picks the largest share, which is the flow in a vessel's busiest stretch. All ties go
  to the newest. **Previous** and **Next** go round in drawing order. With nothing picked, they start
  from the last and the first. All three need Retouch on.
- Shares within 0.005 of a point of the largest tie with it, since rounding leaves equal vessels a few
  parts in 100,000 apart. Shares that merely print alike, such as two that are "under 1%", don't tie.
- **The pick** is highlighted over everything, but not in the saved picture. It's no Undo step, and
  stays with its vessel until that leaves the poster, Escape is pressed, Retouch goes off, or another
  tab changes the poster.
- **Widen** and **Squeeze** move a notch. Each width is the drawn one, multiplied or divided by 1.25
  for each notch, and held between 2.2 and 28. They move no line or cell, and change no junction. The
  cells weave to the new walls once they move on. New strokes join by the present widths.
- **Re-ink** gives the vessel the dipped ink. It's bare until cells bring that.
- **Remove** reels it in. Each end that was joined to it stays put as a separate loose end, with a
  flight if it was laid as the upstream end, and otherwise a vein. Cells on a removed or relaid road
  parachute. A vessel's own flight and vein go with it, even if a freed end gets one on the same line.
- Where several vessels meet, the later ones are joined to the oldest. So removing the oldest parts
  them all, and removing another leaves the rest joined.
- Each retouch is one Undo step, and is saved and shared as a stroke is. An act's vessel counts as
  present until it's removed. After a reload, Undo takes off the newest remaining vessel, and leaves
  the rest as retouched.
- A disabled button keeps the keyboard's focus, and Tab still stops at it.

## Hurrying

- **Hurry** (H) runs the show fast until the poster has the color that a reload would show, and then
  the ringmaster says so. The cells still bring that color, so they move on and count their trips,
  even if the show is paused.
- Afterward the show is paused, or playing at its usual pace, as it was before. The pick and the
  spotlight stay with their vessel and cell. Retouch may be on or off.
- Hurry is disabled just when no color is left to arrive or fade, so it also goes dim if you wait.
  The ringmaster doesn't remark on that.
- Escape, switching Pause, or any change to the poster, even another tab's, calls off a Hurry that
  isn't over. The color stays as far as it got. New words on the banner, a refused stroke and a second
  press don't call it off.
- H presses it once, however long it's held, except in the banner's field.
- It's no Undo step, and leaves Redo available. It saves nothing, and other tabs don't notice it.

Timed by hand, a Hurry took about 0.2 seconds for the Lion, and 0.4 beside 160 hairlines. On four
posters near the size limits it took up to 1.1 seconds, and no frame took much over 0.1.

## What a crash can still lose

Each change to the strokes or the banner is saved in Stet's `:unsent` storage, and reaches the disk a
moment later. A crash can still lose:

- The stroke in hand, and a change from that last moment. On a full poster, a change was lost to a
  kill after 0.1 seconds, and kept after 0.3.
- Changes that a full device couldn't save, for which the page shows a notice.
- Undo's and Redo's steps, as a reload does.
- A change that's made just as the page opens again. An earlier poster may show until the latest is
  back, which took about 0.4 seconds when it was full.

None of this is proved. test/crash.mjs kills a real Chromium two seconds after a Clear of an older
poster, and again after an act and new words, and finds each change on the next start. The times
above were measured by hand. Page tests cover older saves, damaged ones, a full device and several
tabs. A power cut, a phone, and a crash with several tabs open or a full disk weren't tried.

## The rules it keeps

The rules are in site/src/rules, the painters in site/src/paint, and the state and views in site/src.
The proofs cover calls that return. That nothing panics is only tested.

| Rule | Proved | Only tested |
|-|-|-|
| The number of cells never changes. | There are always 200, and the counts for the four stages add up to that. | That the page shows those counts. |
| Whatever enters a junction leaves it. | The flow into each junction equals the flow out, exactly, and all that leaves the cannon comes home. A moving cell gets on the roads only at the cannon, goes from a stretch only to one that leaves the junction at its end, and gets off only at home. It enters each stretch at its start, and leaves at its end. | That the junctions are where the lines meet, that the flow divides by width and length as it would in real pipes, that the cells divide as the flow does, and that every cell does get home. That each junction has a way out is checked whenever the flow is worked out. |
| Every round trip goes right heart, lungs, left heart, drawing. | As time passes, a cell stays in its stage and chamber, or goes to the next. It leaves the cannon only on a flight, leaves a flight only for a vessel, and gets home only by a vein, though it may pass from a vein into another vessel first. Changing the poster changes no cell's stage, and swaps no road under a cell. | That each stroke makes one vessel, where it was drawn, and that the spotlight shows the chambers. |
| The cells carry all the color. | As time passes, a tone deepens only where a cell has just passed. Drawing adds no color. Nor does a retouch: a vessel with the same line and ink keeps its tones, and any other is bare. Every tone is from 0 to 1,000, and there's one for each segment of each vessel, and none for a flight or a vein. | That a passing cell does deepen the tone, that it settles or fades to what its traffic keeps up, and that the cell is painted where it inks. |
| Undo restores the earlier flow and color exactly. | Undoing a step leaves the strokes, flow and ink identical to what they were just before it. That holds after any drawing, retouching, clearing, Undo, Redo, waiting and hurrying in between, as long as the step has stayed among the last 1,000. Redo likewise brings back what was there just before its Undo. A reopened poster is undone a stroke at a time, to the settled color. A cell gets a parachute just if no stretch of its road is left under it, and any other keeps its place along its road. A road is the same if it has the same kind and line, and belongs to the same vessel. | That only removed or relaid roads lose their stretches, that parachutes land, that the buttons and keys make those changes, that the strokes are saved, and that the same ink paints the same pixels, even on a crowded poster. |
| An act's button never gives a second copy of a vessel. | An act counts as whole just if each of its strokes is on the poster, in any ink and at any notch. The strokes picked to make it whole are its own, include every one that's missing, and include none that's there. | That they come once each and in the act's order, that the button adds those or none, and that it goes by what other tabs have saved. |
| Retouching one vessel never moves another, or makes or breaks a junction between others. | A retouch changes just its own vessel's notch or ink, or removes just that vessel. Every vessel that's left has the very same line, and the same record of where its ends are joined and which is upstream. The others keep their ink and widths too. | That the junctions follow those records, that freed ends come loose, that a reload changes none of this, that a notch gives the right widths, and that no cell is painted elsewhere. |
| Busiest picks the largest share. | Of the flows that it's given, it picks the newest that's within 0.005 of a point of the largest. | That those are the vessels' shares, all other picking, and how long a pick lasts. |
| Hurry changes no vessel, junction or flow. | Hurrying leaves the strokes, the junctions, the flow, and the steps of Undo and Redo identical. It only lets time pass, so the rules above about cells and color hold at each of its steps. | That the page saves nothing for it, and keeps the pick, the spotlight and Pause as they were. |
| A Hurry that finishes leaves exactly the color that the poster settles at. | A Hurry counts as finished, and a poster as settled, just if every tone is what reopening the same strokes gives. | That a Hurry does finish, and how soon, that waiting then changes no tone, that the button and the ringmaster go by those answers, and what calls a Hurry off. |

- The seats count as the queue for the right heart, and the roll call counts flights, veins and
  parachutes as part of the drawing. A blank poster has no round trips, so the cells wait.
- A parachute is the one way back that may miss every vessel. It isn't counted as a trip.
- Undo, Redo and reopening a poster put color back with no cell to bring it. Undo is exact even if
  the color was still arriving, and the cells then carry on from there.
- A road that has never had a cell gets the next one at its junction, unless it's dry. So after an act
  or a reload, the first cells go everywhere before the traffic settles.
- A tab that has missed another's changes catches up first. It then adds a new stroke, or what an act
  still lacks, but skips an Undo, Redo, Clear or retouch. Hurry is no change, so it doesn't catch up.
- A crowded poster's color is repainted less often, and on a full one it can be 18 frames behind.
  Drawing, retouching, Undo, Redo and the last of the color still show at once.
- A vessel may run under the ring or the banner, and be joined there.
- Undo's and Redo's steps don't outlast a reload.
- A stroke that would overfill the poster is refused whole.
- An act's button is disabled only while all of its vessels are on the poster. Otherwise it adds just
  the missing ones, in the act's order, as one step. If those don't all fit, it adds none.
- One press of P switches once, however long it's held. The keys for Undo and Redo repeat.
- If a touch is interrupted or the window loses the focus, the stroke ends as if the hand had lifted
  there. A press that was still within a click's ten pixels does nothing. Escape drops a stroke.
- A poster or a banner that an earlier version saved opens as it is, even on a full device, until a
  change to it has been saved. From then on the older save is ignored, even if the later one is
  damaged, and so is whatever a tab that still runs that version saves.
- A tab that still runs a version from before Retouch shows the drawn widths and joins the strokes
  afresh. If it then saves a change, the notches and the kept junctions are lost, so reload it first.

A stroke's line and junctions follow from what its ends touch, until a retouch pins every stroke to
how it lies (rules/layout.stet). The pins are saved with the strokes.

The proofs stop at `Circus`, in rules/circus.stet, whose three methods are the page's only way to
change the poster or the troupe. rules/undoing.stet has the proofs about runs of steps. Of the page
itself, it's proved only that it calls `show.clear` after a yes. The brush, the keys, the clock,
storage and painting are only tested. The generated posters are drawn on a small grid, under and
round the ring, along the border, and on both sides of the ring.

## Stet's parts

The page uses the starter's look, icons, widgets/dialog, widgets/shortcuts and storage. It leaves out
these, which might have fitted:

- extra/undo, since its steps are private, and the proof of several Undos has to say what they hold.
- extra/zoomable, since it pans by dragging, and here a drag draws.
- widgets/toasts, since the ringmaster remarks on every stroke, and toasts would pile up.
- extra/data_table, since the roll call is four steps in a fixed order, and not data to sort.
