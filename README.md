# The Great Circulating Circus

Draw a circus poster with a brush that makes blood vessels. A troupe of 200 red cells in tiny hats
carries all the color, and every stroke competes for them.

It's a web page written in Stet, whose pages are experimental. It has been tried only in Chromium.

    stet run --watch     # serves it at http://127.0.0.1:8080, and needs Node 22.15 or later
    stet test --scripts  # the page tests and the scripts in test/ need Chromium
    stet prove

## How to use it

- **Draw** anywhere outside the ring. Slow strokes are wide and busy, and quick ones are hairlines.
  Cells are fired to where a stroke starts, and a vein takes them home from where it ends.
- **Shade by diverting traffic.** Start or end a stroke on another vessel to make a junction. A fat
  branch leaves the vessel pale on one side of it. Lines that merely cross don't join. Blood has to
  run downhill, so a joined stroke may flow backward, and if its ends touch two places that are
  about equally far downstream, only its start joins.
- **For the surprise,** bring on the Lion, wait for its color, and then add the Fat shortcut.
- **Hurry** (H) saves you the wait. When it goes dim, the color is all in.
- **Click a cell** and a spotlight follows it, in slow motion through the heart and lungs. Escape or
  a click on bare paper brings the lights up. P pauses the show.
- **With no pointer,** Tab to the poster. Arrows move a nib, Space starts and ends a stroke, 1, 2 and
  3 set its width, and Enter follows the nearest cell.
- **Undo** (Ctrl or ⌘ Z) reels in the last vessel, and its passengers parachute to their seats. Add
  Shift to redo. A ready-made act is one step, and so is Clear, which asks first. Undo remembers
  the last 1,000 steps.
- **Save poster** downloads a 2400 × 1800 PNG, with your own words on the banner.

The browser keeps your strokes, and its tabs share them. After a reload or another tab's change, the
poster has the color that it would have settled at, and Undo goes back a stroke at a time, to the
settled color of each. The earlier steps are forgotten then, so **a Clear can no longer be undone,**
and there's nothing to redo. A poster holds 200 strokes, or about 60 times its own width of line.

## On the screen

- **At any size from 320 × 280 up,** the whole poster fits, and at least 44 pixels of the panel show.
  A finger on the poster draws, and one on the panel scrolls to every control.
- In a window that's wider than it's tall, the poster stays in view while the panel scrolls. The
  panel is beside it from a width of 568, and below it otherwise. In an upright window the panel is
  below, and they scroll together.
- **If the browser's graphics restart,** the poster comes back by itself as soon as it can be drawn,
  paused or playing. A Save poster that's under way then jams and downloads nothing, so press it again.
- **In a high-contrast theme,** the inks and the nib keep their own colors. The dipped ink has a ring,
  and the current stop is filled in, both in the theme's color for text.
- **The spotlight's words go by where its cell is drawn.** In the lungs it's on its way to a tent,
  then collects oxygen while it's inside or just at the door, and then carries that to the left heart.
  The roll call counts all three as Lungs, and marks "tent".
- A cell "files into the right atrium" from the moment that it leaves its seat. It "is fired from the
  cannon" once it's out of the left ventricle, though the roll call marks "ventricle" up to the muzzle.

## Retouching

- **Turn Retouch on,** and a click picks a vessel instead of a cell. It takes the nearest line among
  the vessels with a wall within 24 pixels, or else none, and never draws. The nib's Enter picks the
  nearest at any distance, and a drag still draws.
- **Busiest** picks the largest share, which is the flow in a vessel's busiest stretch. All ties go
  to the newest. **Previous** and **Next** go round in drawing order. With nothing picked, they start
  from the last and the first. All three need Retouch on.
- Shares within 0.005 of a point of the largest tie with it, since rounding leaves equal vessels a few
  parts in 100,000 apart. Shares that merely print alike, such as two that are "under 1%", don't tie.
- **The pick** is highlighted over everything, but not in the saved picture. It's no Undo step, and
  stays with its vessel until that leaves the poster, Escape is pressed, Retouch goes off, or another
  tab changes the poster.
- **Widen** and **Squeeze** move a notch. Each width is the drawn one, multiplied or divided by 1.25
  for each notch, and held between 2.2 and 28. They move no line or cell, and change no junction. The
  cells weave to the new walls once they move on. New strokes join by the present widths.
- **Re-ink** gives the vessel the dipped ink. It's bare until cells bring that.
- **Remove** reels it in. Each end that was joined to it stays put as a separate loose end, with a
  flight if it was laid as the upstream end, and otherwise a vein. Cells on a removed or relaid road
  parachute. A vessel's own flight and vein go with it, even if a freed end gets one on the same line.
- Where several vessels meet, the later ones are joined to the oldest. So removing the oldest parts
  them all, and removing another leaves the rest joined.
- Each retouch is one Undo step, and is saved and shared as a stroke is. An act's vessel counts as
  present until it's removed. After a reload, Undo takes off the newest remaining vessel, and leaves
  the rest as retouched.
- A disabled button keeps the keyboard's focus, and Tab still stops at it.

## Hurrying

- **Hurry** (H) runs the show fast until the poster has the color that a reload would show, and then
  the ringmaster says so. The cells still bring that color, so they move on and count their trips,
  even if the show is paused.
- Afterward the show is paused, or playing at its usual pace, as it was before. The pick and the
  spotlight stay with their vessel and cell. Retouch may be on or off.
- Hurry is disabled just when no color is left to arrive or fade, so it also goes dim if you wait.
  The ringmaster doesn't remark on that.
- Escape, switching Pause, or any change to the poster, even another tab's, calls off a Hurry that
  isn't over. The color stays as far as it got. New words on the banner, a refused stroke and a second
  press don't call it off.
- H presses it once, however long it's held, except in the banner's field.
- It's no Undo step, and leaves Redo available. It saves nothing, and other tabs don't notice it.

Timed by hand, a Hurry took about 0.2 seconds for the Lion, and 0.4 beside 160 hairlines. On four
posters near the size limits it took up to 1.1 seconds, and no frame took much over 0.1.

## A save that can't be read

- The page opens blank, and the ringmaster says why in place of his welcome. That includes an earlier
  version's save, if it's the one that would have opened.
- If only the banner's words can't be read, it has the usual ones, and he says that instead.
- He says it at each opening until that save has been replaced, and stops if a readable one arrives.
  The page doesn't repair the save, and opening it changes nothing.
- A tab that's already open keeps its poster.
- A save that has no list of strokes counts as unreadable. Damage that leaves a sound poster, such as
  one changed digit, can't be noticed.

## What a crash can still lose

Each change to the strokes or the banner is saved in Stet's `:unsent` storage, and reaches the disk a
moment later. A crash can still lose:

- The stroke in hand, and a change from that last moment. On a full poster, a change was lost to a
  kill after 0.1 seconds, and kept after 0.3.
- Changes that a full device couldn't save, for which the page shows a notice.
- Undo's and Redo's steps, as a reload does.
- A change that's made just as the page opens again. An earlier poster may show until the latest is
  back, which took about 0.4 seconds when it was full.

None of this is proved. test/crash.mjs kills a real Chromium two seconds after a Clear of an older
poster, and again after an act and new words, and finds each change on the next start. The times
above were measured by hand. Page tests cover older saves, damaged ones, a full device and several
tabs. A power cut, a phone, and a crash with several tabs open or a full disk weren't tried.

## Limits

- **A Remove is final after a reload or another tab's change.** Undo then takes off the newest vessel
  that's left, and doesn't bring back the removed one.
- **H and P don't work on a Russian keyboard layout.** The Hurry and Pause buttons do.
- **In an upright window, a very broad touch on the panel's top edge can draw.**
- **The notice that the device is full covers the panel's smallest strip** until it's dismissed.

## The rules it keeps

A *road* is a vessel, a flight from the cannon to a vessel, or a vein that leads home.

The proofs are about the poster and the cells as the program records them. For every rule, these are
only tested: that the brush, the buttons and the keys make the right changes, that the screen and the
saved picture show what's recorded, that the strokes are saved, and that nothing panics. One thing is
proved of the page itself: Clear happens only after a yes.

**The number of cells never changes.**
- Proved: there are always 200, and the roll call's four counts add up to that.

**Whatever enters a junction leaves it.**
- Proved: the flow into each junction equals the flow out, exactly, and all that leaves the cannon
  comes home. Unless it parachutes, a cell gets on the roads only at the cannon and off only at home.
  It changes roads only at a junction, by one of that junction's ways out.
- Only tested: that the junctions are where the lines meet, that the flow divides by width and length
  as in real pipes, that the cells divide as the flow does, and that every cell does get home.
- That each junction has a way out is checked whenever the flow is worked out.

**Every round trip goes right heart, lungs, left heart, drawing.**
- Proved: a cell never skips a chamber or goes back one. From the cannon it takes a flight, and then
  a vessel. Unless it parachutes, it gets home only by a vein, though a vein may lead into another
  vessel first. Changing the poster never moves a cell to another of the four stages.
- Only tested: that each stroke makes one vessel, where it was drawn.

**The cells carry all the color.**
- Proved: as time passes, color deepens only where a cell has just passed. Only vessels hold color,
  and never more than full strength. A new vessel starts bare, and so does one that's given a new
  ink. The other vessels have the same color just after that stroke or retouch as just before.
- Only tested: that a passing cell does add color, and that the color settles or fades to what the
  traffic keeps up.

**Undo restores the earlier flow and color exactly.**
- Proved: undoing a step leaves the strokes, flow and color just as they were before it, whatever
  drawing, retouching, clearing, Undo, Redo, waiting and hurrying came between. Redo likewise brings
  back what was there before its Undo. That holds for the last 1,000 steps, and only until a reload
  or another tab's change. From then on, Undo takes off a stroke at a time, to the settled color.
- Proved: when you change the poster, a cell whose road has gone or been laid afresh parachutes, and
  a cell that doesn't parachute keeps its place on its road. When another tab changes the poster,
  every cell that's on a road parachutes.
- Only tested: that your own change gives no other cell a parachute, that parachutes land, and that
  the same color paints the same pixels, even on a crowded poster.

**An act's button never gives a second copy of a vessel.**
- Proved: an act counts as whole just if each of its strokes is on the poster, however it's been
  re-inked, widened or squeezed. The strokes chosen to complete it are just the missing ones.
- Only tested: that they come once each and in the act's order, that all are added or none, and that
  other tabs' strokes are counted.

**Retouching one vessel never moves another, or makes or breaks a junction between others.**
- Proved: a retouch changes just that vessel's notch or ink, or removes just that vessel. The others
  keep their ink and widths. Every vessel that's left keeps its line, and its record of where its
  ends are joined and which is upstream.
- Only tested: that the junctions follow those records, that freed ends come loose, that a notch
  gives the right widths, that no cell jumps, and that a reload changes none of this.

**Busiest picks the largest share.**
- Proved: of the shares that it's given, it picks the newest within 0.005 of a point of the largest.
- Only tested: working out those shares, all other picking, and how long a pick lasts.

**Hurry changes no vessel, junction or flow.**
- Proved: hurrying leaves the strokes, the junctions, the flow, and the steps of Undo and Redo just
  as they were. All it does is let time pass, for which the rules above about cells and color hold.
- Only tested: that it saves nothing, and keeps the pick, the spotlight and Pause as they were.

**A Hurry that finishes leaves exactly the color that the poster settles at.**
- Proved: a Hurry counts as finished, and the color as all in, just if the whole poster has the color
  that reopening the same strokes gives.
- Only tested: that this is also the color that waiting brings, and that it then stays. So are
  whether and how soon a Hurry finishes, and what calls one off.

**A finger can always reach every control without drawing.**
- Only tested, on emulated touch screens: the fit at 252 sizes, and swipes to every control at six.

**The page never looks wiped while it has your poster, and tells you if that can't be read.**
- Only tested. test/graphics.mjs restarts a real Chromium's graphics four times running, and page
  tests open damaged saves. While the browser can't draw at all, the poster is still missing.

**The spotlight's words agree with where its cell is shown.**
- Only tested: for every cell, at each hundredth of its way through each part of the ring.
  test/contrast.mjs tests that the current stop and the inks show in high-contrast themes.

### Smaller rules

- The seats count as the queue for the right heart, and the roll call counts flights, veins and
  parachutes as part of the drawing. A blank poster has no round trips, so the cells wait.
- A parachute is the one way back that may miss every vessel. It isn't counted as a trip.
- Undo, Redo and reopening a poster put color back with no cell to bring it. Undo is exact even if
  the color was still arriving, and the cells then carry on from there.
- A road that has never had a cell gets the next one at its junction, unless it's dry. So after an act
  or a reload, the first cells go everywhere before the traffic settles.
- A tab that has missed another's changes catches up first. It then adds a new stroke, or what an act
  still lacks, but skips an Undo, Redo, Clear or retouch. Hurry is no change, so it doesn't catch up.
- A crowded poster's color is repainted less often, and on a full one it can be 18 frames behind.
  Drawing, retouching, Undo, Redo and the last of the color still show at once.
- A vessel may run under the ring or the banner, and be joined there.
- Undo's and Redo's steps don't outlast a reload.
- A stroke that would overfill the poster is refused whole.
- An act's button is disabled only while all of its vessels are on the poster. Otherwise it adds just
  the missing ones, in the act's order, as one step. If those don't all fit, it adds none.
- One press of P switches once, however long it's held. The keys for Undo and Redo repeat.
- If a touch is interrupted or the window loses the focus, the stroke ends as if the hand had lifted
  there. A press that was still within a click's ten pixels does nothing. Escape drops a stroke.
- A poster or a banner that an earlier version saved opens as it is, even on a full device, until a
  change to it has been saved. From then on the older save is ignored, even if the later one is
  damaged, and so is whatever a tab that still runs that version saves.
- A tab that still runs a version from before Retouch shows the drawn widths and joins the strokes
  afresh. If it then saves a change, the notches and the kept junctions are lost, so reload it first.

### Where to look

The rules are in site/src/rules, the painters in site/src/paint, and the state and views in site/src.

A stroke's line and junctions follow from what its ends touch, until a retouch pins every stroke to
how it lies (rules/layout.stet). The pins are saved with the strokes.

The page changes the poster and the troupe only through the three methods of `Circus`, in
rules/circus.stet. rules/undoing.stet has the proofs about runs of steps, and rules/hurry.stet those
about Hurry. The tests' generated posters are drawn on a small grid, under and round the ring, along
the border, and on both sides of the ring.

## Stet's parts

The page uses the starter's look, icons, widgets/dialog, widgets/shortcuts and storage. It leaves out
these, which might have fitted:

- extra/undo, since its steps are private, and the proof of several Undos has to say what they hold.
- extra/zoomable, since it pans by dragging, and here a drag draws.
- widgets/toasts, since the ringmaster remarks on every stroke, and toasts would pile up.
- extra/data_table, since the roll call is four steps in a fixed order, and not data to sort.
