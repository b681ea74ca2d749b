# The Great Circulating Circus

This is a web page for drawing a circus poster, with a brush that makes blood vessels. A troupe of
200 red cells in tiny hats carries all the color, and every stroke competes for them. So one fat
shortcut can drain the color from a whole lion, and you learn to shade by diverting traffic.

## Make a poster

You need Stet, and Node 22.15 or later. In this folder, run:

    stet run

1. Open http://127.0.0.1:8080.
2. Press **Lion**. Its 36 vessels appear bare, and the cells begin to color them.
3. Press **Hurry**, and wait until the ringmaster says that the color is all in.
4. Press **Fat shortcut**. He says that it gets 88% of the traffic, and the Lion goes pale. Press
   **Undo**, and the color is back.
5. Choose an ink, and drag across the paper outside the ring to draw a vessel of your own. Press
   **Hurry** again to color it.
6. Replace the words in the field under "To the printer" with your own, and press **Save poster**.
   In a few seconds the browser downloads circulating-circus.png, which is 2400 × 1800 pixels.

Ctrl C stops the server, and the browser keeps your poster for next time.

## What's proved, and what's only tested

The proofs are about the poster and the cells as the program records them. One thing is proved of
the page itself, which is that Clear happens only after a yes. For every rule, it's only tested that
the brush, the buttons and the keys make the right changes, that the screen and the saved picture
show what's recorded, that the strokes are saved, and that nothing panics.

A *road* is a vessel, a flight from the cannon to a vessel, or a vein that leads home.

**The number of cells never changes.**
- It's proved that there are always 200, and that the roll call's four counts add up to that.

**Whatever enters a junction leaves it.**
- It's proved that the flow into each junction equals the flow out, exactly, and that all that
  leaves the cannon comes home. Unless it parachutes, a cell gets on the roads only at the cannon
  and off only at home. It changes roads only at a junction, by one of that junction's ways out.
- It's only tested that the junctions are where the lines meet, that the flow divides by width and
  length as in real pipes, that the cells divide as the flow does, and that every cell does get
  home.
- That each junction has a way out is checked whenever the flow is worked out.

**Every round trip goes right heart, lungs, left heart, drawing.**
- It's proved that a cell never skips a chamber or goes back one. From the cannon it takes a flight,
  and then a vessel. Unless it parachutes, it gets home only by a vein, though a vein may lead into
  another vessel first. Changing the poster never moves a cell to another of the four stages.
- It's only tested that each stroke makes one vessel, where it was drawn.

**The cells carry all the color.**
- It's proved that as time passes, color deepens only where a cell has just passed. Only vessels
  hold color, and never more than full strength. A new vessel starts bare, and so does one that's
  given a new ink. The other vessels have the same color just after that stroke or retouch as just
  before.
- It's only tested that a passing cell does add color, and that the color settles or fades to what
  the traffic keeps up.

**Undo restores the earlier flow and color exactly.**
- It's proved that undoing a step leaves the strokes, flow and color just as they were before it,
  whatever drawing, retouching, clearing, Undo, Redo, waiting and hurrying came between. Redo
  likewise brings back what was there before its Undo. That holds for the last 1,000 steps, and only
  until a reload or another tab's change. From then on, Undo takes off a stroke at a time, to the
  settled color.
- It's proved that when you change the poster, a cell whose road has gone or been laid afresh
  parachutes, and a cell that doesn't parachute keeps its place on its road. When another tab
  changes the poster, every cell that's on a road parachutes.
- It's only tested that your own change gives no other cell a parachute, that parachutes land, and
  that the same color paints the same pixels, even on a crowded poster.

**An act's button never gives a second copy of a vessel.**
- It's proved that an act counts as whole just if each of its strokes is on the poster, however it's
  been re-inked, widened or squeezed. The strokes chosen to complete it are just the missing ones.
- It's only tested that they come once each and in the act's order, that none are added unless all
  fit, and that other tabs' strokes are counted.

**Retouching one vessel never moves another, or makes or breaks a junction between others.**
- It's proved that a retouch changes just that vessel's notch or ink, or removes just that vessel.
  The others keep their ink and widths. Every vessel that's left keeps its line, and its record of
  where its ends are joined and which is upstream.
- It's only tested that the junctions follow those records, that freed ends come loose, that a notch
  gives the right widths, that no cell jumps, and that a reload changes none of this.

**Busiest picks the largest share.**
- It's proved that of the shares that it's given, it picks the newest within 0.005 of a point of the
  largest.
- Working out those shares, all other picking, and how long a pick lasts are only tested.

**Hurry changes no vessel, junction or flow, and ends at just the color that the poster settles
at.**
- It's proved that hurrying leaves the strokes, the junctions, the flow, and the steps of Undo and
  Redo as they were. All it does is let time pass, for which the rules above about cells and color
  hold. A Hurry counts as finished, and the color as all in, just if the whole poster has the color
  that reopening the same strokes gives.
- It's only tested that waiting brings that same color, that it then stays, and whether and how soon
  a Hurry finishes. So are the other rules under [Hurrying](#hurrying).

These four are only tested:
- **A finger can always reach every control without drawing.** Emulated touch screens test the fit
  at 252 sizes, and swipes to every control at six.
- **The page never looks wiped while it has your poster, and tells you if that can't be read.** A
  script restarts a real Chromium's graphics four times running, and page tests open damaged saves.
- **The spotlight's words agree with where its cell is shown.** That's tested for every cell, at
  each hundredth of its way through each part of the ring. A script tests that the current stop and
  the inks show in high-contrast themes.
- **A change that has reached the disk outlasts a crash.** A script kills a real Chromium two
  seconds after a Clear of an older poster, and again after an act and new words, and finds each
  change on the next start. Page tests cover older saves, a full device and several tabs.

## The rules

### Drawing

- You can draw anywhere outside the ring. A vessel may run under the ring or the banner, and be
  joined there.
- Slow strokes are wide and busy, and quick ones are hairlines. Cells are fired to where a stroke
  starts, and a vein takes them home from where it ends.
- A stroke that starts or ends on another vessel makes a junction, going by that vessel's present
  width. Lines that merely cross don't join. A fat branch leaves the vessel pale on one side of it.
- Blood has to run downhill, so a joined stroke may flow backward. If its ends touch two places that
  are about equally far downstream, only its start joins.
- If a touch is interrupted or the window loses the focus, the stroke ends as if the hand had lifted
  there. A press that was still within a click's ten pixels then does nothing. Escape drops a
  stroke.
- To draw with no pointer, Tab to the poster. Arrows move a nib, Space starts and ends a stroke, and
  1, 2 and 3 set its width.
- An act's button is disabled only while the act is whole, and otherwise adds what it lacks.

### The cells

- A click on a cell has a spotlight follow it, in slow motion through the heart and lungs. The nib's
  Enter follows the nearest cell. Escape or a click on bare paper brings the lights up.
- The spotlight's words go by where its cell is drawn. It "files into the right atrium" from the
  moment that it leaves its seat. In the lungs it's on its way to a tent, then collects oxygen while
  it's inside or just at the door, and then carries that to the left heart. It "is fired from the
  cannon" once it's out of the left ventricle.
- The roll call counts the seats as the queue for the right heart, and counts flights, veins and
  parachutes as part of the drawing. It marks "tent" all through the lungs, and "ventricle" up to
  the cannon's muzzle.
- A blank poster has no round trips, so the cells wait.
- A parachute takes a cell to its seat. That's the one way back that may miss every vessel, and it
  isn't counted as a trip.
- A road that has never had a cell gets the next one at its junction, unless it's dry. So after an
  act or a reload, the first cells go everywhere before the traffic settles.
- P pauses the show or plays it, once for each press, however long it's held.

### Undo

- Undo (Ctrl or ⌘ Z) takes back the last step, and reels in any vessel that it added. With Shift,
  the same keys redo, and both repeat while they're held.
- A stroke, an act, a retouch and a Clear are one step each, and Clear asks first. Picking and
  hurrying aren't steps, and a Hurry leaves Redo available.
- Undo, Redo and reopening a poster put color back with no cell to bring it. Undo is exact even if
  the color was still arriving, and the cells then carry on from there.
- After a reload or another tab's change, the poster has the color that it would have settled at,
  and there's nothing to redo. Undo then takes off the newest vessel that's left, leaves the rest as
  retouched, and gives them their settled color.

### Retouching

- With Retouch on, a click picks a vessel instead of a cell, and never draws, though a drag does. It
  takes the nearest line among the vessels with a wall within 24 pixels, or else none. The nib's
  Enter picks the nearest at any distance.
- **Busiest** picks the largest share, which is the flow in a vessel's busiest stretch. **Previous**
  and **Next** go round in drawing order, and with nothing picked they start from the last and the
  first. All three need Retouch on.
- All ties go to the newest vessel. Shares within 0.005 of a point of the largest tie with it, since
  rounding leaves equal vessels a few parts in 100,000 apart. Shares that merely print alike, such
  as two that are "under 1%", don't tie.
- The pick is highlighted over everything, but not in the saved picture. It stays with its vessel
  until that leaves the poster, Escape is pressed, Retouch goes off, or another tab changes the
  poster.
- **Widen** and **Squeeze** move a notch. Each width is the drawn one, multiplied or divided by 1.25
  for each notch, and held between 2.2 and 28. No cell jumps, and each weaves to the new walls once
  it moves on.
- **Re-ink** gives the vessel the dipped ink.
- **Remove** reels the vessel in. Each end that was joined to it stays put as a separate loose end,
  with a flight if it was laid as the upstream end, and otherwise a vein. A vessel's own flight and
  vein go with it, even if a freed end gets one on the same line.
- Where several vessels meet, the later ones are joined to the oldest. So removing the oldest parts
  them all, and removing another leaves the rest joined.

### Hurrying

- **Hurry** runs the show fast until the color is all in, and then the ringmaster says so. The cells
  bring that color, so they move on and count their trips, even if the show is paused.
- Afterward the show is paused, or playing at its usual pace, as it was before. The pick and the
  spotlight stay with their vessel and cell, and Retouch may be on or off.
- Hurry is disabled just when no color is left to arrive or fade, so it also goes dim if you wait.
  The ringmaster doesn't remark on that.
- Escape, switching Pause, or any change to the poster, even another tab's, calls off a Hurry that
  isn't over. The color stays as far as it got. New words on the banner, a refused stroke and a
  second press don't call it off.
- H presses Hurry once, however long it's held, except in the banner's field.
- A Hurry is no change to the poster. It saves nothing, other tabs don't notice it, and it doesn't
  catch up with them.

### Saves and tabs

- Each change to the vessels or the banner is saved in Stet's `:unsent` storage, and reaches the
  disk a moment later. The browser's tabs share what's saved.
- A tab that has missed another's changes catches up first. It then adds a new stroke, or what an
  act still lacks, but skips an Undo, Redo, Clear or retouch.
- A poster or a banner that an earlier version saved opens as it is, even on a full device, until a
  change to it has been saved. From then on the older save is ignored, even if the later one is
  damaged, and so is whatever a tab that still runs that version saves.
- If the poster that would have opened can't be read, whichever version saved it, the page opens
  blank, and the ringmaster says why in place of his welcome. That includes a save with no list of
  strokes. If only the banner's words can't be read, it has the usual ones, and he says that
  instead.
- He says so at each opening until that save has been replaced, and stops if a readable one arrives.
  Opening the page neither repairs nor changes the save, and a tab that's already open keeps its
  poster.

### On the screen

- At any size from 320 × 280 up, the whole poster fits, and at least 44 pixels of the panel show. A
  finger on the poster draws, and one on the panel scrolls to every control.
- In a window that's wider than it's tall, the poster stays in view while the panel scrolls. The
  panel is beside it from a width of 568, and otherwise in a strip below it. In an upright window
  the panel is below, and they scroll together.
- If the browser's graphics restart, the poster comes back by itself as soon as it can be drawn,
  paused or playing. A Save poster that's under way then jams and downloads nothing, so press it
  again.
- In a high-contrast theme, the inks and the nib keep their own colors. The dipped ink has a ring,
  and the current stop is filled in, both in the theme's color for text.
- A disabled button keeps the keyboard's focus, and Tab still stops at it.

## Limits

**Size and speed**
- A poster holds 200 strokes, or about 60 times its own width of line. A stroke that would overfill
  it is refused whole. The banner holds 60 letters, and Undo remembers 1,000 steps.
- A crowded poster's color is repainted less often, and on a full one it can be 18 frames behind.
  Drawing, retouching, Undo, Redo and the last of the color show at once.
- Timed by hand, a Hurry took about 0.2 seconds for the Lion, 0.4 beside 160 hairlines, and up to
  1.1 on four posters near the size limits. A hairline with 150 branches, beside one huge stroke,
  took 21. No frame took much over 0.1.

**Work that can be lost**
- A reload, a crash or another tab's change forgets the steps of Undo and Redo, so **a Clear or a
  Remove is then final.**
- Changes that a full device couldn't save are lost at a reload or a crash. The page shows a notice
  when it can't save.
- A crash loses the stroke in hand, and may lose a change from the last moment. On a full poster,
  timed by hand, a change was lost to a kill after 0.1 seconds, and kept after 0.3.
- After a crash, an earlier poster may show until the latest is back, which took about 0.4 seconds
  when it was full. A change that's made in that time can be lost.
- Damage that leaves a sound poster in the save, such as one changed digit, can't be noticed.
- A tab that still runs a version from before Retouch shows the drawn widths and joins the strokes
  afresh. If it then saves a change, the notches and the kept junctions are lost, so reload it
  first.

**Browsers and devices**
- Stet's pages are experimental, and this one has been tried only in Chromium. A real phone, a power
  cut, and a crash with several tabs open or a full disk haven't been tried.
- H and P don't work on a Russian keyboard layout. The Hurry and Pause buttons do.
- In an upright window, a very broad touch on the panel's top edge can draw.
- The notice that the device is full covers the panel's smallest strip until it's dismissed.
- While the browser can't draw at all, the poster is missing.

## Where to look

    stet run --watch     # serves the page, and follows your edits
    stet test --scripts  # runs the tests, which need Chromium
    stet prove           # proves the claims

**The rules** are in site/src/rules, each with its claims, and with its tests beside it.
- The page changes the poster and the troupe only through the three methods of `Circus`, in
  circus.stet. undoing.stet has the proofs about runs of steps, and hurry.stet those about Hurry.
- plumbing.stet joins the strokes up, and circuit.stet works out the flow. The top of circuit.stet
  explains a vessel's place, its id and its channel's number.
- A stroke's line and junctions follow from what its ends touch, until a retouch pins every stroke
  to how it lies (layout.stet). The pins are saved with the strokes (save.stet).
- commute.stet has the way round, cell.stet moves a cell along it, and routes.stet says where that's
  drawn. The spotlight's words are in news.stet, and the ringmaster's in ringmaster.stet.

**The state** is in site/src.
- show.stet holds the circus, and clock.stet drives it. Every change to its vessels goes through
  changes.stet, which package.stet enforces. saves.stet has what the browser keeps.
- pick.stet, star.stet, hurrying.stet, reeling.stet and remark.stet hold the pick, the spotlight's
  cell, the Hurry, the reel and the ringmaster's last words.
- hand.stet hears the pointer, and nib.stet and commands.stet hear the keyboard.

**The views** are there too, starting from app.stet. poster_view.stet keeps the canvases painted,
with the painters in site/src/paint. The three layouts are at the end of site/style.css.

**The page tests** are in site/src/tests, with a file for each subject, and their shared helpers are
in gestures.tests. The rules' tests share rules/samples.tests, which generates posters on a small
grid, under and round the ring, along the border, and on both sides of the ring. The scripts in
test/ do what a page test can't, such as crash the browser or drag with the right mouse button.

A spec function or a test's model may look like a copy of the code that it checks, as
`Road.lies_on`, `are_inked_alike`, `expected_tones` and `is_at_tent` do. Keep them apart, or one
slip would change both.

### Stet's parts

The page uses the starter's look, icons, widgets/dialog, widgets/shortcuts and storage. It leaves
out four that might have fitted:

- extra/undo keeps its steps private, and the proof of several Undos has to say what they hold.
- extra/zoomable pans by dragging, and here a drag draws.
- widgets/toasts would pile up, since the ringmaster remarks on every stroke.
- extra/data_table is for data to sort, and the roll call is four steps in a fixed order.
