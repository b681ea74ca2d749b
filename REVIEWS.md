# Reviews

## 2027-01-08, after Hurry (f7cb6d9)

**No bug was found.** All of this was tried on the built site, in a real Chromium.

- About 1,000 random steps, on posters of up to 142 vessels: pointer strokes that mostly joined
  others, acts, retouches, Clear, Undo, Redo and Hurry. All 112 Hurries finished, saved nothing, kept
  200 cells, and left the same pixels as a second tab's settled poster. Every Undo and Redo brought
  back the same strokes and pixels. The slowest Hurry took 5.7 seconds, with four tabs at work.
- Hurry on the Lion, and on the ticket's cases 4 and 5 with the hairlines drawn bare: each under 0.4
  seconds. On 200 dashes, a comb of 199 hairlines, and one fat stroke that nearly fills the poster:
  about a second at most. Each ended with a reload's pixels.
- 1,000 retouches of a full poster, and then 1,000 Undos: exact, in 80 MB.
- A second tab that opens, reloads or letters the banner, a frozen tab, leaving and going Back, and
  a crash with two tabs open. None lost a stroke.
- H with Caps Lock, Ctrl Z and Escape under Clear's question, Enter held on Clear, Save poster during
  a Hurry, odd and overlong words on the banner, and the layout at 1280 × 800 and 390 × 800.

### For the owner to decide

Each of these looks deliberate, but could cost someone their work or their time.

1. **A Remove or a Clear is final after a reload, or another tab's change.** Bring on the Seal, remove
   vessel 1, reload and Undo: it stays gone, and another vessel goes too, leaving 12. Clear warns of
   this, but Remove doesn't. A stroke that another tab draws and undoes is enough to make a Clear final.
2. **A damaged save opens as a blank poster, without a word.** With the save cut short by hand, the
   ringmaster gave his usual welcome. The text is kept under `poster.unread`, which the page never
   offers.
3. **On a full device, a reload loses what couldn't be saved.** A Lion added to a saved Seal brought
   the notice, and was gone after a reload.
4. **A change just after a crash can vanish.** The page opened blank, a Fat shortcut was pressed at
   once, and the Seal from before the crash then replaced it. A press 0.1 seconds later was kept.
5. **A stroke that doesn't fit is lost whole,** and nothing warns of that while it's being drawn.
6. **Waiting for Hurry to go dim can take minutes.** A re-inked Lion beside five fat strokes took 153
   seconds.

## 2027-01-08, a second look (911b350)

**Two bugs were found.** Both are in how the page is shown, and neither loses a stroke. All of this
was tried on the built site, in a real Chromium. Phones were emulated, and no real one was tried.

### Bugs, worst first

1. **On a small phone held sideways, no control can be reached, and trying to scroll draws.**
   - Input: open the page on a touch screen of 640 × 360, and swipe up to find the buttons. It's the
     same at 640 × 280 and 568 × 320.
   - Right answer: a finger can get to the controls and the whole poster, as it can at 641 × 360 and
     360 × 640. SPEC.md promises Undo, and README.md gives rules for touch.
   - What it did: the poster was 624 × 468 and filled the screen, with its foot cut off and Undo 488
     pixels down. Seven swipes scrolled nothing and drew seven vessels. They included one with two
     fingers, and five in the margins, out to the screen's last pixel. So Undo, Hurry, the inks and
     Save poster were out of reach for as long as the phone was held that way.
2. **When the browser's graphics restart, the poster vanishes and stays gone.** A browser may do that
   after a driver's reset, or when it's short of graphics memory.
   - Input: start Chromium with GPU canvases, by `--enable-gpu --use-gl=angle --use-angle=swiftshader
     --enable-unsafe-swiftshader --ignore-gpu-blocklist --enable-gpu-rasterization`. Bring on the Lion
     and Hurry. Then force the restart, with the DevTools command `Browser.crashGpuProcess`.
   - Right answer: the poster shows again once the browser has restored its canvases, as it did for
     all five. The page is still running and has all 36 vessels, so it shouldn't look wiped.
   - What it did: the paper, border, lettering, banner and Lion were all gone, and still were after 30
     seconds. Only the ring and the cells showed on the dark page, while the ringmaster said that the
     color was all in. Adding the Seal brought back the vessels, but not the paper, border or
     lettering. Resizing the window brought back everything.

### What else was tried, and held

- The shares of 263 vessels, on 20 random posters that were drawn, retouched and reloaded, against a
  separate solver for pipes. Each agreed to the percent that's shown.
- The ticket's cases 2, 3 and 6, and H from the Retouch switch.
- The brush at 30 to 1,000 pointer events a second, which gave the same widths for the same speed. A
  pen, a second mouse button, a drag out of the window, and Undo and H in the middle of a stroke.
- Save poster, five times over. While paused, a pick and a spotlight changed no byte of the PNG.
- The banner with an input method, a moved caret, Ctrl Z, and fast typing beside a second tab.
- Storage that's blocked, which brought the notice, and a site on plain HTTP, which kept its poster.
- Touch at eight other sizes, from 320 × 568 to 1024 × 768, where a swipe could scroll to the panel.

### For the owner to decide

These go on from the six above.

7. **Save poster says nothing until it's done.** That took 4.6 to 7.2 seconds with no GPU, and further
   presses in that time did nothing.
8. **A Hurry can take 20 seconds.** The poster had one fat stroke of 11,000 dabs, and a long hairline
   with 150 short ones branching from it. Re-inking the long one and hurrying took 21. The ticket
   allows that: no frame took much over 0.1 seconds, Escape worked, and it ended with a reload's pixels.
9. **In a high-contrast theme, the inks can't be told apart.** With forced colors, all but the chosen
   one are empty circles with no visible name.
10. **On a Russian keyboard layout, the H key doesn't hurry,** though Ctrl Z and Ctrl Shift Z work.
