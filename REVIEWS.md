# Reviews

## 2027-01-08, after Hurry (f7cb6d9)

**No bug was found.** All of this was tried on the built site, in a real Chromium.

- About 1,000 random steps, on posters of up to 142 vessels: pointer strokes that mostly joined
  others, acts, retouches, Clear, Undo, Redo and Hurry. All 112 Hurries finished, saved nothing, kept
  200 cells, and left the same pixels as a second tab's settled poster. Every Undo and Redo brought
  back the same strokes and pixels. The slowest Hurry took 5.7 seconds, with four tabs at work.
- Hurry on the Lion, and on the ticket's cases 4 and 5 with the hairlines drawn bare: each under 0.4
  seconds. On 200 dashes, a comb of 199 hairlines, and one fat stroke that nearly fills the poster:
  about a second at most. Each ended with a reload's pixels.
- 1,000 retouches of a full poster, and then 1,000 Undos: exact, in 80 MB.
- A second tab that opens, reloads or letters the banner, a frozen tab, leaving and going Back, and
  a crash with two tabs open. None lost a stroke.
- H with Caps Lock, Ctrl Z and Escape under Clear's question, Enter held on Clear, Save poster during
  a Hurry, odd and overlong words on the banner, and the layout at 1280 × 800 and 390 × 800.

### For the owner to decide

Each of these looks deliberate, but could cost someone their work or their time.

1. **A Remove or a Clear is final after a reload, or another tab's change.** Bring on the Seal, remove
   vessel 1, reload and Undo: it stays gone, and another vessel goes too, leaving 12. Clear warns of
   this, but Remove doesn't. A stroke that another tab draws and undoes is enough to make a Clear final.
2. **A damaged save opens as a blank poster, without a word.** With the save cut short by hand, the
   ringmaster gave his usual welcome. The text is kept under `poster.unread`, which the page never
   offers.
3. **On a full device, a reload loses what couldn't be saved.** A Lion added to a saved Seal brought
   the notice, and was gone after a reload.
4. **A change just after a crash can vanish.** The page opened blank, a Fat shortcut was pressed at
   once, and the Seal from before the crash then replaced it. A press 0.1 seconds later was kept.
5. **A stroke that doesn't fit is lost whole,** and nothing warns of that while it's being drawn.
6. **Waiting for Hurry to go dim can take minutes.** A re-inked Lion beside five fat strokes took 153
   seconds.
