# Reviews

## 2027-01-09, of dc8a63d

One bug, in the picture. I found none in the rules, the transcripts or saving.

### What I tried

All of it was on the built page, in Chromium.

- Random play, compared with a model of my own: about 2,300 real moves, 220 next days, 1,400 hints
  and forecasts, 60 cribs and 250 reloads, with look backs and take backs. The gauges, trust, points,
  Osmund's copied transcript and the counts of seals and ticks always agreed.
- Double clicks on the buttons that begin, end or leave a visit, on screens from 360 to 1,920 wide.
  Held keys, keys with modifiers, and searching and sorting the phrasebook.
- Two tabs earning seals at once, full storage, and a diary that's cut short.
- Sixty next days in a row, which leave 34 clouds. That air comes back from a reload, and a hint in
  it takes 40 ms.
- Restarting the browser's graphics process during a visit.

### Bugs

**1. Once the browser has restarted its graphics, the parlor and the clouds are gone until a reload.**

- **Input.** In The Trampled Mushrooms, step closer and say "me danger not". Have the browser lose the
  canvas and restore it, as it does when a graphics driver resets. Then say "you gift", and step back.
  To force the loss, I sent `Browser.crashGpuProcess` over the DevTools protocol, to a headless
  Chromium with `--enable-gpu --use-gl=angle --use-angle=swiftshader --enable-unsafe-swiftshader
  --ignore-gpu-blocklist --enable-gpu-rasterization`. The canvas got `contextlost`, and then
  `contextrestored`.
- **The right answer.** The room is drawn as before, since the browser has given the canvas back.
  SPEC.md has colored clouds that drift across the room and fade.
- **What it did.** The walls, the floor, the rug and every cloud are missing, and each frame is drawn
  over the last. The guest leaves a smear, the candle's and the windows' glows become solid discs,
  and old tags and thin lines pile up and show scents where there are none. It lasts through "Try
  again" and other errands, with no message. The captions and gauges stay right, and a reload mends
  the picture and loses nothing.

### For the owner to decide

README.md allows each of these, but a player could be hurt by it. I saw them all.

1. **A next day's own card wipes its air, with no warning.** After the apology above, say goodbye and
   call again: "not" reads 172. Open Errands, and pick the highlighted card. It's now a first day, with
   "not" at 0, and the carried air can't be got back. One move later, that card would only have closed
   the list. It drops a crib that hasn't been begun in the same way, and its rehearsal is gone by then.
2. **A visit that's played out can end without its transcripts.** In A Cup of Sugar, say "you me", say
   "you gift", wait and say "me". Open Errands before the transcripts come up, and pick The Bad Jam,
   however much later. It begins at once, and those transcripts are never shown. SPEC.md says that a
   visit ends with them.
3. **"Try it for real" carries air over,** though the ticket says that only "Call again tomorrow" does.
   In The Lost Bottle, say "me gift", say goodbye and call again. Wait, say goodbye, and rehearse from
   the opening: "me gift", "danger", "danger" and the left window. "Try it for real" then begins "The
   Lost Bottle, the next day", with "not" at 99. I'd keep this, since the crib was made for that air.
4. **If only the tab's own storage is full, a reload loses the visit, with no warning.** Fill
   sessionStorage, do A Cup of Sugar as in 2, and reload. It's back at its opening, though the seals
   are kept. A full localStorage does get a warning. The game is far too small to fill either itself.

## 2027-01-09, a second review, of 0f76e61

One new bug, in the layout of the transcripts. Again I found none in the rules or saving. The code
hasn't changed since the review above, so what that found is still open.

### What I tried

All of it was on the released page, in Chromium. Phones were emulated, and no real one was used.

- The browser's own settings: larger fonts, high contrast, reduced motion, blocked storage, Caps Lock,
  and French and Russian keys.
- Leaving the page and coming Back, and freezing a tab, while another tab earned seals. Restarting the
  browser, and a save from before rehearsals and next days. No seal, tick or visit was lost.
- Double clicks and double taps that close a sheet over the rug or the tray, and taps and clicks on
  the picture at three sizes. None made a move that wasn't meant.
- Looking back, rehearsing and the crib on small screens, upright and sideways.
- Agreeing, being shown the door and running out of candle, each on the very last turn.
- Filling the phrasebook. A search with a model of my own found each of the 31 phrases within three
  moves of a social call, and on the page Osmund smelled them all.
- About 8,500 frames at random moments of 12 visits, with resizes, which gave no error. In a separate
  sitting of six visits, the heap grew from 3.4 to 4.1 MB. The real loudspeaker starts its notes, and
  none with Sound off, even after a reload.

### Bugs

**1. With a larger font on a screen of a phone's size, a visit ends with no transcripts to read.**

- **Input.** Set the browser's default font size to 20 px, which is Chromium's "Large", and use a
  touch screen of 360 by 660. In A Cup of Sugar, say "you me not", say "you me danger", open the right
  window, say "you", and say "me gift". I set `webkit.webprefs.default_font_size` in the profile, and
  `Page.setFontSizes` over the DevTools protocol gives the same.
- **The right answer.** Both transcripts can be read, by scrolling if need be. SPEC.md says that the
  visit ends with them, and they can be read at 16 px, or on a screen that's 20 px lower.
- **What it did.** The sheet has the titles "Your transcript" and "Osmund's transcript", with a strip
  of 4 px under them, and doesn't scroll as a whole. No line can be read, and no "Look back" can be
  seen, which is the only way into a rehearsal. At 24 px, "Very large", even the titles are gone, on
  390 by 664 too, and the heading or the buttons run off the right edge. Turning the screen sideways
  brings the transcripts back, and nothing is lost.

### For the owner to decide

Neither SPEC.md nor README.md speaks of these, but a player could be hurt by them. I saw both.

1. **In a high-contrast theme, the seals look the wrong way round.** With `forced-colors: active`, do
   A Cup of Sugar by "you me", "you gift", a wait and "me". In the transcripts, the two earned seals
   have no wax or ring, and the one that wasn't earned is the only one that's circled. The current
   errand's card has pale gray words on cyan. In a light theme, the Sound button is cream on white,
   and all but invisible while Sound is on. The bars for trust and the scents are blank too, though
   their numbers stay.
2. **The shortcuts go by the character, and not by the key.** On a Russian layout, the W key doesn't
   wait. On a French one, a bottle's key needs Shift. The buttons still work.
