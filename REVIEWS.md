# Reviews

## 2027-01-09, of dc8a63d

One bug, in the picture. I found none in the rules, the transcripts or saving.

### What I tried

All of it was on the built page, in Chromium.

- Random play, compared with a model of my own: about 2,300 real moves, 220 next days, 1,400 hints
  and forecasts, 60 cribs and 250 reloads, with look backs and take backs. The gauges, trust, points,
  Osmund's copied transcript and the counts of seals and ticks always agreed.
- Double clicks on the buttons that begin, end or leave a visit, on screens from 360 to 1,920 wide.
  Held keys, keys with modifiers, and searching and sorting the phrasebook.
- Two tabs earning seals at once, full storage, and a diary that's cut short.
- Sixty next days in a row, which leave 34 clouds. That air comes back from a reload, and a hint in
  it takes 40 ms.
- Restarting the browser's graphics process during a visit.

### Bugs

**1. Once the browser has restarted its graphics, the parlor and the clouds are gone until a reload.**

- **Input.** In The Trampled Mushrooms, step closer and say "me danger not". Have the browser lose the
  canvas and restore it, as it does when a graphics driver resets. Then say "you gift", and step back.
  To force the loss, I sent `Browser.crashGpuProcess` over the DevTools protocol, to a headless
  Chromium with `--enable-gpu --use-gl=angle --use-angle=swiftshader --enable-unsafe-swiftshader
  --ignore-gpu-blocklist --enable-gpu-rasterization`. The canvas got `contextlost`, and then
  `contextrestored`.
- **The right answer.** The room is drawn as before, since the browser has given the canvas back.
  SPEC.md has colored clouds that drift across the room and fade.
- **What it did.** The walls, the floor, the rug and every cloud are missing, and each frame is drawn
  over the last. The guest leaves a smear, the candle's and the windows' glows become solid discs,
  and old tags and thin lines pile up and show scents where there are none. It lasts through "Try
  again" and other errands, with no message. The captions and gauges stay right, and a reload mends
  the picture and loses nothing.

### For the owner to decide

README.md allows each of these, but a player could be hurt by it. I saw them all.

1. **A next day's own card wipes its air, with no warning.** After the apology above, say goodbye and
   call again: "not" reads 172. Open Errands, and pick the highlighted card. It's now a first day, with
   "not" at 0, and the carried air can't be got back. One move later, that card would only have closed
   the list. It drops a crib that hasn't been begun in the same way, and its rehearsal is gone by then.
2. **A visit that's played out can end without its transcripts.** In A Cup of Sugar, say "you me", say
   "you gift", wait and say "me". Open Errands before the transcripts come up, and pick The Bad Jam,
   however much later. It begins at once, and those transcripts are never shown. SPEC.md says that a
   visit ends with them.
3. **"Try it for real" carries air over,** though the ticket says that only "Call again tomorrow" does.
   In The Lost Bottle, say "me gift", say goodbye and call again. Wait, say goodbye, and rehearse from
   the opening: "me gift", "danger", "danger" and the left window. "Try it for real" then begins "The
   Lost Bottle, the next day", with "not" at 99. I'd keep this, since the crib was made for that air.
4. **If only the tab's own storage is full, a reload loses the visit, with no warning.** Fill
   sessionStorage, do A Cup of Sugar as in 2, and reload. It's back at its opening, though the seals
   are kept. A full localStorage does get a warning. The game is far too small to fill either itself.
