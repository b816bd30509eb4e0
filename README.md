# Still Hanging in the Air

A small game about negotiating with a neighbor who speaks in smells. Osmund knows five scents: you,
me, gift, danger and not. Whatever you uncork drifts across the parlor and hangs there, so "I meant
no harm" can leave behind just enough to turn "A gift for you" into "No gift for you".

It's a web page written in Stet, and Stet's pages are experimental. It has only been tried in
Chromium. Running it or its tests needs Node 22.15 or later, and the tests need Chromium too.

    stet run --watch    # serves it at http://127.0.0.1:8080
    stet test --scripts # runs the tests, and the scripts in site/test
    stet prove          # proves the claims
    stet release        # writes the site to site/dist

## How to play

Each errand has a few points to get across, in order, before the candle goes out. On a turn you
uncork up to three bottles, wait, walk on the rug, or open or shut a window. Then the air drifts,
and Osmund sniffs it and answers in scents of its own. Every visit that's played out, or that you
end by saying goodbye or picking another errand, closes with your transcript beside Osmund's.

There are six errands, with three seals each, and a social call with no aim at all. The phrasebook
lists what every mixture means, and "How to play" lists the keys. The browser keeps your seals and
each tab's visit.

## Calling again tomorrow

When a real visit ends with any cloud of "not" in the room, however faint, the transcripts and the
tray offer "Call again tomorrow". It's never the main button, and a rehearsal's ending doesn't offer it.

- It begins the same errand afresh, headed "The Bad Jam, the next day" for example. The visit earns
  seals, ticks phrases and is saved like any other, and you can call again after it, day after day.
- The air is the errand's usual air, plus every cloud of "not" that was in the room at the end,
  whoever let it out and on whichever day. Each keeps its place, size and strength, but has stopped
  travelling. It then spreads, fades and is pulled by a window as any cloud is, and is called
  yesterday's in its tag and in a note that blames it.
- "Try again", "Next" and an errand's card begin in the errand's usual air.
- **"Try it for real" is the one exception to "only this button carries air over".** After a
  rehearsal of a next day, it begins that same day again, in the air that it opened with. A rehearsal
  has to give just what the same moves give for real, and in the usual air the crib wouldn't.

These always have to hold:

- The next day begins in the errand's usual air plus just the "not" that you left behind, and nothing
  else carries over.
- A next day's visit comes back from a reload just as it was.

## Going over a visit

- **Looking back.** Each turn in the transcripts has "Look back", which shows the page as it was after
  that turn. You can step from the opening to the last turn, but can't move. A reload ends it.
- **Rehearsing.** Wherever you could still have moved, "Rehearse from here" keeps the turns so far and
  lets you play on in an imagined room. It ends as a visit does, but earns no seals, ticks no phrases
  and doesn't count as playing. "Stop rehearsing" returns to the real transcripts, and an errand's
  card or "Try again" begins a real visit at once. Only a rehearsal has these three:
  - **Take back** undoes the last turn, as far back as the opening.
  - **The forecast** gives the next sniff and the change in trust, for the bottles in your hand, or
    for waiting.
  - **Hint** names the first move of the shortest run of one or two that gets your next point taken,
    or failing that, ends with more trust. The highest final trust wins. Ties go move by move to
    Wait, Step back, Step closer, the left window, the right one, and then remarks, with fewer
    bottles first and then in the tray's order.
- **The crib.** Once Osmund agrees in a rehearsal, "Try it for real" begins that errand with all the
  rehearsal's moves as your crib. Follow it or make its next move by hand. Any other move discards it.

A tab keeps its rehearsal or its crib through a reload, and a new tab takes up neither. These always
have to hold:

- Looking back and rehearsing never change the real visit, its transcripts, your seals or your
  phrasebook.
- A rehearsal gives just what the same moves give for real, whatever you took back.
- The forecast is just what that move then brings, and a hint's run does what it says.

## Keeping things in sight

- **Transcripts come first.** Until a real visit's transcripts have come up, any card or button that
  would begin another visit brings them up instead. After another errand's card, their main button is
  "Next:" with that errand, even if Osmund agreed. Once they've come up, or after a reload of a visit
  that has ended, or a rehearsal's ending, cards and buttons work at once.
- **A visit begins at the top of the page,** however it's begun, and a move doesn't scroll it. On a
  screen that's about as tall as the room, the room shrinks a little to fit under the header.
- **Larger fonts.** With fonts up to 24 px, on screens 360 wide or more, every sheet can be read and
  all its buttons reached by scrolling up and down. On a screen that's small for its font, a sheet's
  heading and buttons scroll with the rest.
- **If the browser restarts its graphics,** the room is drawn as before once the canvas is back.
- **In a high-contrast theme,** an earned seal is filled and an unearned one hollow, and the bars show
  their levels. The current errand's card and a bottle in your hand have a thick edge.

These always have to hold:

- Unless you reload or close the tab, a real visit that has a turn never gives way to another before
  its transcripts have come up.
- Both transcripts can be read to their last line, at any of those screen and font sizes.
- Every visit begins with the whole room in view, on any screen that's tall enough for it.

## The rules that it keeps

These three come from [SPEC.md](SPEC.md), and are **proved** of the code in site/src/rules.

1. **Osmund interprets only the scents that are strong enough where it stands, including its own.**
   - A scent counts exactly when its clouds add up to 20 or more there, whoever made them.
   - A remark or an answer lets out one cloud for each of its scents, at strength 100. A cloud has
     all its strength in the middle, three quarters halfway out, and none at its edge.
   - A cloud fades at its scent's rate, loses three tenths more to each open window, and stays until
     it's below 5.
   - With the windows shut, any "gift" or "not" in Osmund's answer is in its next sniff, and every
     bottle that you uncork from the rug's very edge, on Osmund's side, is in that turn's.
   - A visit begins in its errand's own air, with any "not" that was carried over, and each turn in
     the air that the last one left. In Yesterday's Apology, "not" is in the first sniff whatever
     you do.
2. **The same set of scents always has the same literal meaning.** Order and repeats make no
   difference, and the 32 sets are 32 different phrases. Which English words each has is only
   tested.
3. **Osmund's transcript records exactly what it smelled.** Each line is the set that was strong
   enough at that turn's sniff, and Osmund reacted to that set's meaning, whatever you intended. A
   turn adds one line, and never changes an earlier one.

These are **proved** too, of a visit:

- Anything that Osmund smells gets an answer, which is its usual one unless the phrase is your next
  point. No usual answer is a threat.
- Trust changes by just what a phrase is worth, as the choices below say, and stays from 0 to 10.
  A last point that's refused changes nothing in Osmund's mind. Danger without "not" is always an
  unkind phrase.
- There's no agreement unless Osmund has smelled every point in order, with enough trust at the last.
- A visit ends just when Osmund agrees, trust reaches 0, the candle goes out or you leave. Until
  then you can always wait, swing a window or uncork one to three of your bottles, and afterward you
  can do nothing.
- When several clouds add up to a scent, the strongest at Osmund's nose is picked for the blame.
- Each seal is earned just when its condition is met.
- Recording a visit adds the seals that it earned to yours, and ticks the phrases that Osmund smelled.
  It adds nothing else, and takes nothing away.
- A visit's errand, carried air, moves and any goodbye are enough to rebuild it just as it was, on any
  day. That a reload really brings it back is only tested.

Of a rehearsal:

- Beginning a rehearsal, moving in it, taking back and stopping all leave the real visit as it was.
  That a reload does too, and that a rehearsal adds no seals or ticks, are only tested.
- A rehearsal begins with just the turns up to the one that you chose, and a take back drops just the
  last.
- A rehearsal opens in the same air as the real visit, and so does "Try it for real". From that air,
  the same moves give the same turns and the same ending, unless you say goodbye.
- A move's forecast is the very turn that the move then brings.
- A hint's run is allowed, and gets your next point taken or ends with more trust, as the hint says.
  That it's the best run, and that there's a hint whenever a run would help, are only tested.
- A crib begins as all the rehearsal's moves. A move that's taken for its next one uses that up, and
  leaves the room just as that one would. Any other move discards the crib. That the right move is
  always recognized is only tested.

And of a next day:

- A visit can be followed by a next day just when it has ended with a cloud of "not" in the room.
- A next day opens in the errand's usual air plus just those clouds, each with its place, size and
  strength. They've stopped, and only a window moves them again. The trust, points, kind phrases,
  candle, windows and your spot are as on a first day.

The proofs don't rule out a panic. Nor do they cover the page: when it offers each button, whether a
button or a key does the right thing, and what it shows and saves are only tested.

The compiler **checks** that only saving a visit and switching the sound write to storage, and that
every musical note goes through the one function that asks whether Sound is on. A limit on a type,
such as that a spot is inside the room or that a point has an answer, is **checked at run time**
wherever the compiler can't prove it, and as a save is read.

These are **only tested**:

- Each phrase's words, its worth and its usual answer. All 32 are compared with a table that's
  written out by hand, in rules/lexicon.tests.
- Each scent's speed and rate of fading, the paths that clouds take, a window's pull, walking, where
  Osmund stands, and each errand's points, limits and opening air. Random visits are compared, move
  by move, with a plain second version of the game in rules/model.tests. A known solution earns all
  three seals in each errand.
- Calling again, day after day, which is compared with the second version on random visits. A next
  day's heading, tags and notes have tests of their own.
- The reason that a note gives for each slip. It's compared with the second version's on 700 random
  visits.
- Which hint is given. It's compared with the second version's at every turn of 21 random visits.
- Saving: that the page records each turn, that a visit comes back the same, and that the seals and
  the phrasebook last through other errands, reloads and a second tab. Up to three tabs open, play,
  reload and close at random, and each has to keep its own visit. A rehearsal and a crib last through
  a reload, and stay in their own tab.
- Everything that the page shows. The captions, levels and trust are compared with the second
  version after every move of seven random visits and seven scripted ones, and the transcripts at
  their ends. They're compared after clicking about at random too. Other tests read some of the
  canvas's pixels, and cover the keys, the pointer and small screens.
- Looking back and rehearsing on the page. Three random visits are looked back at and rehearsed, with
  take backs and reloads. The page is compared with the second version at each step, and the diary and
  the shared save mustn't change.
- That Osmund's trunk is inside a scent's thin line just when it smelled that scent. Elsewhere the
  line is an estimate.
- What an errand's card does, at each stage of a visit, and that no card or button begins another
  visit between each kind of ending and its transcripts.
- That each button or card that begins a visit returns the page to its top, and that no move does.
- That no note is started while Sound is off. The tests count the notes that are sent to the
  loudspeaker. None listens to how they sound.
- That every dialog opens with no button under the keys, and has room to be read on a low screen.
- What a page test can't set up, for which the scripts in site/test drive the built site in Chromium:
  - Every line and button of each sheet is scrolled to, on over 25 screens with fonts from 9 to 24 px.
    The room's place at the top of the page is measured on about 700.
  - The GPU's process is crashed twice during a visit, and each canvas is wiped in turn. The picture
    has to come back the same, pixel for pixel.
  - In a light and a dark high-contrast theme, screenshots are measured for the seals' and the bars'
    fills, and for the contrast of the words and icons in view.

Phones and high-contrast themes are emulated, and the GPU is drawn in software. Real ones can only be
**checked by hand**, and haven't been.

To change the language or retune the air, change the lexicon or the model too, along with any claim
that gives the figure. They repeat the rules on purpose, so don't merge them with the code.

## Choices that the brief left open

- Osmund takes every mixture as your words, so its own "no" can come back as yours.
- Its answers travel at two fifths of the speed of your remarks, and it first smells them on the
  next turn.
- It stands closer as its trust grows, and shows you out when that reaches 0.
- A kind phrase wins trust once in a visit, but not while it's a last point that Osmund refuses for
  want of trust. An unkind one costs trust every time, unless it's the point that you've come to make
  next. At full trust, a kind phrase is used up for nothing.
- The transcripts come up two seconds after the last sniff, or once you've closed any dialog that's
  open then. After a reload they wait behind their button.
- While a visit is under way, which is when it has a turn and hasn't ended, its own card just closes
  the list of errands. Another card says goodbye.
- Transcripts that another errand's card brought up lead on to that errand, unless you close them or
  reload. Looking back or rehearsing doesn't count as closing them.
- If an errand's visit earned no seal, its transcripts say "No seals this time." in place of the
  three. A social call's say nothing of seals.
- Nothing can be unsaid in a real visit, so it has no undo. A move that's made while the air is still
  drifting skips the rest of that animation.
- A scent that you've just uncorked, and that Osmund didn't smell, "hadn't got there" if that
  remark's cloud gives nothing at its nose, whatever older clouds give. Otherwise it "arrived too
  faint".
- When several clouds add up to a stray scent, the transcript blames the strongest. If that's your
  remark of turn N, it "arrived late from turn N" when Osmund hasn't smelled that scent on turn N or
  since. Otherwise it "lingered".
- Each tab keeps its own visit through a reload, even one that it hasn't moved in, so long as the
  browser can save. A new tab takes up whichever was played last. A move, a goodbye or beginning an
  errand counts as playing, and opening or reloading a tab doesn't. Seals and phrases are shared.
- A saved visit is just its moves, which are played again as it opens, and on a next day the clouds
  that were carried over. That's enough while the air isn't retuned.
- A next day's own card counts as its errand's. So before the first move or after the transcripts, it
  begins a first day in the usual air, with no crib. Calling again forgets any errand that you'd picked.
- A rehearsal of a next day has that day's air and heading. Its copied title is, for example,
  "The Bad Jam, the next day (Rehearsal)".
- The keys take whole strides only, though a click can walk to any spot on the rug. Every seal can be
  earned by keys.
- The phrasebook's ticks, the errands' seals and the controls don't wait for the drift. Nor do the
  forecast, the hint and the crib, which are about the move that you'd make next.
- "Rehearse from here" is among the look back's buttons, and starts you with empty hands. Take back
  leaves the bottles in your hand. A reload puts a hint away.
- A walk by hand is the crib's move if it ends on the same spot. A move that's refused keeps the crib,
  and a goodbye or beginning an errand afresh drops it. The C key follows it.
- Shortcuts go by the character that's typed, and not by the key's place.
- If only a tab's own storage is full, there's no warning.
- Turning Sound off stops any new note, and one that's already ringing dies away.

## The code

| In site/src | |
|-|-|
| rules/ | The language, the air, the host, the visit and its next day, rehearsals (sitting.stet) and hints. It's all whole numbers, with no vars or views. carrying.stet has only proofs. |
| picture/ | The canvas. frame.stet turns a visit into a moment to draw, and the rest draw it. |
| views/ | The markup, each with its styles and page tests. |
| game.stet | The page's state, and saving. |
| sound.stet, loudspeaker.stet | Which notes to play, and the port that plays them. |
| narration.stet, transcripts.stet, stories.stet | The words. |

The page uses Stet's look, icons, dialogs, shortcuts and data table. The transcripts aren't a data
table, since they're two documents that are read in order, with nothing to sort or filter.
