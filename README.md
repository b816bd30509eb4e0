# Still Hanging in the Air

A small game about negotiating with a neighbor who speaks in smells. Osmund knows five scents: you,
me, gift, danger and not. Whatever you uncork drifts across the parlor and hangs there, so "I meant
no harm" can leave behind just enough to turn "A gift for you" into "No gift for you".

It's a web page written in Stet, and Stet's pages are experimental. It has only been tried in
Chromium. Running it or its tests needs Node 22.15 or later, and the tests need Chromium too.

    stet run --watch    # serves it at http://127.0.0.1:8080
    stet test           # runs the tests
    stet prove          # proves the claims
    stet release        # writes the site to site/dist

## How to play

Each errand has a few points to get across, in order, before the candle goes out. On a turn you
uncork up to three bottles, wait, walk on the rug, or open or shut a window. Then the air drifts,
and Osmund sniffs it and answers in scents of its own. Every visit that's played out, or that you
end by saying goodbye, closes with your transcript beside Osmund's.

There are six errands, with three seals each, and a social call with no aim at all. The phrasebook
lists what every mixture means, and "How to play" lists the keys. The browser keeps your seals and
the visit in progress.

## The rules that it keeps

These three come from [SPEC.md](SPEC.md), and are **proved** of the code in site/src/rules.

1. **Osmund interprets only the scents that are strong enough where it stands, including its own.**
   A scent counts exactly when its clouds add up to 20 there. Nothing counts unless a cloud of it
   reaches that spot, and a cloud that's strong enough is never overlooked, whoever made it. Each
   remark and answer puts just its own scents in the air, and a cloud weakens every turn and stays
   until it has faded away.
2. **The same set of scents always has the same literal meaning.** Order and repeats make no
   difference, and the 32 sets are 32 different phrases.
3. **Osmund's transcript records exactly what it smelled.** Each line is the set that was strong
   enough at that turn's sniff, and Osmund reacted to that set's meaning, whatever you intended. A
   turn adds one line, and never changes an earlier one.

It's also proved that anything Osmund smells gets an answer, that a point only counts once it has
been smelled in its turn, that the last point needs enough trust, that only an unkind phrase costs
trust, and that recording a visit never takes a seal away.

These are **only tested**:

- The paths that clouds take, how fast they fade, what the windows do, and how a cloud thins between
  its middle and its edge.
- The English words for each phrase, the four endings, and how seals are earned. A known solution
  earns all three seals in each errand.
- Everything that the page shows. Tests read back the captions, the levels, the transcripts and some
  of the canvas's pixels, and cover the keys, the pointer, saving and small screens.

No test listens to the sound.

## Choices that the brief left open

- Osmund takes every mixture as your words, so its own "no" can come back as yours.
- Its answers travel at two fifths of the speed of your remarks, and it first smells them on the
  next turn.
- It stands closer as its trust grows, and shows you out when that reaches 0.
- A kind phrase wins trust once in a visit. An unkind one costs trust every time, unless it's the
  point that you've come to make next.
- Nothing can be unsaid, so there's no undo. A move that's made while the air is still drifting
  skips the rest of that animation.
- When several clouds add up to a stray scent, the transcript blames the strongest.
- Each tab plays its own visit, and a reload resumes whichever was played last.

## The code

| In site/src | |
|-|-|
| rules/ | The language, the air, the host and the visit. It's all whole numbers, with no vars or views. |
| picture/ | The canvas. frame.stet turns a visit into a moment to draw, and the rest draw it. |
| views/ | The markup, each with its styles and page tests. |
| game.stet | The page's state, and saving. |
| narration.stet, transcripts.stet, stories.stet | The words. |

The page uses Stet's look, icons, dialogs, shortcuts and data table. The transcripts aren't a data
table, since they're two documents that are read in order, with nothing to sort or filter.
