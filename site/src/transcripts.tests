import ./rules/scripts { played }

test "the tally counts remarks, and not the turns between them" {
  expect tally(played(:sugar, "you me, you gift, wait, me"))
    == "4 turns. 1 of 3 remarks arrived as you meant."
  expect tally(played(:sugar, "wait")) == "1 turn, and no remarks."
}

test "the parting words are the last thing that the host smelled" {
  expect epilogue(played(:sugar, "you me, wait, wait, wait"), :walked_out)
    == "Osmund will remember your parting words: “It's me.”"
  expect epilogue(played(:sugar, "wait"), :walked_out) == "Osmund found you a very restful guest."
}

test "the text has each side's own account" {
  expect as_text(played(:mushrooms, "left window, left window, me danger not, wait")) == """
    Still Hanging in the Air: The Trampled Mushrooms

    My transcript
    1. I opened the left window.
    2. I shut the left window.
    3. I meant “I meant no harm.” (me + danger + not)
    4. I waited.

    Osmund's transcript
    1. I smelled nothing.
    2. I smelled nothing.
    3. I smelled “I am dangerous.” (me + danger) and answered “Not you. Go away.” (you + not)
    4. I smelled “I meant no harm.” (me + danger + not) and answered “You are forgiven.” (you + danger + not)

    """
}
