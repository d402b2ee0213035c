# Hiding in the Crowd

A lesson about privacy, on one web page. An invented crowd splits into huddles as ordinary facts come to light, and anyone who's left alone ducks into a turtleneck.

1. **Reveal.** Make a crowd of 12 to 96, and switch on neighborhoods, pets, hobbies and ages.
2. **Blur.** Choose a huddle size from 2 to 8, and watch the page widen age bands and combine categories until every huddle has it. A scarf measures the detail that's lost.
3. **Your turn.** Try to lose less. Press two categories to combine them, the scissors to take one out, and an age to join or cut a band there. The page's method is shortsighted on purpose, so it can often be beaten, though not always.
4. **The catch.** See a sweater's color, or a secret that a whole huddle shares, give people away all the same.

Press a face to follow someone. The records under the lesson show the crowd as a table. The address holds the crowd, the facts and the size, so a class can share a puzzle by its link. A student's own blur and scores last until the page is reloaded.

It's written in Stet, whose pages are experimental, and has only been tried in Chromium. These need Node 22.15 or later:

    stet run --watch    # serves the page, and prints its address
    stet test           # runs the tests, a few of which need Chromium
    stet prove          # proves the claims
    stet release        # writes the site to site/dist

## The rules, and what's proved

The files are in site/src.

- **People share a huddle exactly when all their visible facts match,** as those are blurred. Everyone is in just one huddle, and nobody is counted twice (huddles.stet).
- **Blurring a fact never splits a huddle,** or leaves anyone with less company (huddles.stet). An age band never has a gap (blur.stet). The scissors, a cut and Undo can split a huddle, since they take blur away.
- **The headline declares success only when every huddle has the chosen size,** and in the two blurring chapters it always does then. After a success, nobody's visible facts fit them alone (puzzle.stet, verdict.stet).
- **Success always comes with the words "It doesn't guarantee anonymity."** A leak that misses is never called a success (verdict.stet).
- **A plan that the page finishes gives every huddle the chosen size.** It starts from the exact facts, only ever blurs, and stops at its first success (planner.stet).
- **The meter reads 0 for exact facts, and never falls as they're blurred** (detail.stet).
- **A student's best score is always from a success** with the same people, facts and size (scores.stet).

## What's only tested

- That the page's plan always finishes, and which moves it picks.
- The meter's exact figure, since its claim counts with the same helpers as its code. Two people who differ in one visible fact make one difference, and the figure is the share of those that blurring has hidden, rounded up to a tenth of a percent.
- How wide the bands become, and that the best score is the lowest so far.
- All that's drawn: that each chapter shows the right blur, that people stand on their own rug, that rugs don't overlap, that just those who are alone hide, and the labels, counts and records. Page tests read these back for twelve people, against answers that were worked out by hand.
- Who the two leaks give away.
- The controls, Undo, the playback, the link and the fit on a phone.

Nothing checks the animations, or that the page's other prose promises no anonymity.

## Stet's parts

The page uses the look, icons, tabs, tooltips, toasts, extra/undo and extra/data_table. It leaves out extra/sortable, which orders rows and moves them between lists, since groups here have no order, and merge whole or vanish. It leaves out extra/zoomable since the whole crowd should stay in view. When tags would be too small to read they're dropped, and a press on a face gives that person's facts.
