# Hiding in the Crowd

A lesson about privacy, on one web page. An invented crowd splits into huddles as ordinary facts come to light, and anyone who's left alone ducks into a turtleneck.

1. **Reveal.** Make a crowd of 12 to 96, and switch on neighborhoods, pets, hobbies and ages.
2. **Blur.** Choose a huddle size of 2 to 8, 10, 15 or 20, and watch the page widen age bands and combine categories until every huddle has it. A scarf measures the detail that's lost.
3. **Your turn.** Try to lose less. Press two categories to combine them, the scissors to take one out, and an age to join or cut a band there. The page's method is shortsighted on purpose, so it can often be beaten, though not always. "Hand in" gives a link to your answer.
4. **The class.** Paste the links that were handed in, or a whole chat, and see who lost least. Press a row to show that answer on the crowd.
5. **The catch.** See a sweater's color, or a secret that a whole huddle shares, give people away all the same.

Press a face to follow someone. The records under the lesson show the crowd as a table. The address holds the crowd, the facts and the size, so a class can share a puzzle by its link.

It's written in Stet, whose pages are experimental, and has only been tried in Chromium. These need Node 22.15 or later:

    stet run --watch    # serves the page, and prints its address
    stet test           # runs the tests in about ten minutes, and a few need Chromium
    stet prove          # proves the claims
    stet release        # writes the site to site/dist

## How it behaves

- **A lesson's code ends at the first character that isn't an English letter, a digit or a hyphen,** whatever follows. It's the crowd's number, its people, the size and then any facts, as in `?lesson=1-48-15-pet-age`. Facts may be repeated, or come in any order.
  - It's damaged if a number is missing or isn't one that the page offers, or if a later part isn't a fact's name. It then opens the usual crowd, with a notice that stays until it's dismissed. A reload doesn't repeat that.
  - A cut that leaves a good code, such as `1-48-15-pet`, can't be noticed.
- **The size is never larger than the crowd,** since no blur could reach it.
  - A size that's too large still shows, but can't be pressed, and a line under the sizes says why. A size that equals the crowd can be chosen.
  - Shrinking the crowd below the size lowers the size to the largest that fits, and a notice says so. Only the latest such notice shows, and it goes if another size is chosen. Growing the crowd again doesn't raise it.
  - A lesson's or an answer's link that asks for more people than its crowd has is damaged.
- **All ten sizes show at once,** on a phone too, in every chapter after Reveal. A link that names a number between them, such as 9 or 11, is damaged.
- **The page's plan for a size carries on from its plan for the size below,** working up through every number between them. It adds steps until its first success, or none if the huddles are large enough already. So a numbered step shows the same blur at every size whose plan reaches it. The headline judges the chosen size at every step.
- **Someone who's at the end of the plan stays at the end** when they choose another size, even if it was a smaller size that brought them there. Someone who hasn't taken a step stays at the start, even if the plan has no steps.
- **The page's own blur isn't a student's score.** A blur is the page's own when every fact that's switched on has the same groups or bands as at the end of the plan for the chosen size, however it was reached. The scoreboard says so while it's showing, unless no blurring is needed. A different blur that loses as much ties, and the page's blur for another size counts like any other.
- **The page doesn't search for whether it can be beaten,** and its challenge says that it can't always be done.
- **A student's work lasts as long as their tab,** and their blur follows them to another link in that tab. Other tabs don't see it. A reload forgets only the steps that Undo could take back.
- **"Start over", "Restore" and "Start from the page's blur" replace the blur of all four facts,** and Undo brings it back.
- **The way back from "New crowd" is the old crowd's link.**
- **A press goes through a tooltip** to the control under it. So a tooltip goes when the mouse leaves its control, even for the tooltip itself.
- **All of a followed person's card can be read on a phone,** without scrolling sideways or shrinking the faces. It lies along the bottom of the screen.

### Handing in

- **A name has 1 to 20 characters,** not counting spaces at its ends. They're counted as a reader would, so an accented letter or a flag is one. Names are shown as plain text, and never in the headline or the line under it. A name keeps its direction to itself, and accents that would cover another line are cut off. In a sentence, its line breaks show as spaces.
- **A name is refused** if one of its characters has more than 16 code points, if it holds a direction mark from U+202A to U+202E or U+2066 to U+2069, or if it has only spaces, control characters and those that Unicode calls default-ignorable.
  - The dialog says why, and gives no link. A link with such a name is damaged, and a saved one is dropped from its list.
  - The dialog's field keeps only the first 5,000 UTF-16 units of a paste, and judges those, since a browser can freeze on laying out more. The longest name has 640.
- **The link holds the name, the puzzle and the blur that's showing,** finished or not. It holds no score, and nothing about facts that are switched off. Nothing shows who really made it, so a student can hand in under any name.

It's the page's address, and then `?handin=PUZZLE.BLUR.NAME.CHECK`:

    ?handin=1-12-3-age.000000000000cccccccccccccccrrrrrwwwwwwww.416461.8d689a56

| Part | What it is |
|-|-|
| PUZZLE | The crowd's number, its people, the size and the facts, as in `?lesson=`. The facts are in the order neighborhood, pet, hobby, age. |
| BLUR | A symbol for each value of each of those facts: 6 for a category and 40 for age. It names the first value in that value's group, counting from 0 by `0`–`9`, `a`–`z` and `A`–`D`. Above, the bands start at 20, 32, 47 and 52. |
| NAME | The name's UTF-8 bytes, in lowercase hexadecimal. Above, it's Ada. |
| CHECK | The CRC-32 of `PUZZLE.BLUR.NAME`, as 8 lowercase hexadecimal digits. The link ends here, whatever follows it. |

### The class

- **"Add answers" takes every link in the text, in order,** whichever site it names, and empties the box. It says how many it read for this puzzle, how many were damaged, and whose were for another puzzle. Those last two kinds aren't added. With nothing but blank space in the box it does nothing, and the last report stays.
- **A link that's cut short is damaged,** and is never read as another answer. If the cut took `?handin` too, nothing marks it as an answer's link, and it isn't counted.
- **Opening an answer's link opens its puzzle at The class,** with that answer added and showing. If the list is full, or that name keeps an earlier answer, it still shows, and the page says that it isn't listed. The address then becomes the puzzle's, so a reload adds nothing. A damaged link says so, and opens the usual crowd.
- **A success earns a place, unless it's the page's own blur.** The least lost comes first, and equal figures share a place (1, 2, 2, 4), in alphabetical order. The rest follow in alphabetical order, and say why they have no place. That order ignores capitals and accents, and puts "Al 2" before "Al 10".
- **Names that differ only in capitals are one name.** A new answer takes that name's row, with its own spelling, unless the old one has a place and the new one has none or loses no less.
- **Each puzzle has its own list of up to 60 names,** which lasts as long as the tab. The page says which names didn't fit. A name that's in a full list can still hand in again, and any row can be removed.
- **A pressed row shows on the crowd,** as it would in Your turn, and stays chosen if a new answer takes it. With no row chosen, the top row shows, or the page's blur if the list is empty.
- **Adding, showing or removing answers never changes your own blur or your best.**
- **The catch shows whichever lost least** of the page's blur, your best and the list's top placed row. A tie goes to the page, and then to your best.

### Limits

- Turkish names such as "Yıldız" and "YILDIZ" count as two.
- Students with the same name share a row.
- A pasted link that a mail service has rewritten may be neither read nor counted.
- A link that's pasted twice counts twice in the report.
- A blur that differs from the page's only where nobody is affected ties, and earns a place.

## The rules, and what's proved

These rules are proved, except where one says that a part is only tested. The proofs cover how the answers are worked out, and not how the page shows them. The files are in site/src.

- **People share a huddle exactly when all their visible facts match,** as those are blurred. Everyone is in just one huddle, nobody is counted twice, and switching a fact on never joins two huddles (huddles.stet).
- **Blurring a fact never splits a huddle,** or leaves anyone with less company (brief.stet). An age band never has a gap, and combining or cutting changes no other group (blur.stet). The scissors, a cut, going back to another blur, and choosing a smaller size can split a huddle, since they take blur away.
- **The headline declares success only when every huddle has the chosen size,** and in Blur, Your turn and The class it always does then (brief.stet). After a success, nobody's visible facts fit them alone (puzzle.stet).
- **Success always comes with the words "It doesn't guarantee anonymity."** No headline says "anonymous", "anonymity", "safe", "private" or "protect", and the line under it names anonymity only in that caveat. A leak that misses is put down to luck, and never called a success (verdict.stet).
- **The headline's numbers are exact:** how many are alone, how many need more company, how many a leak gives away, and the size in a success (verdict.stet). The catch sounds its alarm just when the leak gives someone away (chapters.stet).
- **A lesson's size is one of the ten, and never larger than its crowd,** whatever a link or a save holds. A size is refused just when the crowd is smaller than it. Resizing the crowd keeps the size if it fits, and otherwise gives the largest that does (setup.stet). Which buttons are disabled, and that a link with a bad size opens the usual crowd, are only tested.
- **A lesson's link gives the same crowd, facts and size whatever follows it,** unless that begins with an English letter, a digit or a hyphen. A code that's read gives its own three numbers and exactly its facts, and has no other part (setup.stet). That one with repeated or reordered facts is read, and that a damaged link says so, are only tested.
- **The page's plan always finishes, with every huddle at the chosen size,** for any crowd of up to 96 that has that many people. It starts from the exact facts, only ever blurs, and stops at its first success (planner.stet).
- **Choosing a larger size in Blur never splits a huddle or lowers the meter.** It's proved that the larger size's plan begins with all the smaller one's steps, and that no step splits a huddle or lowers the meter (planner.stet). That choosing it never sends you back to an earlier step is only tested.
- **The meter's figure is the share of differences that blurring has hidden,** rounded up to a tenth of a percent. Two people who differ in one visible fact make one difference. It's 0 for exact facts, is above 0 once any difference is hidden, and never falls as facts are blurred (detail.stet, against a separate count in pairs.stet).
- **A student's best is never the page's own blur,** even if a save holds that. Of their other successes with the same people, facts and size, it's the one that lost least, or the earlier in a tie. Work on another puzzle never changes it (scores.stet). That every attempt in Your turn is scored, and that a reload keeps the best, are only tested.
- **An answer's link gives back the same name, puzzle and blur,** whatever follows it. One that's cut short is never read as an answer. Facts that are switched off leave no trace in it (answer.stet). Finding the links in a chat, counting the damaged ones, and noticing one that's altered are only tested.
- **An answer has the same huddles, headline and meter in The class as in Your turn** (chapters.stet). That the huddles are drawn in the same order is only tested.
- **Whatever a link or a save holds, an answer has a place just when every huddle has the chosen size and it isn't the page's own blur.** Its place is one more than the number of placed answers that lost less, and it's never listed under one that lost more or has no place (roster.stet). The alphabetical order is only tested.
- **A list has at most 60 rows, one to a name, all for its own puzzle.** A new answer takes its name's row, unless the old one has a place and the new one has none or loses no less. Adding or removing an answer changes no other name's answer (roster.stet). Which spellings count as one name is only tested.
- **The catch shows the blur that lost least, of the page's, the student's best and the placed answers.** It's proved that every huddle in it has the chosen size, and that one blur replaces another just when it lost less (exhibit.stet, chapters.stet). That all three are compared, who wins a tie, and the words that say whose blur it is, are only tested.
- **A leak gives away just those whom its story says:** whoever has their huddle's only sweater of a color, or everyone in a huddle that agrees on the secret (leaks.stet).

## Where the proofs stop

- They don't cover the page's state or what it draws. So it's only tested that each chapter uses the chosen puzzle and the right blur, and that the scoreboard and the class's list compare answers with the end of the page's plan for that puzzle.
- They cover the part of a link after `?lesson=` or `?handin=`. Putting that in the address, and getting it back out, are only tested.
- The plan, the huddles and the headline are proved to finish without a panic, apart from the meter's arithmetic, which is checked at run time. Most of the other proofs say that a result is right if there is one, and don't rule out a panic.
- That a puzzle has at most 96 people, and no fewer than the chosen size, is checked at run time as it's made. Every crowd and size that a lesson can hold together are proved to pass.

## What's only tested

- That each chapter judges the chosen crowd, facts and size. The tested claims in scene.stet check it after each event of every page test.
- That the other prose promises no anonymity. promises.tests searches the source and the styles for words such as "anonymous", "safe" and "guarantee", outside three disclaimers. A promise in other words would get past it, except in a verdict, each kind of which verdict.tests reads in full.
- Your turn's rugs, faces, headline, meter and scoreboard, against a plain model, on generated crowds, presses and reloads and on one crowd of 96 (scene.tests, model.tests). The model is told where the page's plan ends. Blur and The catch are read back on generated crowds too.
- That adding, showing or removing answers leaves your own blur and your best alone (class_panel.tests, class_list.tests).
- The list against a plain one, on generated answers and removals (roster.tests). That a link opens on the scene that its student saw, on generated crowds and presses (scene.tests).
- What a name may be, for every code point and for generated stacks of accents (answer.tests). That rule is checked on every name that's typed, or read from a link or a save.
- That names stay plain text, out of the headline, and apart from the words around them (names.tests), and that thousands of the largest are read promptly (report.tests).
- What the page says of a pasted text, that a blank one changes nothing, why a row has no place, and which row shows.
- That a notice of a lowered size gives the size that's chosen (goal_picker.tests), and that the mouse goes through tooltips (app.tests).
- Which moves the plan picks, how wide the bands become, and that what's said of each step is true of the crowd (wording.tests).
- Which step shows after any presses of the player and the sizes (blur_panel.tests).
- That two people's tags and records match just where their blurred facts do (records.tests).
- That people stand on their own rug, and that rugs don't overlap. The labels, the records, the leaks' pins and the raised collar are read back for twelve people, against answers that were worked out by hand.
- Saving a student's work and the class's lists, and carrying on when a save is damaged or the storage is full.
- The controls, Undo, the playback, the link, the place that a reload scrolls to, and the fit on a phone, which includes the longest card at four sizes of screen, the ten sizes at three, and a full list with the longest name. Nothing checks what the page says when a browser won't copy a link.

Nothing checks the animations, or that tall accents are cut off.

## Stet's parts

The page uses the look, icons, tabs, dialog, tooltips, toasts, extra/undo, extra/text_order and extra/data_table, which draws the records and the class's list. It leaves out extra/sortable, which orders rows and moves them between lists, since groups here have no order, and merge whole or vanish. It leaves out extra/zoomable since the whole crowd should stay in view. When tags would be too small to read they're dropped, and a press on a face gives that person's facts.
