# Hiding in the Crowd

This web page is for a teacher who's explaining privacy. An invented crowd splits into huddles as ordinary facts come to light, and anyone who's left alone ducks into a turtleneck. The page blurs those facts until everyone has company, and students try to lose less detail than it did. The last chapter shows that company still isn't anonymity.

## Start it

The page is written in Stet, whose pages are experimental, and has only been tried in Chromium. You need `stet`, and Node 22.15 or later.

    stet run --watch    # serves the page, and prints its address
    stet release        # writes the site to site/dist, which you can host for a class

## Try a lesson

Open the address that was printed. You can play the teacher in that tab, and each student in a new one.

1. **Reveal a fact.** Drag the crowd's slider down to 12 people, and switch on Age. The headline says "12 of 12 are alone". Press the link button beside "New crowd" to copy a link for the class, which ends in `?lesson=1-12-3-age`.
2. **Watch the page blur it.** Open Blur, leave the huddle size at 3, and press "Blur the facts". In three steps the ages widen to 20–39 and 40–59, and everyone has company. The scarf under the crowd shows that 47.0% of the detail is lost.
3. **Do better by hand.** Open the class's link in a new tab, and go to Your turn. Press "Widen all bands" four times, and then press 32, 47 and 52 to start bands there. The scoreboard says "Your best beats the page, 18.2% to 47.0%!"
4. **Hand in.** Press "Hand in", type Ada, press "Copy the link", and keep that link. Do the same as Cy in another new tab, but start just one band, at 45.
5. **Compare.** In the teacher's tab, open The class, paste both links into the box, and press "Add answers". Ada comes first with 18.2%, and Cy second with 45.5%. Press Cy's row to see that answer on the crowd.
6. **Find the catch.** Open The catch, which holds up Ada's blur. Every huddle is large enough, and yet "8 of 12 can still be picked out" by their sweaters. The other leak there is a secret that a whole huddle shares.

For a harder puzzle, use more people, and switch on neighborhoods, pets or hobbies. In Your turn, press two categories to combine them, and the scissors to take one out. Pressing the first age of a band joins it to the band before. In any chapter you can press a face to follow someone, or show the records under the lesson, which give the crowd as a table.

## What's proved, and what's only tested

    stet prove    # proves the claims, for every input
    stet test     # runs the tests in about ten minutes, and a few need Chromium

The rules of the brief in SPEC.md are proved, and brief.stet states them together. The files are in site/src.

- **People share a huddle exactly when all their visible facts match,** as those are blurred.
- **Blurring a fact never splits a huddle,** or leaves anyone with less company.
- **The headline declares success only when every huddle has the chosen size,** and in Blur, Your turn and The class it always does then.
- **Success always comes with the words "It doesn't guarantee anonymity."** No headline says "anonymous", "anonymity", "safe", "private" or "protect", and the line under it names anonymity only in that caveat (verdict.stet). The page's other prose is only searched for such words, by promises.tests, so a promise in other words could get past there.

The page's other rules are [below](#the-rules), and this is how each subject is checked.

- **Huddles, the headline and the meter.** All these rules are proved (huddles.stet, blur.stet, puzzle.stet, verdict.stet and detail.stet), the meter's against a separate count in pairs.stet.
- **Crowds and sizes.** It's proved which sizes a lesson can have, whatever a link or a save holds, and how resizing the crowd changes the size (setup.stet). The disabled buttons and the notice are only tested.
- **The page's plan.** It's proved where the plan starts and stops, that it only blurs, and that a larger size's plan carries it on (planner.stet). Which moves it picks, what's said of them, and which step shows are only tested.
- **Your turn.** It's proved which of a student's attempts is their best (scores.stet). That every attempt is scored, and Undo, are only tested.
- **Names.** What a name may be is checked on every one that's typed, or read from a link or a save. That check is only tested, for every code point, and so are which spellings count as one name and how names show.
- **Links.** It's proved that a link's code gives back what was put in it, whatever follows its end, and that a lesson's code is never read as a puzzle that it doesn't spell out (setup.stet). It's also proved that an answer's code is never read once it's cut short, and has no trace of facts that are switched off (answer.stet). It's only tested that a code gets into the address and back out, that repeated or reordered facts are read, that an altered code is noticed, and what a damaged link opens.
- **The class.** It's proved who earns which place, that nobody with a place is listed under a worse answer, and how adding or removing an answer changes the list, whatever a link or a save holds (roster.stet). It's also proved that an answer has the same huddles, headline and meter as in Your turn (chapters.stet). Finding links in a chat, the report, the alphabetical order, which row shows, the order in which huddles are drawn, and that your own work is left alone are only tested.
- **The catch.** It's proved whom each leak gives away, that the alarm sounds just then, that every huddle there has the chosen size, and that one blur replaces another just when it lost less (leaks.stet, chapters.stet and exhibit.stet). That all three blurs are compared, who wins a tie, and the words that say whose blur it is are only tested.

The proofs cover how results are worked out, and not the page's state or what it draws. So it's only tested that each chapter uses the chosen puzzle and the right blur, and that scores are compared with the end of the page's plan. Your turn and the class's list are compared with plain models on generated input, though the models are told where that plan ends. Other tests read back the rugs, tags, records and leaks, and cover the controls, saving, damaged or full storage, and the fit on a phone. Nothing checks the animations, that tall accents are cut off, or what the page says when a browser won't copy a link.

The plan, the huddles and the headline are proved to finish without a panic, apart from the meter's arithmetic, which is checked at run time. So is a puzzle's number of people, though every lesson is proved to pass that check. Most of the other proofs say that a result is right if there is one, and don't rule out a panic.

## The rules

### Huddles, the headline and the meter

- Everyone is in just one huddle, nobody is counted twice, and switching a fact on never joins two huddles. After a success, nobody's visible facts fit them alone.
- An age band never has a gap, and combining or cutting changes no other group.
- The headline's numbers are exact: how many are alone, how many need more company, how many a leak gives away, and the size in a success.
- The meter gives the share of differences that blurring has hidden, rounded up to a tenth of a percent. Two people who differ in one visible fact make one difference. It's 0 for exact facts, is above 0 once any difference is hidden, and never falls as facts are blurred.

### Crowds and sizes

- A crowd has 12 to 96 people. The way back from "New crowd" is the old crowd's link.
- The huddle size is 2 to 8, 10, 15 or 20. All ten show at once, on a phone too, in every chapter after Reveal.
- The size may equal the crowd, but is never larger, since no blur could reach it. One that's too large still shows, but can't be pressed, and a line under the sizes says why.
- Shrinking the crowd below the size lowers the size to the largest that fits, and a notice says so. Only the latest such notice shows, and it goes if another size is chosen. Growing the crowd again doesn't raise the size.

### The page's plan

- The plan starts from the exact facts, only ever widens age bands or combines categories, and stops at its first success, which it always reaches.
- It's shortsighted on purpose, so it can often be beaten. The page doesn't search for whether it can, and its challenge says that it can't always be done.
- The plan for a size carries on from the plan for the size below, through every number between them, and adds no steps if the huddles are large enough already. So a numbered step shows the same blur at every size whose plan reaches it, and choosing a larger size never goes back a step, splits a huddle or lowers the meter. The headline judges the chosen size at every step.
- Someone who's at the end of the plan stays at the end when they choose another size, even if it was a smaller size that brought them there. Someone who hasn't taken a step stays at the start, even if the plan has no steps.
- A blur is *the page's own* when every fact that's switched on has the same groups or bands as at the end of the plan for the chosen size, however it was reached. The page's blur for another size counts like any other.

### Your turn

- A student's best is the success that lost least with the same people, facts and size, or the earlier one in a tie. Work on another puzzle never changes it.
- The page's own blur is never their best, even if a save holds it. The scoreboard says so while that's showing, unless no blurring is needed. A different blur that loses as much ties.
- The scissors, a cut and going back to another blur can split a huddle, since they take blur away. So can choosing a smaller size in Blur.
- "Start over", "Restore" and "Start from the page's blur" replace the blur of all four facts, and Undo brings it back.
- A student's work lasts as long as their tab, and their blur follows them to another link in that tab. Other tabs don't see it. A reload forgets only the steps that Undo could take back.

### Names

- A name has 1 to 20 characters, not counting spaces at its ends. They're counted as a reader would, so an accented letter or a flag is one. Names that differ only in capitals are one name.
- A name is refused if one of its characters has more than 16 code points, if it holds a direction mark from U+202A to U+202E or U+2066 to U+2069, or if it has only spaces, control characters and those that Unicode calls default-ignorable. The dialog then says why, and gives no link. A link with such a name is damaged, and a saved one is dropped from its list.
- The dialog's field keeps only the first 5,000 UTF-16 units of a paste, and judges those, since a browser can freeze on laying out more. The longest name has 640.
- Names are shown as plain text, and never in the headline or the line under it. A name keeps its direction to itself, and accents that would cover another line are cut off. In a sentence, its line breaks show as spaces.

### Links

- The address holds the puzzle as a lesson's code: the crowd's number, its people, the size and then any facts, as in `?lesson=1-48-15-pet-age`. Facts may be repeated, or come in any order. The code ends at the first character that isn't an English letter, a digit or a hyphen.
- That code is damaged, in either kind of link, if a number is missing or isn't one that the page offers, if the size is larger than the crowd, or if a later part isn't a fact's name.
- An answer's link holds the name, the puzzle and the blur that's showing, finished or not. It holds no score, and nothing about facts that are switched off. It's damaged if it's cut short.
- Opening an answer's link opens its puzzle at The class, with that answer added and showing. If the list is full, or that name keeps an earlier answer, it still shows, and the page says that it isn't listed. The address then becomes the puzzle's, so a reload adds nothing.
- A damaged link of either kind opens the usual crowd, with a notice that stays until it's dismissed, and that a reload doesn't repeat. In an address with both kinds, a good answer wins, and a good lesson replaces the usual crowd.

An answer's link is the page's address, and then `?handin=PUZZLE.BLUR.NAME.CHECK`. This is Ada's, from the lesson above:

    ?handin=1-12-3-age.000000000000cccccccccccccccrrrrrwwwwwwww.416461.8d689a56

| Part | What it is |
|-|-|
| PUZZLE | The lesson's code, with its facts in the order neighborhood, pet, hobby, age. |
| BLUR | A symbol for each value of each of those facts: 6 for a category and 40 for age. It names the first value in that value's group, counting from 0 by `0`–`9`, `a`–`z` and `A`–`D`. Above, the bands start at 20, 32, 47 and 52. |
| NAME | The name's UTF-8 bytes, in lowercase hexadecimal. |
| CHECK | The CRC-32 of `PUZZLE.BLUR.NAME`, as 8 lowercase hexadecimal digits. The link ends here, whatever follows it. |

### The class

- "Add answers" takes every link in the text, in order, whichever site it names, and empties the box. It says how many it read for this puzzle, how many were damaged, and whose were for another puzzle. Those last two kinds aren't added. With nothing but blank space in the box it does nothing, and the last report stays.
- An answer earns a place just when it's a success, and isn't the page's own blur. The least lost comes first, and equal figures share a place (1, 2, 2, 4), in alphabetical order. The rest follow in alphabetical order, and say why they have no place. That order ignores capitals and accents, and puts "Al 2" before "Al 10".
- Each puzzle has its own list of up to 60 rows, one to a name, which lasts as long as the tab. The page says which names didn't fit. A name that's in a full list can still hand in again, and any row can be removed.
- A new answer takes its name's row, with its own spelling, unless the old one has a place and the new one has none or loses no less.
- A pressed row shows on the crowd, as it would in Your turn, and stays chosen if a new answer takes it. With no row chosen, the top row shows, or the page's blur if the list is empty.
- Adding, showing or removing an answer never changes another name's answer, your own blur or your best.

### The catch

- It shows whichever lost least of the page's blur, your best and the list's top placed row. A tie goes to the page, and then to your best.
- A leak gives away whoever has their huddle's only sweater of a color, or everyone in a huddle that agrees on the secret. One that misses is put down to luck, and never called a success.

### The screen

- A press goes through a tooltip to the control under it. So a tooltip goes when the mouse leaves its control, even for the tooltip itself.
- On a phone, a followed person's card lies along the bottom of the screen. All of it can be read without scrolling sideways or shrinking the faces.
- Tags that would be too small to read are dropped, since a press on a face gives the same facts.

## Limits

- Nothing shows who really made a link, so a student can hand in under any name.
- Students with the same name share a row, and Turkish names such as "Yıldız" and "YILDIZ" count as two.
- A cut that leaves a good lesson's code, such as `1-48-15-pet`, can't be noticed. An answer's link that has lost even its `?handin` isn't counted.
- A pasted link that a mail service has rewritten may be neither read nor counted, and one that's pasted twice counts twice in the report.
- Pasting a chat with 100,000 raw accents, outside any link, can stall the browser for about half a minute.
- A blur that differs from the page's only where nobody is affected ties, and earns a place.

## Finding your way in the code

Start at app.stet, which draws the crowd through scene.stet and each chapter's panel through controls.stet. links.stet says what an address opens. A file's tests and styles are beside it, under the same name. The tests share their helpers in examples.tests, reading.tests and classroom.tests. pairs.stet, model.tests, the plain list in roster.tests and the spec functions repeat the page's logic on purpose, so keep them separate from the code that they check.

The page uses Stet's look, icons, tabs, dialog, tooltips, toasts, extra/undo, extra/text_order and extra/data_table, which draws the records and the class's list. It leaves out extra/sortable, which orders rows and moves them between lists, since groups here have no order, and merge whole or vanish. It leaves out extra/zoomable since the whole crowd should stay in view.
