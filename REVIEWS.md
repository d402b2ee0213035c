# Reviews

## 2027-01-08, at 741daf6

I tried the built page in Chromium. These all held up:

- Random sessions on 48 generated puzzles of 12 to 96 people, against a separate model: each step of the plan at every size, presses and reloads in Your turn, the scoreboard, the class's list, and whose blur The catch shows.
- Back and Forward between links, replacing a blur and getting the best back, changing the size during a playback, damaged saves, full storage, and sorting the records as the crowd changes.
- Answers' links with marks after them, windows from 360 to 1280 pixels wide, and the largest puzzle. There, pasting 600 links took 1.4 s, and a chat of 2 MB took 3.3 s.

### Bugs

All three are at `?lesson=1-12-3-age`. A student who "starts bands" presses "Widen all bands" four times first.

1. **A double click on "Add answers" hides the damaged links, and says that there were none.**
   - Input: in The class, paste three good links, one without its last character, and Fay's answer to `?lesson=1-12-4-age`. Double-click "Add answers" (I tried 60 and 200 ms between the clicks).
   - Right: "Read 3 answers for this puzzle. 1 link was damaged. Fay's was for another puzzle." README.md promises that report, and nothing else tells a teacher that two students were left out.
   - Seen: that shows only until the second click, and then it's "Read 0 answers for this puzzle. No link was damaged." The three rows are added, and the pasted text is gone.
2. **A Turkish name in other capitals gets a second row and a second place.**
   - Input: "Yıldız" starts bands at 33 and 51, "YILDIZ" at 45, and Cy at 48. Paste the three links.
   - Right: 1 Yıldız 27.3%, and 2 Cy 47.0%. README.md says that names that differ only in capitals are one name.
   - Seen: 1 Yıldız 27.3%, 2 YILDIZ 45.5%, and 3 Cy 47.0%. "İpek" and "ipek" get two rows too.
3. **One student's name can turn the page's own sentences backward on the teacher's screen.**
   - Input: start a band at 45, and hand in as "Ada" with U+202E (right-to-left override) pasted before it. Add that link in a new tab, and open The catch. Then choose size 4, and paste it with another student's link.
   - Right: the words around a name read as usual, as they do in "This is Ada's answer." README.md says that names are shown as plain text.
   - Seen: The catch says "This is ereh dna ,hguone egral si…", with both sentences reversed. The report ends ".elzzup rehtona rof erew…", and the other student's name is reversed too.

### For the owner to decide

I saw each of these. They may be deliberate, but could hurt a class.

- **Should a lesson's link that's damaged say so?** `?lesson=1-48-15-pet-age.`, with a sentence's full stop, opens with pets alone, and so do `…-age)` and `…-ag`. A student then solves another puzzle, and the teacher's page turns their answer away. `?lesson=1-12-15-age` opens the usual crowd, also without a word. An answer's link survives the marks, and says when it's damaged.
- **Should a link that a mail or chat service has wrapped be read, or at least counted?** Pasting `…/url?q=…%3Fhandin%3D…`, or `…?utm=1&handin=…`, gives "Read 0 answers for this puzzle. No link was damaged."
- **Should the report say when one answer replaced another?** Two students who are both called Sam get one row, and so do "Weiß" and "Weiss". The report counts both as read. Since anyone can hand in under any name, a classmate can replace someone's answer unnoticed.
- **Should the page's blur earn a place once it's changed in a way that touches nobody?** At `?lesson=1-12-3-pet`, press "Start from the page's blur", and combine Parrot and Turtle, which nobody has. The huddles are the page's, but it's now "Your best ties the page", and takes place 1 in an empty list.
- **Should any names be refused?** A zero-width space gives a row with no name to read. A winner who's called "the page" makes The catch say "This is the page's blur."

## 2027-01-08, second review, at 2fe8695

I tried the released page in Chromium, where the first review hadn't looked. The code hasn't changed since then, and I didn't try its three bugs again. These all held up:

- About 3,400 random presses from 24 generated links, in windows from 320 to 1920 pixels wide. After each, the rugs, faces, turtlenecks, sorted and paged records, and followed person's card agreed with each other, and both leaks matched a separate count of the sweaters and pins.
- 27 odd names, from the dialog to the list. They included emoji, Hindi, Persian, Greek, a NUL, `__proto__` and `?handin=`.
- Serving the page from a subfolder, storage that's blocked, and both messages for a browser that won't copy a link.
- A double click, a double tap and a held Enter on "Remove", which each remove one row. The main controls by keyboard, a phone on its side, and very short windows.

### Bugs

1. **One student's name can freeze the teacher's tab for minutes.** It takes a deliberate prank, and a link that's too long for many chats, but the page's own dialog makes it.
   - Input: at `?lesson=1-12-3-age`, press "Widen all bands" four times, and start bands at 33 and 51. Hand in, pasting as the name `"Z" + "\u0301\u0316".repeat(50000)`, which is one letter with 100,000 accents. The dialog stalls for 25 s, accepts it, and gives a link of 400 KB. Add that in a new tab at the same lesson.
   - Right: the name is refused, or the list shows within seconds. A name is limited to 20 characters, and the first review added 600 ordinary links in 1.4 s.
   - Seen: the tab froze for 43 s on "Add answers", and 21 s on opening The catch. The answer is saved, so after a reload The class froze for 50 s again. Removing the row ends it. With twice the accents, adding it beside two ordinary answers took 179 s and The catch 92 s. With 20,000 accents, adding took 2.4 s.

### For the owner to decide

I saw each of these. None gives a wrong score.

- **Should a tooltip take the press that's meant for the age under it?** At `?lesson=1-48-15-age` in Your turn, press "Widen all bands" four times. Rest the mouse on 34, move straight down to 44, and click. The tooltip for 34 stays over 44, and no band starts until a second click.
- **Should the report say which puzzle an answer was for?** A teacher who has changed the crowd or the size sees "Bo's was for another puzzle", and the box is emptied. Nothing on the page says what differs. Text that's pasted but not yet added is also lost by a visit to another chapter, such as Reveal to check the crowd.
- **Should the report count the same link twice?** One link that's pasted as `[link](link)` gives "Read 2 answers" and one row. A teacher who checks that number against the class could miss a student.
- **Should the scarf and the tiles' bars show in high-contrast mode?** With Chromium emulating forced colors, the meter's track is empty at 56.3% lost, and the bars under the tiles are gone. The figures still show.
