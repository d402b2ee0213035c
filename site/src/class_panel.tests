import json
import test_tabs { BrowserTab, css, open_tab, wait }
import ./chapters { Chapter }
import ./crowd
import ./examples { banded_answer, banded_link, blur_from, forged_code, link_for, signed }
import ./facts { Fact }
import ./planner
import ./puzzle { Puzzle }
import ./reading {
  add_answers, address_in, band_ages, band_the_twelve, class_rows, hand_in, headline, huddle_labels,
  meter, press_all, report_text, whose,
}
import ./setup { Setup }

with test_tabs

fn open_class() -> BrowserTab {
  tab = open_tab("/?lesson=1-12-3-age")
  tab.click("The class")
  tab
}

// `handed` gives each student's link, from their name and the ages at which they start bands.
fn chat(handed: fn(Str, [Int]) -> Text) -> Text {
  """
    Teacher: today's puzzle is https://page.test/?lesson=1-12-3-age
    Zoë: ours ({handed("Zoë & Al", [45])}) took ages
    Eli: {handed("Eli", [28])}. Is that right?
    {handed("Dee", [40])} {handed("Cy", [48])}
    Ben: here {handed("Ben", [41])}
    {handed("Ada", [32, 47, 52])}
    """
}

fn first_tries() -> Text { chat((name, ages) => banded_link(name, ages)) }

const first_rows: List<Text> = [
  "1 Ada 18.2%",
  "2 Ben 45.5%",
  "2 Zoë & Al 45.5%",
  "4 Cy 47.0%",
  "Dee The page's own blur 47.0%",
  "Eli 2 still need more company 69.7%",
]

const later_rows: List<Text> = [
  "1 Ada 18.2%",
  "2 Eli 27.3%",
  "3 Ben 45.5%",
  "3 Zoë & Al 45.5%",
  "5 Cy 47.0%",
  "Dee The page's own blur 47.0%",
]

fn after_second_tries() -> BrowserTab {
  tab = open_class()
  _ = add_answers(tab, first_tries())
  _ = add_answers(
    tab,
    "{banded_link("ben", [])} {banded_link("Ada", [28])} {banded_link("Eli", [33, 51])}",
  )
  tab
}

test "the links in a chat are ranked, and pasting it again changes nothing" {
  set_time_limit(120s)
  text = chat((name, ages) => hand_in(band_the_twelve(ages), name))
  tab = open_class()
  expect tab.texts(css(".to-beat")) == ["The figure to beat is the page's 47.0% lost."]
  for _ in 0..2 {
    expect add_answers(tab, text) == "Read 6 answers for this puzzle. No link was damaged."
    expect class_rows(tab) == first_rows and meter(tab) == "18.2%"
    expect tab.value("Links that were handed in") == ""
  }

  _ = add_answers(tab, hand_in(band_the_twelve([]), " ben "))
  expect class_rows(tab) == first_rows
}

test "a second try takes its name's row unless the first one did better" {
  expect class_rows(after_second_tries()) == later_rows
}

test "a damaged link, or one for another puzzle, is reported and isn't added" {
  tab = after_second_tries()
  (adas, fays) = (banded_link("Ada", [32, 47, 52]), banded_link("Fay", [45], goal: 4))
  expect add_answers(tab, "{fays}\n{adas[..adas.size - 1]}")
    == "Read 0 answers for this puzzle. 1 link was damaged. Fay's was for another puzzle."
  expect class_rows(tab) == later_rows

  guss = banded_link("Gus", [], goal: 2)
  expect add_answers(tab, "{fays} {adas[..20]} {guss} {adas} {fays} {adas[..70]}")
    == "Read 1 answer for this puzzle. 2 links were damaged. Fay's and Gus's were for another puzzle."

  tab.click("At least 4")
  expect class_rows(tab).is_empty() and tab.is_visible("No answers to this puzzle yet.")
  expect meter(tab) == "47.0%" and not tab.screen().contains("for another puzzle")
  expect headline(tab) == "Everyone has company, 4 or more to a huddle"
}

test "a link that the page wouldn't have written is damaged, even with the right checksum" {
  body = "01-12-3-age.0000000000000000000000000ppppppppppppppp.416461"
  expect signed(body) == "{body}.745576cd"
  expect add_answers(open_class(), "?handin={signed(body)}")
    == "Read 0 answers for this puzzle. 1 link was damaged."
}

test "the report gives its counts, then those for other puzzles, and then those that didn't fit" {
  set_time_limit(120s)
  tab = open_class()
  _ = add_answers(tab, List.filled_by(60, i => banded_link("No. {i}", [])).join(" "))
  ours = ["Ada", "Ben", "ADA"].map(name => banded_link(name, [45]))
  others = ["Fay", "Gus", "Hal"].map(name => banded_link(name, [45], goal: 4))
  cut = banded_link("Cy", [45])
  expect add_answers(tab, (ours + others + [cut[..cut.size - 1]]).join(" "))
    == "Read 3 answers for this puzzle. 1 link was damaged. Fay's, Gus's and Hal's were for another puzzle. 2 names didn't fit, since a list holds 60: Ada and Ben."
}

test "a double click on Add answers keeps the report, and so does a press with a blank box" {
  tab = open_class()
  (dees, fays) = (banded_link("Dee", [41]), banded_link("Fay", [45], goal: 4))
  good =
    "{banded_link("Ada", [32, 47, 52])} {banded_link("Ben", [33, 51])} {banded_link("Cy", [45])}"
  tab.paste("Links that were handed in", "{good} {dees[..dees.size - 1]} {fays}")
  tab.double_click("Add answers")
  said = "Read 3 answers for this puzzle. 1 link was damaged. Fay's was for another puzzle."
  expect class_rows(tab) == ["1 Ada 18.2%", "2 Ben 27.3%", "3 Cy 45.5%"]
  expect report_text(tab) == said
  expect add_answers(tab, " \n") == said
  expect add_answers(tab, "hello") == "Read 0 answers for this puzzle. No link was damaged."
}

table Blank  | typed: Str {
  space      | " "
  tab        | "\t"
  line_break | "\n"
  no_break   | "\u{a0}"
  wide       | "\u{3000}"
}

type Pasted = good | damaged | other_puzzle | chatter

fn Pasted.text(self, name: Str) -> Text {
  match self {
    :good => banded_link(name, [45])
    :damaged => banded_link(name, [45])[..40]
    :other_puzzle => banded_link(name, [45], goal: 4)
    :chatter => "hello"
  }
}

test "whatever The class shows, a press with only blank space in the box changes none of it" (
  earlier: List<Pasted>,
  blanks: List<Blank>,
) {
  set_time_limit(120s)

  // Ada's second answer shows without a row, until the list is next used.
  tab = open_tab(banded_link("Ada", [32, 47, 52]))
  tab.visit(banded_link("Ada", [28]))
  if not earlier.is_empty() {
    _ = add_answers(tab, List.filled_by(earlier.size, i => earlier[i].text("No. {i}")).join(" "))
  }

  tab.paste("Links that were handed in", blanks.map(blank => blank.typed).join(""))
  (shown, saved) = (tab.screen(), tab.stored(:tab, "answers"))
  tab.click("Add answers")
  expect tab.screen() == shown and tab.stored(:tab, "answers") == saved
}

test "each puzzle's list lasts as long as the tab, and other tabs don't see it" {
  tab = after_second_tries()
  tab.click("At least 4")
  _ = add_answers(tab, banded_link("Fay", [45], goal: 4))
  tab.click("At least 3")
  wait(200ms)
  tab.reload()
  tab.click("The class")
  expect class_rows(tab) == later_rows
  tab.click("At least 4")
  expect class_rows(tab) == ["1 Fay 45.5%"]
  expect class_rows(open_class()).is_empty()
}

test "a name is shown as plain text, and stays out of the headline" {
  tab = open_class()
  _ = add_answers(tab, hand_in(band_the_twelve([45]), "<b>100% safe</b>"))
  expect class_rows(tab) == ["1 <b>100% safe</b> 45.5%"] and tab.count(css("b")) == 0
  expect not tab.has_text(css(".verdict"), "safe")
}

// The first name has U+202E in it, the second is U+200B, and the third is Ben.
const three_codes: List<Text> = [
  "1-12-3-age.0000000000000000000000000ppppppppppppppp.e280ae416461.d1cf9ed9",
  "1-12-3-age.0000000000000000000000000ppppppppppppppp.e2808b.1994ea23",
  "1-12-3-age.0000000000000ddddddddddddddddddvvvvvvvvv.42656e.9df3b154",
]

fn accented_code() -> Text { forged_code("Z" + "\u{301}\u{316}".repeat(50_000)) }

test "a link with a name that's refused is damaged" {
  set_time_limit(120s)
  tab = open_class()
  expect add_answers(tab, three_codes.map(code => "?handin={code}").join("\n"))
    == "Read 1 answer for this puzzle. 2 links were damaged."
  expect add_answers(tab, "?handin={accented_code()}")
    == "Read 0 answers for this puzzle. 1 link was damaged."
  expect class_rows(tab) == ["1 Ben 27.3%"]
}

test "a saved answer with a name that's refused is dropped, and the rest of its list stays" {
  set_time_limit(120s)
  tab = open_class()
  codes = three_codes + [accented_code()]
  tab.store(:tab, "answers", "\{\"lists\":\{\"1-12-3-age\":{json.encode(codes)}}}")
  tab.reload()
  tab.click("The class")
  expect class_rows(tab) == ["1 Ben 27.3%"]
}

test "a save earns no place for a failure, a damaged code or another puzzle's answer" {
  tab = open_class()
  (eli, ben) = (banded_answer("Eli", [28]).code(), banded_answer("Ben", [41]).code())
  codes: List<Text> = [
    eli,
    "7",
    ben.replace("ll", "00"),
    banded_answer("Fay", [30, 40, 50], goal: 2).code(),
    ben,
    ben,
  ]
  tab.store(:tab, "answers", "\{\"lists\":\{\"1-12-3-age\":{json.encode(codes)}}}")
  tab.reload()
  tab.click("The class")
  expect class_rows(tab) == ["1 Ben 45.5%", "Eli 2 still need more company 69.7%"]

  tab.store(:tab, "answers", "7")
  tab.reload()
  tab.click("The class")
  expect class_rows(tab).is_empty()
}

test "answers can still be compared when nothing can be saved" {
  tab = open_class()
  tab.set_storage_full(true)
  _ = add_answers(tab, banded_link("Ben", [41]))
  _ = add_answers(tab, banded_link("Cy", [48]))
  press_all(tab, ["At least 4", "At least 3"])
  expect class_rows(tab) == ["1 Ben 45.5%", "2 Cy 47.0%"]
}

test "where no blurring is needed, the exact facts are the page's own blur" {
  student = open_tab("/?lesson=1-48-3-neighborhood")
  student.click("Your turn")
  handed = hand_in(student, "Ada")
  student.click("Next: compare the class's answers")
  _ = add_answers(student, handed)
  expect class_rows(student) == ["Ada The page's own blur 0.0%"]
  expect student.has_text(css(".to-beat"), "No blurring is needed")
}

test "a pressed row shows on the crowd, in the legend, in the records and on a card" {
  tab = open_class()
  expect whose(tab) == "This is the page's blur."
  expect tab.texts(css(".legend li")) == ["20–39", "40–59"]
  _ = add_answers(tab, first_tries())
  expect whose(tab) == "This is Ada's answer."

  press_all(tab, ["Show the records", "Follow Elif", "Show Eli's answer"])
  expect headline(tab) == "2 of 12 still need more company" and meter(tab) == "69.7%"
  expect whose(tab) == "This is Eli's answer." and tab.texts(css("[aria-current].name")) == ["Eli"]
  expect tab.texts(css(".legend li")) == ["20–27", "28–59"]
  expect tab.texts(css(".appendix tbody td"))[..3] == ["Yara", "28–59", "10"]
  expect tab.has_text(css(".followed"), "Elif is with 1 other")
  expect tab.has_text(css(".followed"), "27 → 20–27")
  expect (tab.attribute(css(".mark"), "style") else "").contains("47%")
}

test "a row stays chosen when a new answer takes it, but not in another list or once it's removed" {
  tab = open_class()
  _ = add_answers(tab, first_tries())
  tab.click("Show Eli's answer")
  _ = add_answers(tab, banded_link("ELI", [33, 51]))
  expect whose(tab) == "This is ELI's answer." and meter(tab) == "27.3%"

  tab.click("At least 4")
  others = [banded_answer("Eli", [], goal: 4), banded_answer("Fay", [45], goal: 4)]
  _ = add_answers(tab, others.map(link_for).join(" "))
  expect whose(tab) == "This is Fay's answer."

  press_all(tab, ["At least 3", "Remove Cy"])
  expect whose(tab) == "This is ELI's answer."
  tab.click("Remove ELI")
  _ = add_answers(tab, banded_link("Eli", [28]))
  expect whose(tab) == "This is Ada's answer."
}

test "the report and the pressed row wait at their puzzle, until another puzzle has one" {
  tab = open_class()
  _ = add_answers(tab, "{banded_link("Ada", [32, 47, 52])} {banded_link("Cy", [45])}")
  press_all(tab, ["Show Cy's answer", "At least 4"])
  expect report_text(tab) == "" and whose(tab) == "This is the page's blur."
  tab.click("At least 3")
  expect report_text(tab) == "Read 2 answers for this puzzle. No link was damaged."
  expect whose(tab) == "This is Cy's answer."

  tab.click("At least 4")
  _ = add_answers(tab, banded_link("Fay", [45], goal: 4))
  tab.click("At least 3")
  expect report_text(tab) == "" and whose(tab) == "This is Cy's answer."

  press_all(tab, ["At least 4", "Show Fay's answer", "At least 3"])
  expect whose(tab) == "This is Ada's answer."
}

test "removing a row moves the others up, for good" {
  tab = after_second_tries()
  press_all(tab, ["Remove Ada", "Remove Ben", "Remove Dee"])
  expect tab.count(css(".roster :focus")) == 1
  tab.reload()
  tab.click("The class")
  expect class_rows(tab) == ["1 Eli 27.3%", "2 Zoë & Al 45.5%", "3 Cy 47.0%"]
  press_all(tab, ["Remove Eli", "Remove Zoë & Al", "Remove Cy"])
  expect class_rows(tab).is_empty() and whose(tab) == "This is the page's blur."
}

test "adding, showing and removing answers leaves your own blur and your best alone" {
  tab = band_the_twelve([45, 22])
  (own, best) = (tab.stored(:tab, "blur"), tab.stored(:tab, "best-blurs"))
  tab.click("The class")
  _ = add_answers(tab, first_tries())
  press_all(tab, ["Show Ben's answer", "Remove Cy", "Show Ada's answer", "Your turn"])
  expect tab.stored(:tab, "blur") == own and tab.stored(:tab, "best-blurs") == best
  expect tab.is_visible("Your best beats the page, 45.5% to 47.0%!")
  tab.click("Undo")
  expect huddle_labels(tab) == ["6 people: 20–44", "6 people: 45–59"]
}

// Returns whose blur The catch shows, its meter and its headline, and goes back to The class.
fn the_catch(tab: BrowserTab) -> Text {
  tab.click("Next: find the catch")
  seen = "{tab.texts(css(".introduction"))[0].cut('.').0}, {meter(tab)}, {headline(tab)}"
  tab.click("The class")
  seen
}

test "the catch shows the top row if it beat the page, whichever row was pressed" {
  tab = after_second_tries()
  tab.click("Show Cy's answer")
  expect the_catch(tab) == "This is Ada's blur, 18.2%, 8 of 12 can still be picked out"
  press_all(tab, ["Remove Ada", "Remove Eli"])
  expect the_catch(tab) == "This is Ben's blur, 45.5%, 6 of 12 can still be picked out"
  press_all(tab, ["Remove Ben", "Remove Zoë & Al"])
  expect the_catch(tab) == "This is the page's blur, 47.0%, 7 of 12 can still be picked out"
}

test "the catch passes over a row with no place, and gives a tie to your own best" {
  tab = band_the_twelve([45])
  tab.click("The class")
  _ = add_answers(tab, banded_link("Al", [27, 32, 47, 52]))
  expect class_rows(tab) == ["Al 3 still need more company 15.2%"]
  expect the_catch(tab).starts_with("This is your best blur, 45.5%")
  _ = add_answers(tab, banded_link("Ben", [41]))
  expect the_catch(tab).starts_with("This is your best blur, 45.5%")
  _ = add_answers(tab, banded_link("Eli", [33, 51]))
  expect the_catch(tab).starts_with("This is Eli's blur, 27.3%")

  // Eli's lead takes nothing from the student's own, and counts at no other size.
  tab.click("Your turn")
  expect tab.is_visible(css(".is-ahead"))
  press_all(tab, ["The class", "At least 6"])
  expect the_catch(tab).starts_with("This is the page's blur, 100.0%")
}

test "the catch gives a tie to the page, over your best and the top row" {
  tab = band_the_twelve([48])
  expect tab.is_visible("Your best ties the page, at 47.0% lost.")
  tab.click("The class")
  _ = add_answers(tab, banded_link("Cy", [48]))
  expect class_rows(tab) == ["1 Cy 47.0%"]
  tab.click("The catch")
  expect tab.has_text(css(".introduction"), "This is the page's blur.")
  expect huddle_labels(tab) == ["7 people: 40–59", "5 people: 20–39"]
}

test "answers at 15 come back with that size, and have a list of their own" {
  set_time_limit(120s)
  adas = hand_in(band_ages("1-48-15-age", [34, 45]), "Ada")
  expect adas.ends_with(
    "?handin=1-48-15-age.00000000000000eeeeeeeeeeeppppppppppppppp.416461.72de3244"
  )
  expect headline(open_tab(address_in(adas))) == "Everyone has company, 15 or more to a huddle"

  bens = hand_in(band_ages("1-48-15-age", [30, 40, 50]), "Ben")
  cys = hand_in(band_ages("1-48-15-age", [40]), "Cy")
  rows: List<Text> = [
    "1 Ada 30.6%",
    "Ben 48 still need more company 21.9%",
    "Cy The page's own blur 48.1%",
  ]
  tab = open_tab("/?lesson=1-48-15-age")
  tab.click("The class")
  _ = add_answers(tab, "{adas} {bens} {cys}")
  expect class_rows(tab) == rows
  expect the_catch(tab) == "This is Ada's blur, 30.6%, 5 of 48 can still be picked out"

  tab.click("At least 20")
  expect class_rows(tab).is_empty()
  expect whose(tab) == "This is the page's blur." and meter(tab) == "48.1%"
  expect add_answers(tab, adas)
    == "Read 0 answers for this puzzle. No link was damaged. Ada's was for another puzzle."
  tab.click("At least 15")
  expect class_rows(tab) == rows
}

const largest = Setup { crowd_size: 96, visible: Fact.all.list() }

// None of these has a place, so the Ws come last of the 60 that fit.
fn paste_a_full_class(tab: BrowserTab) -> Text {
  names = List.filled_by(59, i => "Pupil {i + 1}") + ["W".repeat(20), "Abe"]
  links = List.filled_by(61, i => link_for(Answer(names[i], largest, blur_from([
    :combine(:age, i % 39, 0),
  ]))))
  tab.click("The class")
  add_answers(tab, links.join("\n"))
}

fn is_in_view(tab: BrowserTab, target: Str, height: F64) -> Bool {
  box = tab.bounding_box(target)
  0.0 <= box.y and box.y + box.height <= height
}

test "60 of 61 names are listed, and pressing the last row leaves the crowd and the meter in view" {
  set_time_limit(120s)
  tab = open_tab("/?lesson=1-96-3-neighborhood-pet-hobby-age")
  tab.set_reduced_motion(true)
  tab.resize(1024, 768)
  expect paste_a_full_class(tab)
    == "Read 61 answers for this puzzle. No link was damaged. 1 name didn't fit, since a list holds 60: Abe."
  expect tab.texts(css(".roster .name"))
    == List.filled_by(59, i => "Pupil {i + 1}") + ["W".repeat(20)]

  // This presses the middle of the row, and not the name's own button.
  last_row = css(".roster tbody tr:last-child")
  tab.click(last_row)
  expect whose(tab) == "This is {"W".repeat(20)}'s answer."
  for target in [last_row, css(".verdict"), css(".floor"), css(".meter")] {
    expect is_in_view(tab, target, 768.0)
  }

  tab.click("Remove Pupil 59")
  expect tab.count(css(".roster .name")) == 59
}

test "on a phone, all five chapters can be reached, and the longest name makes nothing scroll sideways" {
  set_time_limit(120s)
  tab = open_tab("/?lesson=1-96-3-neighborhood-pet-hobby-age")
  tab.set_reduced_motion(true)
  tab.resize(360, 640)
  _ = paste_a_full_class(tab)

  // This beats the page, so that its name is in The catch too.
  longest = "W".repeat(20)
  pages = planner.plan(Puzzle { people: crowd.invent(1, 96), visible: largest.visible, goal: 3 })
  winner = Answer(longest, largest, pages.pages_blur().sharpened(:hobby, 0))
  _ = add_answers(tab, "{link_for(winner)} {banded_link(longest, [])}")
  boxes = "html, .controls, [role=tablist], .panel, .panel :is(div, p, form)"
  expect Chapter.all.size == 5
  for chapter in Chapter.all {
    box = tab.bounding_box(chapter.title)
    expect 0.0 <= box.x and box.x + box.width <= 360.0
    tab.click(chapter.title)
    expect not tab.overflows_horizontally(css(boxes))
  }

  expect tab.has_text(css(".introduction"), longest)
}
