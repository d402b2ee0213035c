import test_tabs { open_tab }
import ./classroom { after_second_tries, later_rows, open_class }
import ./examples { banded_link, signed }
import ./reading { add_answers, class_rows, headline, meter, report_text }

with test_tabs

test "a damaged link, or one for another puzzle, is reported and isn't added" {
  tab = after_second_tries()
  (adas, fays) = (banded_link("Ada", [32, 47, 52]), banded_link("Fay", [45], goal: 4))
  expect add_answers(tab, "{fays}\n{adas[..adas.size - 1]}")
    == "Read 0 answers for this puzzle. 1 link was damaged. Fay's was for another puzzle."
  expect class_rows(tab) == later_rows

  guss = banded_link("Gus", [], goal: 2)
  expect add_answers(tab, "{fays} {adas[..20]} {guss} {adas} {fays} {adas[..70]}")
    == "Read 1 answer for this puzzle. 2 links were damaged. Fay's and Gus's were for another puzzle."

  tab.click("At least 4")
  expect class_rows(tab).is_empty() and tab.is_visible("No answers to this puzzle yet.")
  expect meter(tab) == "47.0%" and not tab.screen().contains("for another puzzle")
  expect headline(tab) == "Everyone has company, 4 or more to a huddle"
}

test "a link that the page wouldn't have written is damaged, even with the right checksum" {
  body = "01-12-3-age.0000000000000000000000000ppppppppppppppp.416461"
  expect signed(body) == "{body}.745576cd"
  expect add_answers(open_class(), "?handin={signed(body)}")
    == "Read 0 answers for this puzzle. 1 link was damaged."
}

test "the report gives its counts, then those for other puzzles, and then those that didn't fit" {
  set_time_limit(120s)
  tab = open_class()
  _ = add_answers(tab, List.filled_by(60, i => banded_link("No. {i}", [])).join(" "))
  ours = ["Ada", "Ben", "ADA"].map(name => banded_link(name, [45]))
  others = ["Fay", "Gus", "Hal"].map(name => banded_link(name, [45], goal: 4))
  cut = banded_link("Cy", [45])
  expect add_answers(tab, (ours + others + [cut[..cut.size - 1]]).join(" "))
    == "Read 3 answers for this puzzle. 1 link was damaged. Fay's, Gus's and Hal's were for another puzzle. 2 names didn't fit, since a list holds 60: Ada and Ben."
}

test "a double click on Add answers keeps the report, and so does a press with a blank box" {
  tab = open_class()
  (dees, fays) = (banded_link("Dee", [41]), banded_link("Fay", [45], goal: 4))
  good =
    "{banded_link("Ada", [32, 47, 52])} {banded_link("Ben", [33, 51])} {banded_link("Cy", [45])}"
  tab.paste("Links that were handed in", "{good} {dees[..dees.size - 1]} {fays}")
  tab.double_click("Add answers")
  said = "Read 3 answers for this puzzle. 1 link was damaged. Fay's was for another puzzle."
  expect class_rows(tab) == ["1 Ada 18.2%", "2 Ben 27.3%", "3 Cy 45.5%"]
  expect report_text(tab) == said
  expect add_answers(tab, " \n") == said
  expect add_answers(tab, "hello") == "Read 0 answers for this puzzle. No link was damaged."
}

table Blank  | typed: Str {
  space      | " "
  tab        | "\t"
  line_break | "\n"
  no_break   | "\u{a0}"
  wide       | "\u{3000}"
}

type Pasted = good | damaged | other_puzzle | chatter

fn Pasted.text(self, name: Str) -> Text {
  match self {
    :good => banded_link(name, [45])
    :damaged => banded_link(name, [45])[..40]
    :other_puzzle => banded_link(name, [45], goal: 4)
    :chatter => "hello"
  }
}

test "whatever The class shows, a press with only blank space in the box changes none of it" (
  earlier: List<Pasted>,
  blanks: List<Blank>,
) {
  set_time_limit(120s)

  // Ada's second answer shows without a row, until the list is next used.
  tab = open_tab(banded_link("Ada", [32, 47, 52]))
  tab.visit(banded_link("Ada", [28]))
  if not earlier.is_empty() {
    _ = add_answers(tab, List.filled_by(earlier.size, i => earlier[i].text("No. {i}")).join(" "))
  }

  tab.paste("Links that were handed in", blanks.map(blank => blank.typed).join(""))
  (shown, saved) = (tab.screen(), tab.stored(:tab, "answers"))
  tab.click("Add answers")
  expect tab.screen() == shown and tab.stored(:tab, "answers") == saved
}
