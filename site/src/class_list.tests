import test_tabs { css, open_tab, wait }
import ./classroom { after_second_tries, first_tries, later_rows, open_class }
import ./examples { banded_answer, banded_link, link_for }
import ./reading {
  add_answers, address_in, band_the_twelve, class_rows, count_huddles, hand_in, huddle_labels,
  meter, press_all, report_text, scoreboard, whose,
}

with test_tabs

test "opening an answer leaves someone's own blur and best as they were" {
  set_time_limit(120s)
  gus = open_tab("/?lesson=1-48-3-pet-age")
  press_all(gus, ["Your turn", "Fish", "Rabbit", "Fish", "Parrot", "Fish", "Turtle"])
  for _ in 0..4 { gus.click("Widen all bands") }
  press_all(gus, ["Start a band at 34", "Start a band at 48"])
  link = hand_in(gus, "Gus")
  press_all(gus, ["Reveal", "Neighborhood", "Your turn", "Harbor", "Pines"])
  press_all(gus, ["Reveal", "Neighborhood", "Your turn"])
  expect hand_in(gus, "Gus") == link

  tab = open_tab("/?lesson=1-48-3-pet-age")
  press_all(tab, ["Your turn", "Start from the page's blur", "Widen all bands", "Start over"])
  press_all(tab, ["Dog", "Cat"])
  (own, standing) = (huddle_labels(tab), scoreboard(tab))
  expect tab.is_visible("Restore my best")
  tab.visit(address_in(link))
  expect class_rows(tab) == ["1 Gus 22.2%"] and count_huddles(tab) == 8
  tab.click("Your turn")
  expect huddle_labels(tab) == own and scoreboard(tab) == standing
  expect tab.is_visible("Restore my best")
}

test "an opened answer shows wherever it ranks, and a reload doesn't undo its removal" {
  tab = open_tab(banded_link("Ada", [32, 47, 52]))
  tab.visit(banded_link("Eli", [28]))
  expect class_rows(tab) == ["1 Ada 18.2%", "Eli 2 still need more company 69.7%"]
  expect whose(tab) == "This is Eli's answer." and tab.address() == "/?lesson=1-12-3-age"
  tab.click("Remove Eli")
  tab.reload()
  tab.click("The class")
  expect class_rows(tab) == ["1 Ada 18.2%"]
}

test "an opened answer that does worse than its name's row shows, and doesn't take the row" {
  best = banded_link("Ada", [32, 47, 52])
  tab = open_tab(best)
  tab.visit(best)
  expect whose(tab) == "This is Ada's answer."

  tab.visit(banded_link("Ada", [28]))
  expect class_rows(tab) == ["1 Ada 18.2%"] and meter(tab) == "69.7%"
  expect whose(tab)
    == "This is Ada's answer. It isn't listed, since this name's earlier answer keeps its place."
  tab.click("At least 4")
  expect whose(tab) == "This is the page's blur."
  press_all(tab, ["At least 3", "Show Ada's answer"])
  expect whose(tab) == "This is Ada's answer." and meter(tab) == "18.2%"
}

test "an opened answer with no row shows until any puzzle's list is next used" {
  tab = open_tab(banded_link("Ada", [32, 47, 52]))
  _ = add_answers(tab, banded_link("Cy", [45]))
  tab.visit(banded_link("Ada", [28]))
  press_all(tab, ["At least 4", "At least 3"])
  expect meter(tab) == "69.7%" and tab.count(css("[aria-current].name")) == 0

  match each(0..3) {
    0 => tab.click("Remove Cy")
    1 => _ = add_answers(tab, "hello")
    else => {
      tab.click("At least 4")
      _ = add_answers(tab, "hello")
      tab.click("At least 3")
    }
  }

  expect whose(tab) == "This is Ada's answer." and meter(tab) == "18.2%"
}

test "an opened answer that's in the list already shows as its row, with that row's spelling" {
  tab = open_tab(banded_link("Ada", [32, 47, 52]))
  tab.visit(banded_link("Cy", [45]))
  tab.visit(banded_link("CY", [45]))
  expect whose(tab) == "This is Cy's answer." and tab.texts(css("[aria-current].name")) == ["Cy"]
}

test "an opened answer that doesn't fit shows, and the page says so" {
  set_time_limit(120s)
  tab = open_tab("/?lesson=1-12-3-age")
  tab.click("The class")
  _ = add_answers(tab, List.filled_by(60, i => banded_link("No. {i}", [])).join(" "))
  tab.visit(banded_link("Ada", [45]))
  expect whose(tab) == "This is Ada's answer. It didn't fit, since a list holds 60 names."
  expect meter(tab) == "45.5%" and tab.count(css(".roster .name")) == 60
  expect not tab.is_visible("Remove Ada")
}

test "a row stays chosen when a new answer takes it, but not in another list or once it's removed" {
  tab = open_class()
  _ = add_answers(tab, first_tries())
  tab.click("Show Eli's answer")
  _ = add_answers(tab, banded_link("ELI", [33, 51]))
  expect whose(tab) == "This is ELI's answer." and meter(tab) == "27.3%"

  tab.click("At least 4")
  others = [banded_answer("Eli", [], goal: 4), banded_answer("Fay", [45], goal: 4)]
  _ = add_answers(tab, others.map(link_for).join(" "))
  expect whose(tab) == "This is Fay's answer."

  press_all(tab, ["At least 3", "Remove Cy"])
  expect whose(tab) == "This is ELI's answer."
  tab.click("Remove ELI")
  _ = add_answers(tab, banded_link("Eli", [28]))
  expect whose(tab) == "This is Ada's answer."
}

test "the report and the pressed row wait at their puzzle, until another puzzle has one" {
  tab = open_class()
  _ = add_answers(tab, "{banded_link("Ada", [32, 47, 52])} {banded_link("Cy", [45])}")
  press_all(tab, ["Show Cy's answer", "At least 4"])
  expect report_text(tab) == "" and whose(tab) == "This is the page's blur."
  tab.click("At least 3")
  expect report_text(tab) == "Read 2 answers for this puzzle. No link was damaged."
  expect whose(tab) == "This is Cy's answer."

  tab.click("At least 4")
  _ = add_answers(tab, banded_link("Fay", [45], goal: 4))
  tab.click("At least 3")
  expect report_text(tab) == "" and whose(tab) == "This is Cy's answer."

  press_all(tab, ["At least 4", "Show Fay's answer", "At least 3"])
  expect whose(tab) == "This is Ada's answer."
}

test "adding, showing and removing answers leaves your own blur and your best alone" {
  tab = band_the_twelve([45, 22])
  (own, best) = (tab.stored(:tab, "blur"), tab.stored(:tab, "best-blurs"))
  tab.click("The class")
  _ = add_answers(tab, first_tries())
  press_all(tab, ["Show Ben's answer", "Remove Cy", "Show Ada's answer", "Your turn"])
  expect tab.stored(:tab, "blur") == own and tab.stored(:tab, "best-blurs") == best
  expect tab.is_visible("Your best beats the page, 45.5% to 47.0%!")
  tab.click("Undo")
  expect huddle_labels(tab) == ["6 people: 20–44", "6 people: 45–59"]
}

test "each puzzle's list lasts as long as the tab, and other tabs don't see it" {
  tab = after_second_tries()
  tab.click("At least 4")
  _ = add_answers(tab, banded_link("Fay", [45], goal: 4))
  tab.click("At least 3")
  wait(200ms)
  tab.reload()
  tab.click("The class")
  expect class_rows(tab) == later_rows
  tab.click("At least 4")
  expect class_rows(tab) == ["1 Fay 45.5%"]
  expect class_rows(open_class()).is_empty()
}

test "a save earns no place for a failure, a damaged code or another puzzle's answer" {
  tab = open_class()
  (eli, ben) = (banded_answer("Eli", [28]).code(), banded_answer("Ben", [41]).code())
  codes: List<Text> = [
    eli,
    "7",
    ben.replace("ll", "00"),
    banded_answer("Fay", [30, 40, 50], goal: 2).code(),
    ben,
    ben,
  ]
  tab.store(:tab, "answers", "\{\"lists\":\{\"1-12-3-age\":{json.encode(codes)}}}")
  tab.reload()
  tab.click("The class")
  expect class_rows(tab) == ["1 Ben 45.5%", "Eli 2 still need more company 69.7%"]

  tab.store(:tab, "answers", "7")
  tab.reload()
  tab.click("The class")
  expect class_rows(tab).is_empty()
}

test "answers can still be compared when nothing can be saved" {
  tab = open_class()
  tab.set_storage_full(true)
  _ = add_answers(tab, banded_link("Ben", [41]))
  _ = add_answers(tab, banded_link("Cy", [48]))
  press_all(tab, ["At least 4", "At least 3"])
  expect class_rows(tab) == ["1 Ben 45.5%", "2 Cy 47.0%"]
}
