import test_tabs { css, open_tab }
import ./examples { banded_link }
import ./reading {
  add_answers, address_in, class_rows, count_huddles, hand_in, huddle_labels, meter, press_all,
  scoreboard, whose,
}

with test_tabs

test "opening an answer leaves someone's own blur and best as they were" {
  set_time_limit(120s)
  gus = open_tab("/?lesson=1-48-3-pet-age")
  press_all(gus, ["Your turn", "Fish", "Rabbit", "Fish", "Parrot", "Fish", "Turtle"])
  for _ in 0..4 { gus.click("Widen all bands") }
  press_all(gus, ["Start a band at 34", "Start a band at 48"])
  link = hand_in(gus, "Gus")
  press_all(gus, ["Reveal", "Neighborhood", "Your turn", "Harbor", "Pines"])
  press_all(gus, ["Reveal", "Neighborhood", "Your turn"])
  expect hand_in(gus, "Gus") == link

  tab = open_tab("/?lesson=1-48-3-pet-age")
  press_all(tab, ["Your turn", "Start from the page's blur", "Widen all bands", "Start over"])
  press_all(tab, ["Dog", "Cat"])
  (own, standing) = (huddle_labels(tab), scoreboard(tab))
  expect tab.is_visible("Restore my best")
  tab.visit(address_in(link))
  expect class_rows(tab) == ["1 Gus 22.2%"] and count_huddles(tab) == 8
  tab.click("Your turn")
  expect huddle_labels(tab) == own and scoreboard(tab) == standing
  expect tab.is_visible("Restore my best")
}

test "an opened answer shows wherever it ranks, and a reload doesn't undo its removal" {
  tab = open_tab(banded_link("Ada", [32, 47, 52]))
  tab.visit(banded_link("Eli", [28]))
  expect class_rows(tab) == ["1 Ada 18.2%", "Eli 2 still need more company 69.7%"]
  expect whose(tab) == "This is Eli's answer." and tab.address() == "/?lesson=1-12-3-age"
  tab.click("Remove Eli")
  tab.reload()
  tab.click("The class")
  expect class_rows(tab) == ["1 Ada 18.2%"]
}

test "an opened answer that does worse than its name's row shows, and doesn't take the row" {
  best = banded_link("Ada", [32, 47, 52])
  tab = open_tab(best)
  tab.visit(best)
  expect whose(tab) == "This is Ada's answer."

  tab.visit(banded_link("Ada", [28]))
  expect class_rows(tab) == ["1 Ada 18.2%"] and meter(tab) == "69.7%"
  expect whose(tab)
    == "This is Ada's answer. It isn't listed, since this name's earlier answer keeps its place."
  tab.click("At least 4")
  expect whose(tab) == "This is the page's blur."
  press_all(tab, ["At least 3", "Show Ada's answer"])
  expect whose(tab) == "This is Ada's answer." and meter(tab) == "18.2%"
}

test "an opened answer with no row shows until any puzzle's list is next used" {
  tab = open_tab(banded_link("Ada", [32, 47, 52]))
  _ = add_answers(tab, banded_link("Cy", [45]))
  tab.visit(banded_link("Ada", [28]))
  press_all(tab, ["At least 4", "At least 3"])
  expect meter(tab) == "69.7%" and tab.count(css("[aria-current].name")) == 0

  match each(0..3) {
    0 => tab.click("Remove Cy")
    1 => _ = add_answers(tab, "hello")
    else => {
      tab.click("At least 4")
      _ = add_answers(tab, "hello")
      tab.click("At least 3")
    }
  }

  expect whose(tab) == "This is Ada's answer." and meter(tab) == "18.2%"
}

test "an opened answer that's in the list already shows as its row, with that row's spelling" {
  tab = open_tab(banded_link("Ada", [32, 47, 52]))
  tab.visit(banded_link("Cy", [45]))
  tab.visit(banded_link("CY", [45]))
  expect whose(tab) == "This is Cy's answer." and tab.texts(css("[aria-current].name")) == ["Cy"]
}

test "an opened answer that doesn't fit shows, and the page says so" {
  set_time_limit(120s)
  tab = open_tab("/?lesson=1-12-3-age")
  tab.click("The class")
  _ = add_answers(tab, List.filled_by(60, i => banded_link("No. {i}", [])).join(" "))
  tab.visit(banded_link("Ada", [45]))
  expect whose(tab) == "This is Ada's answer. It didn't fit, since a list holds 60 names."
  expect meter(tab) == "45.5%" and tab.count(css(".roster .name")) == 60
  expect not tab.is_visible("Remove Ada")
}
