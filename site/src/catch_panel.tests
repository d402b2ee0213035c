import test_tabs { css }
import ./classroom { after_second_tries }
import ./examples { banded_link }
import ./reading {
  add_answers, band_the_twelve, class_rows, drawn_with, headline, huddle_labels, meter, open_twelve,
  press_all, the_catch,
}

with test_tabs

test "a sweater picks out those who have the only one of its color in their huddle" {
  tab = open_twelve(["Pet"])
  tab.click("The catch")
  expect headline(tab) == "4 of 12 can still be picked out"
  expect drawn_with(tab, ".pin") == "Vera Basil Lars Kofi" and tab.count(css("[filter*=wash]")) == 8
}

test "a huddle that agrees gives its secret away" {
  tab = open_twelve(["Pet"])
  press_all(tab, ["The catch", "A huddle shares a secret"])
  expect headline(tab) == "The secret is out for 3 of 12"
  expect drawn_with(tab, ".is-uneasy") == "Yara Camila Lars"
  expect tab.texts(css(".pin")).join("") == "🍍🍍🍍🍍🚫🚫🚫🍍🍍🚫🍍🚫"
}

test "a shared no gives away as much as a shared yes" {
  tab = open_twelve(["Neighborhood"])
  press_all(tab, ["The catch", "A huddle shares a secret"])
  expect headline(tab) == "The secret is out for 9 of 12"
}

test "a leak that finds nobody isn't called safe" {
  tab = open_twelve(["Pet"])
  press_all(tab, ["The catch", "A huddle shares a secret", "At least 4"])
  expect headline(tab) == "This leak misses, this time"
  expect tab.has_text(css(".verdict"), "no guarantee") and tab.count(css("[filter*=wash]")) == 0
}

test "a student who beat the page sees their own blur leak" {
  tab = open_twelve(["Age"])
  press_all(tab, ["Your turn", "Widen all bands", "The catch"])
  expect meter(tab) == "47.0%" and tab.has_text(css(".panel"), "This is the page's blur.")
  press_all(tab, ["Your turn", "Start from the page's blur", "Start a band at 52", "The catch"])
  expect meter(tab) == "28.8%" and tab.has_text(css(".panel"), "This is your best blur.")
}

// The student's huddles of 5, 4 and 3 are too small for a size of 4.
test "the huddles that are called large enough still are after the size changes" {
  tab = open_twelve(["Age"])
  press_all(tab, ["Your turn", "Start from the page's blur", "Start a band at 52", "The catch"])
  tab.click("At least 4")
  expect huddle_labels(tab) == ["7 people: 40–59", "5 people: 20–39"]
  expect tab.has_text(css(".panel"), "This is the page's blur. Every huddle is large enough")
  tab.click("At least 6")
  expect huddle_labels(tab) == ["12 people: Any age"]
  tab.click("At least 3")
  expect huddle_labels(tab) == ["5 people: 20–39", "4 people: 40–51", "3 people: 52–59"]
  expect tab.has_text(css(".panel"), "This is your best blur. Every huddle is large enough")
}

test "the catch shows the top row if it beat the page, whichever row was pressed" {
  tab = after_second_tries()
  tab.click("Show Cy's answer")
  expect the_catch(tab) == "This is Ada's blur, 18.2%, 8 of 12 can still be picked out"
  press_all(tab, ["Remove Ada", "Remove Eli"])
  expect the_catch(tab) == "This is Ben's blur, 45.5%, 6 of 12 can still be picked out"
  press_all(tab, ["Remove Ben", "Remove Zoë & Al"])
  expect the_catch(tab) == "This is the page's blur, 47.0%, 7 of 12 can still be picked out"
}

test "the catch passes over a row with no place, and gives a tie to your own best" {
  tab = band_the_twelve([45])
  tab.click("The class")
  _ = add_answers(tab, banded_link("Al", [27, 32, 47, 52]))
  expect class_rows(tab) == ["Al 3 still need more company 15.2%"]
  expect the_catch(tab).starts_with("This is your best blur, 45.5%")
  _ = add_answers(tab, banded_link("Ben", [41]))
  expect the_catch(tab).starts_with("This is your best blur, 45.5%")
  _ = add_answers(tab, banded_link("Eli", [33, 51]))
  expect the_catch(tab).starts_with("This is Eli's blur, 27.3%")

  // Eli's lead takes nothing from the student's own, and counts at no other size.
  tab.click("Your turn")
  expect tab.is_visible(css(".is-ahead"))
  press_all(tab, ["The class", "At least 6"])
  expect the_catch(tab).starts_with("This is the page's blur, 100.0%")
}

test "the catch gives a tie to the page, over your best and the top row" {
  tab = band_the_twelve([48])
  expect tab.is_visible("Your best ties the page, at 47.0% lost.")
  tab.click("The class")
  _ = add_answers(tab, banded_link("Cy", [48]))
  expect class_rows(tab) == ["1 Cy 47.0%"]
  tab.click("The catch")
  expect tab.has_text(css(".introduction"), "This is the page's blur.")
  expect huddle_labels(tab) == ["7 people: 40–59", "5 people: 20–39"]
}
