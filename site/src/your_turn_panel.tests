import test_tabs { BrowserTab, css, open_tab, role, wait }
import ./reading {
  band_ages, count_hiding, count_huddles, headline, huddle_labels, meter, move_mouse, open_twelve,
  press_all,
}

with test_tabs

fn open_editor(facts: [Str]) -> BrowserTab {
  tab = open_twelve(facts)
  tab.click("Your turn")
  tab
}

test "two presses combine categories, and the scissors take one out again" {
  tab = open_editor(["Pet"])
  press_all(tab, ["Rabbit", "Cat"])
  expect huddle_labels(tab) == ["6 people: Cat or Rabbit", "3 people: Dog", "3 people: Fish"]
  expect meter(tab) == "10.0%"
  expect tab.texts(css(".tile .emoji")).join("") == "🐶🐱🐰🐟🦜🐢"
  expect tab.texts(css(".tile:not(.starts) .emoji")) == ["🐰"]

  press_all(tab, ["Rabbit", "Fish", "Take Cat out"])
  expect huddle_labels(tab) == ["5 people: Cat", "4 people: Fish or Rabbit", "3 people: Dog"]
  expect meter(tab) == "6.0%" and tab.is_focused("Cat")
}

test "a tile keeps the focus when it moves to its new group" {
  tab = open_editor(["Pet"])
  tab.press_in("Dog", "enter")
  tab.press_in("Turtle", "enter")
  expect tab.is_focused("Turtle")
}

// 50 pairs differ in their pets and 48 in their neighborhoods, and this hides 3.
test "each fact shows its own loss, and the meter shows the whole" {
  tab = open_editor(["Neighborhood", "Pet"])
  press_all(tab, ["Rabbit", "Dog"])
  expect tab.texts(css(".fact-card h3 small")) == ["0.0% lost", "6.0% lost"]
  expect meter(tab) == "3.1%"
  expect tab.attribute("Station", "data-tip") == "6 people, 3 short of company"
  expect (tab.attribute(css("[aria-label=Station] .exposed"), "style") else "").contains("50%")
}

test "a pick that's interrupted combines nothing" {
  tab = open_editor(["Pet", "Hobby"])
  press_all(tab, ["Parrot", "Turtle", "Cat"])
  match each(0..5) {
    0 => tab.click("Cat")
    1 => tab.click("Soccer")
    2 => tab.click("Undo")
    3 => tab.press("escape")
    else => press_all(tab, ["Blur", "Your turn"])
  }

  tab.click("Dog")
  expect meter(tab) == "0.0%" and tab.texts(css(".tile [aria-pressed=true] .emoji")) == ["🐶"]
}

test "age bands can be widened, cut and joined" {
  tab = open_editor(["Age"])
  press_all(tab, ["Widen all bands", "Widen all bands"])
  expect huddle_labels(tab)
    == ["5 people: 50–59", "3 people: 30–39", "2 people: 20–29", "2 people: 40–49"]

  press_all(tab, ["Join 30 to the band before", "Join 50 to the band before", "Start a band at 52"])
  expect huddle_labels(tab) == ["5 people: 20–39", "4 people: 40–51", "3 people: 52–59"]

  // That hides 10 + 6 + 3 of the 66 differences.
  expect meter(tab) == "28.8%"

  press_all(tab, ["Widen all bands", "Widen all bands"])
  expect huddle_labels(tab) == ["12 people: Any age"] and tab.is_disabled("Widen all bands")
}

test "every change can be undone, even starting over" {
  tab = open_editor(["Pet"])
  expect tab.is_disabled("Undo") and tab.is_disabled("Start over")
  press_all(tab, ["Cat", "Rabbit", "Start from the page's blur", "Start over"])
  expect count_huddles(tab) == 4 and count_hiding(tab) == 1
  tab.click("Undo")
  expect meter(tab) == "6.0%"
  tab.click("Undo")
  expect meter(tab) == "10.0%"
  tab.click("Redo")
  expect meter(tab) == "6.0%"
}

test "starting from the page's blur replaces that of a fact that's switched off, until Undo" {
  tab = open_tab("/?lesson=1-12-3-pet")
  press_all(tab, ["Your turn", "Rabbit", "Cat"])
  expect meter(tab) == "10.0%"
  press_all(tab, ["Reveal", "Pet", "Age", "Your turn", "Start from the page's blur"])
  expect meter(tab) == "47.0%"
  press_all(tab, ["Reveal", "Age", "Pet", "Your turn"])
  expect meter(tab) == "0.0%" and huddle_labels(tab).has("Mateo, alone: Rabbit")
  tab.click("Undo")
  expect meter(tab) == "10.0%" and huddle_labels(tab).has("6 people: Cat or Rabbit")
}

test "a student's blur stays out of the other chapters, and is there when they come back" {
  tab = open_editor(["Pet"])
  press_all(tab, ["Cat", "Rabbit", each("Reveal", "Blur")])
  expect count_hiding(tab) == 1
  tab.click("Your turn")
  expect meter(tab) == "10.0%"
}

// Bands of ten years hold 2, 3, 2 and 5 people, and bands of twenty hold 5 and 7.
test "a student's blur is judged by the size that's chosen" {
  tab = open_editor(["Age"])
  press_all(tab, ["Widen all bands", "Widen all bands"])
  expect headline(tab) == "4 of 12 still need more company"
  tab.click("At least 2")
  expect headline(tab) == "Everyone has company, 2 or more to a huddle"

  press_all(tab, ["Widen all bands", "At least 5"])
  expect headline(tab) == "Everyone has company, 5 or more to a huddle"
  tab.click("At least 6")
  expect headline(tab) == "5 of 12 still need more company"
  tab.click("At least 8")
  expect headline(tab) == "12 of 12 still need more company"
}

test "a keyboard can read the first age's count, and pressing it changes nothing" {
  tab = open_tab("/?lesson=1-48-3-age")
  press_all(tab, ["Your turn", "Widen all bands"])
  earlier = huddle_labels(tab)
  tab.press_in("Start a band at 21", "shift+tab")
  expect tab.is_focused("The first band starts at 20")
  wait(1s)
  expect tab.texts(role(:tooltip)) == ["1 person"]

  tab.press("enter")
  expect huddle_labels(tab) == earlier
}

test "in a real browser, a press reaches the age that's under another's tooltip" {
  set_time_limit(120s)
  tab = band_ages("1-48-15-age", [])
  tab.resize(1024, 768)
  tab.hover("Start a band at 34")
  wait(1s)
  expect tab.texts(role(:tooltip)) == ["1 person"]
  below = tab.bounding_box("Start a band at 44")
  expect tab.bounding_box(role(:tooltip)).overlaps(below)

  move_mouse(tab, below.x + below.width / 2.0, below.y + below.height / 2.0)
  tab.pointer_down()
  tab.pointer_up()
  expect huddle_labels(tab) == ["28 people: 20–43", "20 people: 44–59"] and meter(tab) == "49.2%"
}
