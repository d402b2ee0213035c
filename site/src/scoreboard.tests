import json
import test_tabs { BrowserTab, css, open_tab, wait }
import ./examples { bands_from }
import ./reading {
  band_ages, drawn_sizes, headline, huddle_labels, meter, open_twelve, press_all, scoreboard,
}

with test_tabs

// The page's bands of 20 years hold 5 and 7 people, which hides 31 of the 66 differences.
const challenge = "The page lost 47.0% of the detail. Can you lose less? It can't always be done."
const copied = "That's the page's own blur, at 47.0% lost."
const worst = "Your best lost 100.0%, to the page's 47.0%."
const victory = "Your best beats the page, 28.8% to 47.0%!"

fn beat_the_page() -> BrowserTab {
  tab = open_twelve(["Age"])
  press_all(tab, ["Your turn", "Start from the page's blur", "Start a band at 52"])
  tab
}

test "the score improves only with a blur that gives everyone company" {
  tab = open_twelve(["Age"])
  press_all(tab, ["Your turn", "Widen all bands", "Widen all bands"])
  expect meter(tab) == "22.8%" and scoreboard(tab) == challenge
  expect (tab.attribute(css(".mark"), "style") else "").contains("47%")

  press_all(tab, ["Join 40 to the band before", "Join 50 to the band before", "Widen all bands"])
  expect scoreboard(tab) == worst
  tab.click("Start a band at 40")
  expect scoreboard(tab) == copied
  expect not tab.is_visible(css(".is-ahead"))
  tab.click("Start a band at 52")
  expect scoreboard(tab) == victory and tab.is_visible(css(".is-ahead"))
}

test "the best blur outlasts worse ones, and can be restored" {
  tab = beat_the_page()
  tab.click(each("Start over", "Widen all bands"))
  expect scoreboard(tab) == victory
  tab.click("Restore my best")
  expect meter(tab) == "28.8%" and not tab.is_visible("Restore my best")
}

test "a score counts only for the size that it was set at" {
  tab = beat_the_page()
  tab.click("At least 4")
  expect scoreboard(tab) == challenge
  press_all(tab, ["Start over", "At least 3"])
  expect scoreboard(tab) == victory
}

test "a score doesn't carry over to other facts or another crowd" {
  tab = beat_the_page()
  press_all(tab, ["Start over", "Reveal", each("Pet", "New crowd"), "Your turn"])
  expect scoreboard(tab).ends_with("Can you lose less? It can't always be done.")
}

test "a blur that's showing is scored afresh when the size changes" {
  tab = open_twelve(["Age"])
  press_all(tab, ["Your turn", "Widen all bands", "Widen all bands", "At least 2"])
  expect scoreboard(tab) == "That's the page's own blur, at 22.8% lost."

  // The page's blur for a size of 3 isn't its blur for a size of 2.
  press_all(tab, ["At least 3", "Widen all bands", "At least 2"])
  expect scoreboard(tab) == "Your best lost 47.0%, to the page's 22.8%."
}

test "there's no score to beat when the exact facts already give everyone company" {
  tab = open_tab("/?lesson=1-48-3-neighborhood")
  tab.click("Your turn")
  expect scoreboard(tab) == "No blurring is needed. Try larger huddles."
}

test "a reload keeps the student's best, and the blur that they're working on" {
  tab = open_tab("/?lesson=1-12-3-age")
  press_all(tab, ["Your turn", "Start from the page's blur", "Start a band at 52"])
  press_all(tab, ["Start over", "Widen all bands", "Widen all bands"])
  tab.reload()
  tab.click("The catch")
  expect meter(tab) == "28.8%"
  tab.click("Your turn")
  expect meter(tab) == "22.8%" and scoreboard(tab) == victory
  tab.click("Restore my best")
  expect meter(tab) == "28.8%"
}

test "a student's work is there after they've opened another link, but not in another tab" {
  tab = open_tab("/?lesson=1-12-3-age")
  press_all(tab, ["Your turn", "Start from the page's blur", "Start a band at 52"])
  tab.visit("/?lesson=2-12-3-age")
  press_all(tab, ["Your turn", "Start over"])
  expect scoreboard(tab).ends_with("Can you lose less? It can't always be done.")
  tab.visit("/?lesson=1-12-3-age")
  tab.click("Your turn")
  expect scoreboard(tab) == victory

  tab.click("Restore my best")
  next_student = open_tab("/?lesson=1-12-3-age")
  next_student.click("Your turn")
  expect meter(next_student) == "0.0%" and scoreboard(next_student) == challenge
}

test "a student can still take their turn when nothing can be saved" {
  tab = open_tab("/?lesson=1-12-3-age")
  tab.set_storage_full(true)
  press_all(tab, ["Your turn", "Start from the page's blur", "Start a band at 52", "Start over"])
  expect scoreboard(tab) == victory and meter(tab) == "0.0%"
  tab.click("Undo")
  expect meter(tab) == "28.8%"
}

test "a saved blur that's too sharp, or has a gap in a band, earns no score" {
  tab = open_tab("/?lesson=1-12-3-age")
  exact = json.encode(Blur.exact())

  // This would put age 59 with age 20, and none of those between.
  damaged = exact.replace("38,39", "38,0")
  expect damaged != exact
  text = each(exact, damaged, "7")
  tab.store(:tab, "blur", text)
  tab.store(:tab, "best-blurs", "\{\"1-12-3-age\":{text}}")
  tab.reload()
  tab.click("Your turn")
  expect scoreboard(tab) == challenge and tab.is_disabled("Start over")
}

test "starting from the page's blur is a success, but no score" {
  tab = open_tab("/?lesson=1-48-3-pet-age")
  press_all(tab, ["Your turn", "Start from the page's blur"])
  expect headline(tab) == "Everyone has company, 3 or more to a huddle" and meter(tab) == "32.0%"
  expect scoreboard(tab) == "That's the page's own blur, at 32.0% lost."
  tab.reload()
  press_all(tab, ["Your turn", "Start over"])
  expect scoreboard(tab)
    == "The page lost 32.0% of the detail. Can you lose less? It can't always be done."
  expect not tab.is_visible("Restore my best")
}

test "the page's blur replaces no worse best, though another that loses as much ties" {
  tab = open_tab("/?lesson=1-12-3-age")
  press_all(tab, ["Your turn", "Widen all bands", "Widen all bands", "Widen all bands"])
  expect scoreboard(tab) == copied
  tab.click("Widen all bands")
  expect scoreboard(tab) == worst
  tab.click("Start from the page's blur")
  expect scoreboard(tab) == copied
  tab.click("Restore my best")
  expect huddle_labels(tab) == ["12 people: Any age"]
  expect scoreboard(tab) == worst

  tab.click("Start a band at 48")
  expect scoreboard(tab) == "Your best ties the page, at 47.0% lost."
  expect not tab.is_visible(css(".is-ahead"))
  press_all(tab, ["Undo", "Start a band at 41"])
  expect scoreboard(tab) == "Your best beats the page, 45.5% to 47.0%!"
}

test "blurring a fact that's switched off doesn't make the page's blur a student's" {
  tab = open_tab("/?lesson=1-12-3-pet")
  press_all(tab, ["Your turn", "Dog", "Cat", "Reveal", "Pet", "Age", "Your turn"])
  press_all(tab, ["Widen all bands", "Widen all bands", "Widen all bands"])
  expect scoreboard(tab) == copied
  tab.click("Start over")
  expect scoreboard(tab) == challenge
}

test "the page's blur is no score even if it was saved as one, and a worse blur takes its place" {
  tab = open_tab("/?lesson=1-12-3-age")
  pages = Blur.exact().after(:widen_ages).after(:widen_ages).after(:widen_ages)
  tab.store(:tab, "best-blurs", "\{\"1-12-3-age\":{json.encode(pages)}}")
  tab.reload()
  tab.click("Your turn")
  expect scoreboard(tab) == challenge and not tab.is_visible("Restore my best")

  press_all(tab, ["Start from the page's blur", "Widen all bands", "Start over"])
  expect scoreboard(tab) == worst
  tab.reload()
  tab.click("Your turn")
  expect scoreboard(tab) == worst
}

test "the tiles stay put under a finger as the scoreboard's message changes" {
  set_time_limit(120s)
  tab = open_tab("/?lesson=1-12-3-age")
  tab.resize(each(320, 360, 440, 600, 1280), 800)
  tab.click("Your turn")
  height = tab.bounding_box(css(".scoreboard")).height
  for target in [
    "Start from the page's blur", "Widen all bands", "Start from the page's blur",
    "Start a band at 52", "Start over",
  ] {
    tab.click(target)
    expect tab.bounding_box(css(".scoreboard")).height == height
  }
}

test "a best at 15 doesn't count at 20, and outlasts a reload" {
  set_time_limit(120s)
  ahead = "Your best beats the page, 30.6% to 48.1%!"
  tab = band_ages("1-48-15-age", [34, 45])
  expect drawn_sizes(tab).sorted() == [15, 15, 18] and scoreboard(tab) == ahead

  tab.click("At least 20")
  expect headline(tab) == "48 of 48 still need more company"
  expect scoreboard(tab).contains("Can you lose less?")

  tab.click("At least 15")
  wait(200ms)
  tab.reload()
  press_all(tab, ["Your turn", "Start over"])
  expect scoreboard(tab) == ahead
}

test "a saved best for a size that its crowd is too small for is passed over, and the rest open" {
  tab = open_tab("/?lesson=1-12-3-age")
  bands = json.encode(bands_from([40, 52]))
  tab.store(:tab, "best-blurs", "\{\"1-12-20-age\":{bands},\"1-12-3-age\":{bands}}")
  tab.reload()
  tab.click("Your turn")
  expect scoreboard(tab) == victory
}
