import test_tabs { BrowserTab, css, open_tab, wait }
import ./chapters { Chapter }
import ./reading { open_twelve, press_all }

with test_tabs

fn card(tab: BrowserTab) -> List<Text> { tab.texts(css(".followed p > *")) }

test "a followed person's card keeps up with the blur" {
  tab = open_twelve(["Pet"])
  tab.click(css(".figure[data-tip=Mateo]"))
  expect card(tab)
    == ["Mateo is alone", "Harbor → hidden", "Rabbit", "Bowling → hidden", "55 → hidden"]
  expect tab.texts(css(".name-flag")) == ["Mateo"]

  press_all(tab, ["Blur", "Skip to the end"])
  expect card(tab)[..3] == ["Mateo is with 3 others", "Harbor → hidden", "Rabbit → Dog or Rabbit"]
}

test "following ends when it's asked to, or when the person leaves" {
  tab = open_twelve([])
  tab.click(css(".figure[data-tip=Mateo]"))
  tab.click(each("Stop following", "New crowd", css(".figure[data-tip=Mateo]")))
  expect card(tab).is_empty() and tab.count(css(".name-flag")) == 0
}

test "the records show just what's visible, as it's blurred" {
  tab = open_twelve(["Age"])
  press_all(tab, ["Blur", "Skip to the end", "Show the records"])
  expect tab.texts(css("tbody td"))[..3] == ["Yara", "40–59", "7"]
  expect tab.texts(css("tbody td"))[9..12] == ["Basil", "20–39", "5"]

  press_all(tab, ["Reveal", "Hide the records", "Neighborhood", "Pet", "Hobby", "Show the records"])
  expect tab.texts(css("tbody td"))[5..12] == ["1", "Vera", "Station", "Dog", "Baking", "59", "1"]
  tab.click("Follow Vera")
  expect card(tab) == ["Vera is alone", "Station", "Dog", "Baking", "59"]
}

test "on a phone, all of Mateo's card can be read without scrolling sideways" {
  set_time_limit(120s)
  tab = open_tab("/?lesson=1-48-3-neighborhood-pet-hobby-age")
  tab.set_reduced_motion(true)
  tab.resize(360, 640)
  press_all(tab, [css(".figure[data-tip=Mateo]"), "Blur", "Skip to the end"])
  expect card(tab) == [
    "Mateo is with 3 others",
    "Harbor → Harbor, Orchard, Meadow or Pines",
    "Rabbit → Fish, Rabbit, Parrot or Turtle",
    "Bowling → Soccer, Baking or Bowling",
    "55 → Any age",
  ]
  expect not tab.overflows_horizontally(css("html, .followed, .followed p"))
}

// Mateo lives at the Harbor, has a rabbit and bowls, so these leave him in five of each fact's six
// categories. A sixth would shorten that to "Any pet".
const lengthening: List<Text> = [
  "Harbor", "Old Town", "Harbor", "Station", "Harbor", "Orchard", "Harbor", "Meadow", "Rabbit",
  "Cat", "Rabbit", "Fish", "Rabbit", "Parrot", "Rabbit", "Turtle", "Bowling", "Soccer", "Bowling",
  "Guitar", "Bowling", "Painting", "Bowling", "Knitting", "Widen all bands",
]

test "on any small screen, the longest card shows whole, and takes no room from the faces" {
  set_time_limit(120s)
  (width, height) = each((320, 568), (360, 640), (640, 360), (899, 1100))
  tab = open_tab("/?lesson=1-12-3-neighborhood-pet-hobby-age")
  tab.set_reduced_motion(true)
  tab.click("Your turn")
  press_all(tab, lengthening)
  tab.resize(width, height)
  floor = tab.bounding_box(css(".floor"))
  press_all(tab, ["Show the records", "Follow Mateo"])
  expect card(tab)[1] == "Harbor → Harbor, Old Town, Station, Orchard or Meadow"

  // The label of the meter's mark is meant to spill over both sides of its line.
  boxes = "html, .scene, .scene :is(div, h2, p, span):not(.track, .mark)"
  for chapter in Chapter.all {
    tab.click(chapter.title)
    expect not tab.overflows_horizontally(css(boxes))
    for part in tab.bounding_boxes(css(".followed p > *, .followed button")) {
      expect 0.0 <= part.x and part.x + part.width <= F64(width)
      expect 0.0 <= part.y and part.y + part.height <= F64(height)
    }
  }

  tab.click("Your turn")
  expect tab.bounding_box(css(".floor")).height == floor.height
}

test "on a phone, the card hides neither the focus nor the end of the page" {
  set_time_limit(120s)
  tab = open_tab("/?lesson=1-12-3-neighborhood-pet-hobby-age")
  tab.set_reduced_motion(true)
  tab.resize(360, 640)
  press_all(tab, [css(".figure[data-tip=Mateo]"), "Your turn"])
  press_all(tab, lengthening)
  covered = tab.bounding_box(css(".followed"))
  tab.focus("Undo")
  for _ in 0..12 {
    tab.press("tab")
    expect not tab.bounding_box(css(":focus")).overlaps(covered)
  }

  tab.scroll_by("Show the records", 0.0, 5000.0)
  wait(1s)
  expect not tab.bounding_box("Show the records").overlaps(covered)
}
