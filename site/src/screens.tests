// How the whole page fits a phone or a small window. Each part's own fit is tested beside it.
import test_tabs { BrowserTab, css, open_tab }
import ./answer { Answer }
import ./chapters { Chapter }
import ./crowd
import ./examples { banded_link, blur_from, link_for }
import ./facts { Fact }
import ./planner
import ./puzzle { Puzzle }
import ./reading { add_answers, press_all, whose }
import ./setup { Setup }

with test_tabs

test "on a phone, the page fits and the switches stay put as the crowd splits" {
  set_time_limit(120s)
  tab = open_tab("/")
  tab.resize(360, 740)
  at_first = tab.bounding_box(css(".scene"))
  press_all(tab, ["Neighborhood", "Pet", "Hobby", "Age"])
  for chapter in Chapter.all {
    tab.click(chapter.title)
    expect tab.bounding_box(css(".scene")).height == at_first.height
    expect not tab.overflows_horizontally(css("html"))
  }
}

const largest = Setup { crowd_size: 96, visible: Fact.all.list() }

// None of these has a place, so the Ws come last of the 60 that fit.
fn paste_a_full_class(tab: BrowserTab) -> Text {
  names = List.filled_by(59, i => "Pupil {i + 1}") + ["W".repeat(20), "Abe"]
  links = List.filled_by(61, i => link_for(Answer(names[i], largest, blur_from([
    :combine(:age, i % 39, 0),
  ]))))
  tab.click("The class")
  add_answers(tab, links.join("\n"))
}

fn is_in_view(tab: BrowserTab, target: Str, height: F64) -> Bool {
  box = tab.bounding_box(target)
  0.0 <= box.y and box.y + box.height <= height
}

test "60 of 61 names are listed, and pressing the last row leaves the crowd and the meter in view" {
  set_time_limit(120s)
  tab = open_tab("/?lesson=1-96-3-neighborhood-pet-hobby-age")
  tab.set_reduced_motion(true)
  tab.resize(1024, 768)
  expect paste_a_full_class(tab)
    == "Read 61 answers for this puzzle. No link was damaged. 1 name didn't fit, since a list holds 60: Abe."
  expect tab.texts(css(".roster .name"))
    == List.filled_by(59, i => "Pupil {i + 1}") + ["W".repeat(20)]

  // This presses the middle of the row, and not the name's own button.
  last_row = css(".roster tbody tr:last-child")
  tab.click(last_row)
  expect whose(tab) == "This is {"W".repeat(20)}'s answer."
  for target in [last_row, css(".verdict"), css(".floor"), css(".meter")] {
    expect is_in_view(tab, target, 768.0)
  }

  tab.click("Remove Pupil 59")
  expect tab.count(css(".roster .name")) == 59
}

test "on a phone, all five chapters can be reached, and the longest name makes nothing scroll sideways" {
  set_time_limit(120s)
  tab = open_tab("/?lesson=1-96-3-neighborhood-pet-hobby-age")
  tab.set_reduced_motion(true)
  tab.resize(360, 640)
  _ = paste_a_full_class(tab)

  // This beats the page, so that its name is in The catch too.
  longest = "W".repeat(20)
  pages = planner.plan(Puzzle { people: crowd.invent(1, 96), visible: largest.visible, goal: 3 })
  winner = Answer(longest, largest, pages.pages_blur().sharpened(:hobby, 0))
  _ = add_answers(tab, "{link_for(winner)} {banded_link(longest, [])}")
  boxes = "html, .controls, [role=tablist], .panel, .panel :is(div, p, form)"
  expect Chapter.all.size == 5
  for chapter in Chapter.all {
    box = tab.bounding_box(chapter.title)
    expect 0.0 <= box.x and box.x + box.width <= 360.0
    tab.click(chapter.title)
    expect not tab.overflows_horizontally(css(boxes))
  }

  expect tab.has_text(css(".introduction"), longest)
}
