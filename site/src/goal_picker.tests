import test_tabs { BrowserTab, css, open_tab, wait }
import ./reading { chosen_size, count_huddles, headline, meter, notices, press_all }

with test_tabs

const chapters_with_sizes: List<Text> = ["Blur", "Your turn", "The class", "The catch"]

fn sizes(tab: BrowserTab, state: Str) -> Text { tab.texts(css(".sizes button{state}")).join(" ") }

test "each chapter after Reveal offers the ten sizes, and starts at 3" {
  tab = open_tab("/")
  press_all(tab, ["Pet", chapters_with_sizes[each(0..4)]])
  expect sizes(tab, ":enabled") == "2 3 4 5 6 7 8 10 15 20" and chosen_size(tab) == "3"
  expect not tab.is_visible(css(".sizes small"))
}

test "a size that's larger than the crowd can't be pressed, and the page says why" {
  (people, disabled) = each((12, "15 20"), (14, "15 20"), (15, "20"), (19, "20"))
  tab = open_tab("/?lesson=1-{people}-3-age")
  for chapter in chapters_with_sizes {
    tab.click(chapter)
    expect sizes(tab, ":disabled") == disabled
    expect tab.texts(css(".sizes small"))
      == ["A crowd of {people} is too small for huddles of {disabled.replace(" ", " or ")}."]
  }
}

test "a size that equals the crowd ends in one huddle" {
  size = each(15, 20)
  tab = open_tab("/?lesson=1-{size}-3-pet-age")
  press_all(tab, ["Blur", "At least {size}", "Skip to the end"])
  expect headline(tab) == "Everyone has company, {size} or more to a huddle"
  expect count_huddles(tab) == 1 and meter(tab) == "100.0%"
}

test "shrinking the crowd below the size lowers the size, and says so" {
  (people, lowered) = each((19, 15), (15, 15), (14, 10), (12, 10))
  tab = open_tab("/?lesson=1-48-20-age")
  tab.type("People in the crowd", "20")
  wait(200ms)
  expect tab.address() == "/?lesson=1-20-20-age" and not tab.screen().contains("too small")

  tab.type("People in the crowd", "{people}")
  wait(200ms)
  expect tab.address() == "/?lesson=1-{people}-{lowered}-age"
  expect tab.count(css(".figure")) == people
  expect tab.is_visible(
    "A crowd of {people} is too small for huddles of 20, so the size is now {lowered}."
  )

  tab.type("People in the crowd", "48")
  tab.click("Blur")
  expect chosen_size(tab) == "{lowered}" and sizes(tab, ":disabled") == ""
}

test "when the size is lowered twice at once, only the later notice shows, until a size is chosen" {
  tab = open_tab("/?lesson=1-48-20-age")
  tab.type("People in the crowd", "19")
  tab.type("People in the crowd", "13")
  expect notices(tab) == ["A crowd of 13 is too small for huddles of 15, so the size is now 10."]
  expect tab.texts(css(".toast button")) == ["×"]
  press_all(tab, ["Blur", "At least 2"])
  expect notices(tab) == []
}

// These are the crowds at which the sizes that fit change.
type SmallCrowd = Int where it is 14 | 15 | 19 | 20
type Step = resize(SmallCrowd) | choose_largest | choose_smallest | pause
type Steps = List<Step> where it.size <= 5

test "whatever is done to the crowd and the size, a notice gives only the size that's chosen" (
  steps: Steps,
) {
  set_time_limit(120s)
  tab = open_tab("/?lesson=1-20-20-age")
  var people = 20, size = 20
  for step in [Step.resize(19)] + steps {
    match step {
      :resize(count) => {
        people = count
        tab.type("People in the crowd", "{people}")
        if size > people {
          size = people / 5 * 5
          expect notices(tab).size == 1
        }
      }
      :choose_largest | :choose_smallest => {
        size = if step == :choose_largest { people / 5 * 5 } else { 2 }
        press_all(tab, ["Blur", "At least {size}", "Reveal"])
      }
      :pause => wait(3s)
    }

    shown = notices(tab)
    expect shown.size <= 1 and shown.all(notice => notice.ends_with("the size is now {size}."))
  }

  wait(6s)
  expect notices(tab) == []
}

test "all ten sizes show at once and can be pressed, and nothing scrolls sideways" {
  set_time_limit(120s)
  (width, height) = each((320, 568), (360, 640), (1024, 768))
  tab = open_tab("/?lesson=1-96-20-neighborhood-pet-hobby-age")
  tab.set_reduced_motion(true)
  tab.resize(width, height)
  for chapter in chapters_with_sizes {
    tab.click(chapter)
    boxes = tab.bounding_boxes(css(".sizes button"))
    expect boxes.size == 10
    for box in boxes {
      expect 0.0 <= box.x and box.x + box.width <= F64(width)
      expect 0.0 <= box.y and box.y + box.height <= F64(height)
      expect box.width >= 24.0 and box.height >= 24.0
    }

    expect not tab.overflows_horizontally(css("html, .panel, .sizes, .sizes *"))
  }

  for goal in offered_goals {
    tab.click("At least {goal}")
    expect chosen_size(tab) == "{goal}"
  }
}
