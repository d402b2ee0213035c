import test_tabs { BrowserTab, css, open_tab, role, wait }
import ./crowd { CrowdNumber }
import ./detail
import ./planner
import ./puzzle { Puzzle }
import ./reading {
  count_hiding, count_huddles, drawn_sizes, drawn_with, headline, huddle_labels, meter, open_twelve,
  press_all,
}
import ./setup { OfferedGoal }

with test_tabs

// With 5 cats, 3 dogs, 3 fish and a rabbit, 50 pairs differ. Dogs with the rabbit hides 3 of them.
test "the page blurs until everyone has company, and says what that doesn't mean" {
  tab = open_twelve(["Pet"])
  tab.click("Next: blur the facts")
  expect headline(tab) == "1 of 12 still needs more company" and meter(tab) == "0.0%"

  tab.click("Blur the facts")
  expect headline(tab) == "Everyone has company, 3 or more to a huddle"
  expect tab.has_text(css(".verdict"), "It doesn't guarantee anonymity.")
  expect huddle_labels(tab) == ["5 people: Cat", "4 people: Dog or Rabbit", "3 people: Fish"]
  expect tab.texts(css(".narration"))
    == ["Step 1 of 1. The two rarest groups of pets are combined into “Dog or Rabbit”."]
  expect tab.texts(css(".legend li"))[..2] == ["🐶🐰 Dog or Rabbit", "🐱 Cat"]
  expect meter(tab) == "6.0%" and count_hiding(tab) == 0
  expect (tab.attribute(css(".scarf"), "style") else "").contains("6%")
  expect tab.is_visible("Watch again")
}

// Fish join the dogs and the rabbit, which hides 12 more pairs.
test "a larger size costs more, and small huddles are uneasy but don't hide" {
  tab = open_twelve(["Pet"])
  tab.click("Blur")
  tab.click("Skip to the end")
  tab.click("At least 4")
  expect meter(tab) == "30.0%" and count_huddles(tab) == 2

  tab.click("Step back")
  expect headline(tab) == "3 of 12 still need more company"
  expect drawn_with(tab, ".is-uneasy") == "Yara Camila Lars" and count_hiding(tab) == 0
  tab.click("Step back")
  expect tab.is_visible("1 is alone, and 6 are in huddles of fewer than 4.")
  expect tab.is_disabled("Step back")
}

test "success is declared just when no small huddle is drawn, all through a playback" {
  tab = open_twelve(["Neighborhood", "Pet", "Hobby", "Age"])
  tab.click("Blur")
  always(
    () => tab.is_visible(css(".verdict.is-success"))
      == (tab.count(css(".huddle.is-content")) == count_huddles(tab)),
    () => {
      tab.click("Blur the facts")
      wait(30s)
    },
  )
  expect tab.is_visible(css(".verdict.is-success"))

  tab.click("Watch again")
  expect meter(tab) == "0.0%" and tab.is_visible("Pause")
}

test "pausing, stepping or leaving the chapter stops the playback" {
  tab = open_twelve(["Pet", "Hobby", "Age"])
  tab.click("Blur")
  tab.click("Blur the facts")
  tab.click(each("Pause", "Step forward", "Reveal"))
  tab.click("Blur")
  stopped_at = meter(tab)
  wait(10s)
  expect meter(tab) == stopped_at and tab.is_visible("Blur the facts")
}

test "the playback starts afresh after the facts have changed" {
  tab = open_twelve(["Pet"])
  press_all(tab, ["Blur", "Skip to the end", "Reveal", "Age", "Blur"])
  expect meter(tab) == "0.0%" and count_hiding(tab) == 12
}

test "the page says so when there's nothing to blur" {
  tab = open_tab("/")
  tab.click("Blur")
  tab.click("Switch on all four")
  expect count_hiding(tab) == 48

  press_all(tab, ["Reveal", "Pet", "Hobby", "Age", "Blur"])
  expect tab.has_text(role(:tabpanel), "large enough already")
    and not tab.is_visible("Blur the facts")
}

test "the narration gives the width of the age bands" {
  tab = open_twelve(["Age"])
  tab.click("Blur")
  for step, years in [5, 10, 20] {
    tab.click("Step forward")
    expect tab.texts(css(".narration"))
      == ["Step {step + 1} of 3. Age bands widen to {years} years."]
  }
}

// This crowd has 16 dogs and 15 cats, and its 8 fish, 4 rabbits, 3 parrots and 2 turtles are one
// group by the last step.
test "the narration doesn't call the two commonest pets the rarest" {
  tab = open_tab("/?lesson=1-48-3-neighborhood-pet-hobby-age")
  press_all(tab, ["Blur", "Skip to the end"])
  expect tab.texts(css(".narration"))
    == ["Step 16 of 16. The two rarest groups of pets are combined into “Dog or Cat”."]
}

test "a larger size doesn't win back detail that a smaller one lost" {
  tab = open_tab("/?lesson=14-48-6-neighborhood-pet")
  press_all(tab, ["Blur", "Skip to the end"])
  earlier = (meter(tab), huddle_labels(tab))
  tab.click("At least 7")
  expect (meter(tab), huddle_labels(tab)) == earlier
}

// Gives a text such as "Step 2 of 5.", or none before the first step.
fn place(tab: BrowserTab) -> Text? { tab.texts(css(".narration strong")).first()?.trim() }

test "the end of the plan moves on with the size, until the huddles are large enough already" {
  tab = open_tab("/?lesson=14-48-2-neighborhood-pet")
  press_all(tab, ["Blur", "Skip to the end"])
  expect place(tab) == "Step 5 of 5." and count_huddles(tab) == 10 and meter(tab) == "11.6%"
  for goal in 3..=8 {
    tab.click("At least {goal}")
    expect place(tab) == "Step 8 of 8." and count_huddles(tab) == 4 and meter(tab) == "39.7%"
    expect headline(tab) == "Everyone has company, {goal} or more to a huddle"
  }
}

test "partway through the plan, a larger size changes only the judgment" {
  tab = open_tab("/?lesson=14-48-3-neighborhood-pet")
  tab.click("Blur")
  for _ in 0..5 { tab.click("Step forward") }
  expect count_huddles(tab) == 10 and meter(tab) == "11.6%"
  expect headline(tab) == "4 of 48 still need more company"

  earlier = huddle_labels(tab)
  tab.click("At least 7")
  expect place(tab) == "Step 5 of 8." and huddle_labels(tab) == earlier and meter(tab) == "11.6%"
  expect headline(tab) == "37 of 48 still need more company"
}

test "someone who came to the end by choosing a smaller size stays at the end" {
  tab = open_tab("/?lesson=14-48-3-neighborhood-pet")
  press_all(tab, ["Blur", "Skip to the end", "Step back", "At least 2"])
  expect place(tab) == "Step 5 of 5."
  tab.click("At least 3")
  expect place(tab) == "Step 8 of 8."
}

type Press = forward | back | skip | choose(OfferedGoal)
type Presses = List<Press> where it.size <= 12

test "the step and its blur follow any presses of the player and the sizes" (
  number: CrowdNumber,
  is_larger: Bool,
  presses: Presses,
) {
  set_time_limit(120s)
  (size, largest) = if is_larger { (40, 20) } else { (12, 10) }
  var puzzle = Puzzle { people: crowd.invent(number, size), visible: [:pet, :age], goal: largest }
  tab = open_tab("/?lesson={number}-{size}-{largest}-pet-age")
  press_all(tab, ["Blur", "Skip to the end", "Step back"])

  // Every size shows some step of the largest size's plan.
  blurs = planner.plan(puzzle).blurs
  var last = blurs.size - 1, step = last - 1
  for press in presses {
    match press {
      :forward if step < last => {
        tab.click("Step forward")
        step += 1
      }
      :back if step > 0 => {
        tab.click("Step back")
        step -= 1
      }
      :skip if step < last => {
        tab.click("Skip to the end")
        step = last
      }
      :choose(goal) if goal <= largest => {
        tab.click("At least {goal}")
        was_at_end = step == last
        puzzle = Puzzle { ..puzzle, goal }
        last =
          blurs.find_where(blurred => puzzle.outcome(blurred).is_success()) else panic("no end")
        step = if was_at_end { last } else { min(step, last) }
      }
      else => continue
    }

    expected = puzzle.outcome(blurs[step])
    expect place(tab) == if step == 0 { none } else { "Step {step} of {last}." }
    expect meter(tab) == detail.percent(expected.lost)
    expect count_huddles(tab) == expected.huddles.size
    expect tab.is_visible(css(".verdict.is-success")) == (step == last)
  }
}

test "someone who's told to ask for larger huddles sees their plan from the start" {
  tab = open_tab("/?lesson=1-48-3-neighborhood")
  tab.click("Blur")
  expect tab.has_text(role(:tabpanel), "large enough already")
  tab.click("At least 8")
  expect meter(tab) == "0.0%" and tab.is_visible("Blur the facts")
}

test "the plan carries on from 8 to 10, 15 and 20, and the address follows" {
  tab = open_tab("/?lesson=1-96-8-pet")
  press_all(tab, ["Blur", "Skip to the end"])
  expect place(tab) == "Step 1 of 1." and count_huddles(tab) == 5 and meter(tab) == "0.6%"

  tab.click("At least 10")
  expect place(tab) == "Step 2 of 2." and count_huddles(tab) == 4 and meter(tab) == "2.7%"
  expect headline(tab) == "Everyone has company, 10 or more to a huddle"
  expect tab.has_text(css(".verdict"), "It doesn't guarantee anonymity.")

  earlier = huddle_labels(tab)
  tab.click("At least 15")
  expect place(tab) == "Step 2 of 2." and huddle_labels(tab) == earlier and meter(tab) == "2.7%"
  expect headline(tab) == "Everyone has company, 15 or more to a huddle"

  tab.click("At least 20")
  expect place(tab) == "Step 3 of 3." and meter(tab) == "11.6%"
  expect drawn_sizes(tab).sorted() == [27, 34, 35]
  wait(200ms)
  expect tab.address() == "/?lesson=1-96-20-pet"

  other = open_tab(tab.address())
  other.click("Blur")
  expect other.attribute("At least 20", "aria-pressed") == "true"
}

test "huddles of 11 to 14 are a success at 10, and not at 15" {
  tab = open_tab("/?lesson=1-48-15-age")
  press_all(tab, ["Blur", "Step forward"])
  expect place(tab) == "Step 1 of 3." and meter(tab) == "9.2%"

  tab.click("Step forward")
  expect meter(tab) == "21.9%" and drawn_sizes(tab).sorted() == [11, 11, 12, 14]
  expect headline(tab) == "48 of 48 still need more company"

  tab.click("Step forward")
  expect meter(tab) == "48.1%" and drawn_sizes(tab).sorted() == [22, 26]
  expect headline(tab) == "Everyone has company, 15 or more to a huddle"

  tab.click("At least 10")
  expect place(tab) == "Step 2 of 2." and meter(tab) == "21.9%"
  expect headline(tab) == "Everyone has company, 10 or more to a huddle"
}

test "the largest crowd, with every fact, reaches the largest size" {
  set_time_limit(120s)
  tab = open_tab("/?lesson=1-96-20-neighborhood-pet-hobby-age")
  press_all(tab, ["Blur", "Skip to the end"])
  expect place(tab) == "Step 17 of 17." and meter(tab) == "70.7%"
  expect drawn_sizes(tab).sorted() == [20, 21, 25, 30]
}
