import test_tabs { BrowserTab, css, open_tab, wait }
import ./crowd { AgeValue, CategoryValue, CrowdNumber }
import ./examples { facts_except }
import ./facts { Fact }
import ./model { Marks, Model }
import ./planner
import ./puzzle { Puzzle }
import ./reading {
  address_in, class_rows, count_huddles, drawn_sizes, hand_in, headline, huddle_labels, meter,
  press_all, scoreboard,
}
import ./setup { OfferedGoal }

with test_tabs

type Step =
  | combine(Fact, CategoryValue, CategoryValue)
  | take_out(Fact, CategoryValue)
  | press_age(AgeValue)
  | widen
  | copy_the_page
  | undo
  | choose(OfferedGoal)
  | switch(Fact)
  | reload

type Steps = List<Step> where it.size <= 12

// The page and the model take each step together.
data Lesson {
  tab: BrowserTab,
  model: Model,
  undone_to: List<Marks> = [],
  bests: Map<(Int, List<Fact>), F64> = Map(),
}

fn few_people(number: Int, goal: Int) -> Int { max(12, goal) + number % 12 }

fn start(number: Int, size: Int, goal: Int, visible: List<Fact>) -> Lesson {
  facts = visible.map(fact => "-{fact.name}").join("")
  tab = open_tab("/?lesson={number}-{size}-{goal}{facts}")
  Lesson {
    tab,
    model: Model { people: crowd.invent(number, size), visible, goal, marks: Marks.exact() },
  }
}

// A step that the page doesn't offer just now does nothing.
fn Lesson.take_step(edit self, step: Step) {
  earlier = copy @model.marks
  shows = copy @model.visible
  match step {
    :combine(fact, a, b)
        if fact != :age and shows.has(fact) and not earlier.are_same(fact, a, b) => {
      press_all(@tab, [fact.value_name(a), fact.value_name(b)])
      @model.marks.combine(fact, a, b)
    }
    :take_out(fact, value)
        if fact != :age and shows.has(fact) and earlier.count_same(fact, value) > 1 => {
      @tab.click("Take {fact.value_name(value)} out")
      @model.marks.split_off(fact, value)
    }
    :press_age(age) if shows.has(:age) and age > 0 => if earlier.are_same(:age, age - 1, age) {
      @tab.click("Start a band at {20 + age}")
      @model.marks.split_off(:age, age)
    } else {
      @tab.click("Join {20 + age} to the band before")
      @model.marks.combine(:age, age - 1, age)
    }
    :widen if shows.has(:age) and earlier.count_same(:age, 0) < 40 => {
      @tab.click("Widen all bands")
      @model.marks.widen()
    }
    :copy_the_page
        if not shows.is_empty() and not @tab.is_disabled("Start from the page's blur") => {
      @tab.click("Start from the page's blur")
      @model.marks = @pages_marks()
    }
    :undo if not shows.is_empty() => {
      @model.marks = @undone_to.pop() else return
      @tab.click("Undo")
      return
    }
    :choose(goal) if not shows.is_empty() => {
      expect @tab.is_disabled("At least {goal}") == (goal > @model.people.size)
      if goal > @model.people.size { return }
      @tab.click("At least {goal}")
      @model.goal = goal
    }
    :switch(fact) => {
      press_all(@tab, ["Reveal", fact.title, "Your turn"])
      @model.visible = Fact.all.filter(other => shows.has(other) != (other == fact))
    }
    // Only the steps that Undo could take back are forgotten.
    :reload => {
      wait(200ms)  // The address follows the setup this far behind.
      @tab.reload()
      @tab.click("Your turn")
      @undone_to.clear()
    }
    else => return
  }

  if not Fact.all.all(fact => earlier.agrees_on(fact, @model.marks)) { @undone_to.push(earlier) }
}

// The model has no planner, so it's told where the page's plan ends.
fn Lesson.pages_marks(self) -> Marks {
  puzzle = Puzzle { people: @model.people, visible: @model.visible, goal: @model.goal }
  pages_blur = planner.plan(puzzle).pages_blur()
  Marks { by_fact: Fact.all.map(fact => pages_blur.grouping(fact).leaders) }
}

fn Lesson.compare_floor(self) {
  sizes = @model.people.map(person => @model.company(person))
  var rugs = 0
  for size in Set.of(sizes) {
    members = @model.people.filter(person => sizes[person.id] == size)
    mood = if size >= @model.goal { "content" } else if size > 1 { "uneasy" } else { "hiding" }
    faces = members.map(person => ".figure[data-tip={person.name}] .is-{mood}")
    expect @tab.count(css(faces.join(", "))) == members.size

    label = if size == 1 { "*=', alone'" } else { "^='{size} people'" }
    expect @tab.count(css(".huddle.is-{mood}[aria-label{label}]")) * size == members.size
    rugs += members.size / size
  }

  expect count_huddles(@tab) == rugs
}

// One tile stands for the rest, since they're all counted in the same way.
fn Lesson.compare_cat_tile(self) {
  owners = @model.people.filter(person => person.pet == 1)
  short = owners.count(person => @model.company(person) < @model.goal)
  warning = if short == 0 { "" } else { ", {short} short of company" }
  expect @tab.attribute("Cat", "data-tip") == owners.size.with_noun("person", "people") + warning
}

fn Lesson.compare(edit self) {
  @compare_floor()
  if @model.visible.has(:pet) { @compare_cat_tile() }

  lost = @model.percent_lost()
  expect meter(@tab) == "{lost.to_fixed(1)}%"
  expect @tab.attribute(css("[role=meter]"), "aria-valuenow")?.to_float() == lost

  short = @model.count_short()
  expect @tab.is_visible(css(".verdict.is-success")) == (short == 0)
  if short == 0 {
    expect headline(@tab) == "Everyone has company, {@model.goal} or more to a huddle"
    expect @tab.has_text(css(".verdict"), "It doesn't guarantee anonymity.")
  } else {
    expect headline(@tab).starts_with("{short} of {@model.people.size} still need")
  }

  if not @model.visible.is_empty() { @compare_scoreboard() }
}

fn Lesson.compare_scoreboard(edit self) {
  pages = Model { ..@model, marks: @pages_marks() }
  is_pages_own = @model.visible.all(fact => @model.marks.agrees_on(fact, pages.marks))
  asked = (@model.goal, @model.visible)
  if @model.count_short() == 0 and not is_pages_own {
    lost = @model.percent_lost()
    @bests[asked] = min(lost, @bests.get(asked) else lost)
  }

  if is_pages_own {
    expect @tab.is_visible("Restore my best") == @bests.has(asked)
  }

  standing = scoreboard(@tab)
  to_beat = pages.percent_lost()
  if to_beat == 0.0 {
    expect standing == "No blurring is needed. Try larger huddles."
  } else if is_pages_own {
    expect standing == "That's the page's own blur, at {to_beat.to_fixed(1)}% lost."
  } else if @bests.get(asked) is some(best) {
    expect standing.starts_with("Your best")
      and standing.cut('%').0.ends_with(" {best.to_fixed(1)}")
  } else {
    expect standing.starts_with("The page lost {to_beat.to_fixed(1)}%")
  }
}

fn Lesson.play(edit self, steps: [Step]) {
  @tab.click("Your turn")
  @compare()
  for step in steps {
    @take_step(step)
    @compare()
  }
}

test "a student's turn agrees with the plain model" (
  number: CrowdNumber,
  goal: OfferedGoal,
  hidden: [Bool; 4],
  steps: Steps,
) {
  set_time_limit(120s)
  var both = start(number, few_people(number, goal), goal, facts_except(hidden))
  both.play(steps)
}

fn scene_of(tab: BrowserTab) -> List<Text> {
  huddle_labels(tab) + tab.texts(css(".verdict, .meter, .fact-card h3"))
}

test "a teacher sees what the student saw, with a place just if the plain model gives one" (
  number: CrowdNumber,
  goal: OfferedGoal,
  hidden: [Bool; 4],
  steps: Steps,
) {
  set_time_limit(120s)
  var both = start(number, few_people(number, goal), goal, facts_except(hidden))
  both.tab.click("Your turn")
  for step in steps { both.take_step(step) }
  if both.model.visible.is_empty() { both.take_step(:switch(:age)) }

  teacher = open_tab(address_in(hand_in(both.tab, "Ada")), browser: "teacher")
  expect scene_of(teacher) == scene_of(both.tab)

  pages = both.pages_marks()
  is_pages_own = both.model.visible.all(fact => both.model.marks.agrees_on(fact, pages))
  [row] = class_rows(teacher) else panic("there should be one row")
  expect row.starts_with("1 Ada") == (both.model.count_short() == 0 and not is_pages_own)
  expect row.ends_with(" {both.model.percent_lost().to_fixed(1)}%")
}

test "the largest crowd agrees with the plain model, through every kind of step" {
  set_time_limit(120s)
  var both = start(9999, 96, 8, Fact.all.list())
  both.play([
    :widen, :switch(:hobby), :switch(:neighborhood), :widen, :widen, :combine(:pet, 5, 4),
    :combine(:pet, 2, 3), :combine(:pet, 3, 5), :take_out(:pet, 2), :choose(2), :press_age(39),
    :undo, :press_age(20), :reload, :choose(8), :copy_the_page, :choose(20), :copy_the_page,
  ])
}

test "the page's own blur succeeds at its last step alone, and that's what the catch shows" (
  number: CrowdNumber,
  goal: OfferedGoal,
  hidden: [Bool; 3],
) {
  set_time_limit(120s)

  // With their ages showing, so few people always need some blurring.
  visible = facts_except(hidden + [false])
  tab = start(number, few_people(number, goal), goal, visible).tab
  tab.click("Blur")
  loop {
    is_met = drawn_sizes(tab).all(size => size >= goal)
    expect tab.is_visible(css(".verdict.is-success")) == is_met
    expect tab.is_disabled("Step forward") == is_met
    if is_met { break }
    tab.click("Step forward")
  }

  finished = huddle_labels(tab)
  press_all(tab, ["Step back", "The catch"])
  expect huddle_labels(tab) == finished
}
