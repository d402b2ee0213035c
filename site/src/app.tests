import test_tabs { css, open_tab, role, wait }
import ./chapters { Chapter }
import ./reading {
  add_answers, band_the_twelve, class_rows, count_hiding, count_huddles, drawn_with, hand_in,
  headline, huddle_labels, meter, move_mouse, open_twelve, press_all, scoreboard, the_catch,
}

with test_tabs

test "the lesson in README.md runs as it's written" {
  set_time_limit(120s)
  teacher = open_twelve(["Age"])
  expect headline(teacher) == "12 of 12 are alone"
  teacher.click("Copy a link for the class")
  expect (teacher.copied() else "").ends_with("?lesson=1-12-3-age")

  press_all(teacher, ["Blur", "Blur the facts"])
  wait(10s)
  expect teacher.has_text(css(".narration"), "Step 3 of 3.") and meter(teacher) == "47.0%"
  expect teacher.texts(css(".legend li")) == ["20–39", "40–59"]

  ada = band_the_twelve([32, 47, 52])
  expect scoreboard(ada) == "Your best beats the page, 18.2% to 47.0%!"
  handed = "{hand_in(ada, "Ada")}\n{hand_in(band_the_twelve([45]), "Cy")}"

  teacher.click("The class")
  _ = add_answers(teacher, handed)
  expect class_rows(teacher) == ["1 Ada 18.2%", "2 Cy 45.5%"]
  teacher.click("Show Cy's answer")
  expect the_catch(teacher) == "This is Ada's blur, 18.2%, 8 of 12 can still be picked out"
}

test "the page opens on one crowd, with nobody hiding" {
  tab = open_tab("/")
  expect headline(tab) == "48 people, one cozy crowd"
  expect huddle_labels(tab) == ["48 people"]
  expect tab.count(css(".figure")) == 48 and count_hiding(tab) == 0
}

test "each fact splits the huddles, and just those who are left alone hide" {
  tab = open_twelve(["Pet"])
  expect huddle_labels(tab)
    == ["5 people: Cat", "3 people: Dog", "3 people: Fish", "Mateo, alone: Rabbit"]
  expect tab.texts(css(".tag")) == ["🐱 Cat", "🐶 Dog", "🐟 Fish", "🐰 Rabbit"]
  expect headline(tab) == "1 of 12 is alone" and drawn_with(tab, ".is-hiding") == "Mateo"

  tab.click("Neighborhood")
  expect headline(tab) == "5 of 12 are alone"
  expect tab.is_visible("Sorting by neighborhood and pet makes 8 huddles.")
  expect drawn_with(tab, ".is-hiding") == "Vera Mateo Omar Tariq Kofi"

  tab.click("Pet")
  expect count_huddles(tab) == 5 and drawn_with(tab, ".is-hiding") == "Omar Tariq Kofi"
}

test "a new crowd has other people, with the same size and switches" {
  tab = open_twelve(["Age"])
  earlier = huddle_labels(tab)
  tab.click("New crowd")
  expect huddle_labels(tab) != earlier
  expect tab.count(css(".figure")) == 12 and tab.is_checked("Age")
}

test "pressing things at random breaks nothing" {
  set_time_limit(120s)
  tab = open_tab("/?lesson=3-16-3-neighborhood-pet-hobby-age")
  tab.click(each("Reveal", "Blur", "Your turn", "The class"))
  tab.run_random_steps(40)
}

test "a reload from further down than Reveal reaches goes to its end, and then lets the page go" {
  set_time_limit(120s)
  tab = open_tab("/?lesson=3-16-3-neighborhood-pet-hobby-age")
  tab.resize(1280, 800)
  tab.click("Your turn")
  tab.scroll_by(css(".masthead"), 0.0, 400.0)
  wait(1s)
  tab.reload()
  whole = tab.bounding_box(css("html"))
  expect whole.y < 0.0 and (whole.y + whole.height - 800.0).abs() < 1.0
  tab.click("Blur")
  expect tab.attribute("Blur", "aria-selected") == "true"
}

test "a reload comes back to the reader's place in the records" {
  set_time_limit(120s)
  tab = open_tab("/?lesson=1-96-3-pet-age")
  tab.click("Show the records")
  tab.scroll_by(css(".notes"), 0.0, 400.0)
  wait(1s)
  place = tab.bounding_box(css("html")).y
  tab.reload()
  expect place < -400.0 and tab.bounding_box(css("html")).y == place
}

test "in a real browser, each rug has its own huddle standing on it" {
  set_time_limit(120s)
  tab = open_tab("/?lesson=1-12-3")
  tab.set_reduced_motion(true)
  tab.click("Pet")
  wait(2s)
  figures = tab.bounding_boxes(css(".figure"))
  ids = List.filled_by(figures.size, id => id)
  standing = tab.bounding_boxes(css(".rug")).map(rug => ids.filter(id => figures[id].overlaps(rug)))
  expected: List<List<Int>> = [[2, 3, 4, 9, 10], [1, 6, 11], [0, 7, 8], [5]]
  expect standing == expected
}

test "while the facts are revealed, any company will do, whatever size was chosen" {
  tab = open_tab("/?lesson=1-12-8-pet")
  expect drawn_with(tab, ".is-hiding") == "Mateo" and tab.count(css(".face.is-content")) == 11
}

test "the notes disclaim anonymity in every chapter" {
  tab = open_twelve(["Pet"])
  for chapter in Chapter.all {
    tab.click(chapter.title)
    expect tab.has_text(css(".notes"), "Despite the name, it doesn't guarantee anonymity.")
  }
}

test "in a real browser, only the one who's alone has their collar up" {
  set_time_limit(120s)
  tab = open_tab("/?lesson=1-12-3")
  tab.set_reduced_motion(true)
  tab.click("Pet")
  wait(2s)
  collars = tab.bounding_boxes(css(".figure .collar"))
  mouths = tab.bounding_boxes(css(".figure .mouth"))
  expect List.filled_by(12, id => id).filter(id => collars[id].y < mouths[id].y) == [5]
}

// The records say what the floor's tooltips do, and an icon's tooltip is only its name.
test "a keyboard can reach every tooltip that has something to tell" {
  tab = open_tab("/?lesson=1-12-3-neighborhood-pet-hobby-age")
  press_all(tab, ["Show the records", "Follow Vera", "Your turn", "Start from the page's blur"])
  telling = "[data-tip]:not(.floor *, button.icon)"
  expect tab.count(css(telling)) > 0
  for chapter in Chapter.all {
    tab.click(chapter.title)
    expect tab.texts(css("{telling}:not(button:enabled), {telling}[tabindex='-1']")) == []
  }
}

test "in a real browser, the mouse goes through every part of every kind of tooltip" {
  set_time_limit(120s)
  tab = open_tab("/?lesson=1-12-3-pet-age")
  tab.set_reduced_motion(true)
  press_all(tab, ["Your turn", "Dog", "Cat"])
  (chapter, owner) = each(
    ("Reveal", "Copy a link for the class"),
    ("Reveal", css(".figure[data-tip=Mateo]")),
    ("Blur", "Step forward"),
    ("Your turn", "Fish"),
    ("Your turn", "Take Cat out"),
    ("Your turn", "Join 34 to the band before"),
    ("Your turn", "Undo"),
  )
  tab.click(chapter)
  for (across, down) in [(0.5, 0.5), (0.1, 0.1), (0.9, 0.1), (0.1, 0.9), (0.9, 0.9)] {
    tab.hover(css("h1"))
    wait(1s)
    tab.hover(owner)
    wait(1s)
    tip = tab.bounding_box(role(:tooltip))
    move_mouse(tab, tip.x + across * tip.width, tip.y + down * tip.height)
    expect tab.count(css("main:hover")) == 1 and tab.count(css("[popover]:hover")) == 0
  }
}
