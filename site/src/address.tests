import test_tabs { css, open_tab, wait }
import ./examples { banded_answer, banded_link }
import ./reading {
  address_in, band_the_twelve, chosen_size, class_rows, count_huddles, hand_in, headline,
  huddle_labels, meter, notices, open_twelve, press_all, scoreboard, whose,
}

with test_tabs

const damaged_lesson =
  "That lesson's link is damaged, so this is the usual crowd. Ask for it again."

const damaged_answer = "That answer's link is damaged, so nothing was added. Ask for it again."

test "a lesson's link opens its puzzle with a sentence's marks after it" {
  ending =
    each("pet-age.", "pet-age)", "pet-age),", "pet-age.Thanks", "pet-age%", "pet-age…", "age-pet")
  tab = open_tab("/?lesson=1-48-15-{ending}")
  wait(200ms)
  expect tab.is_checked("Pet") and tab.is_checked("Age") and notices(tab) == []
  expect headline(tab) == "34 of 48 are alone" and count_huddles(tab) == 41
  expect tab.address() == "/?lesson=1-48-15-pet-age"
}

test "a mark may come straight after the size" {
  tab = open_tab("/?lesson=1-48-15.")
  wait(200ms)
  expect tab.address() == "/?lesson=1-48-15" and notices(tab) == []
}

test "a lesson's numbers may begin with zeros, which the address then drops" {
  tab = open_tab("/?lesson=01-048-03-age-pet")
  wait(200ms)
  expect headline(tab) == "34 of 48 are alone" and notices(tab) == []
  expect tab.address() == "/?lesson=1-48-3-pet-age"
}

test "a damaged lesson's link opens the usual crowd, and says so once" {
  code = each(
    "",
    "1-48-15-pet-ag",
    "1-48-15-pet-",
    "1-5000-3-pet",
    "1-48-9-age",
    "1-48-11-age",
    "1-48-21-age",
    "1-12-15-age",
    "1-19-20-age",
  )
  tab = open_tab("/?lesson={code}")
  expect headline(tab) == "48 people, one cozy crowd" and notices(tab) == [damaged_lesson]
  expect tab.address() == "/?lesson=1-48-3"
  tab.reload()
  expect headline(tab) == "48 people, one cozy crowd" and notices(tab) == []

  tab.visit("/?lesson={code}")
  press_all(tab, ["Age", "Blur"])
  expect chosen_size(tab) == "3"
}

test "the bare address and a good link give no notice" {
  expect notices(open_tab(each("/", "/?lesson=1-48-15-pet"))) == []
}

test "an answer's link opens its puzzle at The class, and leaves Your turn untouched" {
  link = hand_in(band_the_twelve([32, 47, 52]), "Ada")
  tab = open_tab(address_in(link) + each("", ".", ")"))
  expect tab.attribute("The class", "aria-selected") == "true"
    and not tab.is_visible(damaged_answer)
  expect class_rows(tab) == ["1 Ada 18.2%"] and whose(tab) == "This is Ada's answer."
  expect count_huddles(tab) == 4 and headline(tab) == "Everyone has company, 3 or more to a huddle"
  expect tab.has_text(css(".verdict"), "It doesn't guarantee anonymity.")

  tab.click("Your turn")
  expect count_huddles(tab) == 12 and meter(tab) == "0.0%" and tab.is_disabled("Undo")
  expect scoreboard(tab).contains("Can you lose less?")
}

test "a damaged answer's link says so, and adds nothing" {
  link = banded_link("Ada", [32, 47, 52])
  tab = open_tab(link[..each("/?handin".size, "/?handin=1-12-3-age".size, link.size - 1)])
  expect tab.is_visible(damaged_answer) and headline(tab) == "48 people, one cozy crowd"
  tab.visit("/?lesson=1-12-3-age")
  tab.click("The class")
  expect class_rows(tab).is_empty() and not tab.is_visible(damaged_answer)
}

test "an address with both kinds of link speaks of the usual crowd only if it opens that" {
  handed = banded_answer("Ada", [45]).code()
  tab = open_tab("/?lesson=1-48-9&handin={handed}")
  expect notices(tab) == [] and class_rows(tab) == ["1 Ada 45.5%"]

  tab.visit("/?lesson=1-48-9&handin={handed[..20]}")
  expect notices(tab) == [damaged_answer, damaged_lesson]
}

test "a good answer's link decides the puzzle, and a damaged one leaves that to the lesson's" {
  both = "/?lesson=1-48-15-pet&handin=1-12-3-age.000000000000cccccccccccccccrrrrrwwwwwwww.416461.8d689a56"
  tab = open_tab(both)
  expect tab.attribute("The class", "aria-selected") == "true" and notices(tab) == []
  expect class_rows(tab) == ["1 Ada 18.2%"] and tab.address() == "/?lesson=1-12-3-age"

  tab.visit(both[..both.size - 1])
  expect tab.attribute("Reveal", "aria-selected") == "true"
  expect headline(tab) == "Nobody is alone yet" and tab.address() == "/?lesson=1-48-15-pet"
  expect notices(tab) == [damaged_answer]
}

test "each button that copies a link says what it's for" {
  tab = open_tab("/?lesson=1-12-3-age")
  tab.click("Copy a link for the class")
  expect notices(tab) == ["Link copied. It opens this crowd, with these facts switched on."]
  expect (tab.copied() else "").ends_with("?lesson=1-12-3-age")

  tab.reload()
  press_all(tab, ["Your turn", "Hand in"])
  tab.type("Your name", "Ada")
  tab.click("Copy the link")
  expect notices(tab) == ["Link copied. Send it to your teacher."]
}

test "a reload, or the copied link, gives the same puzzle" {
  tab = open_twelve(["Pet", "Age"])
  press_all(tab, ["New crowd", "Blur", "At least 5", "Reveal", "Copy a link for the class"])

  shown = huddle_labels(tab)
  link = tab.copied() else ""
  expect link.starts_with("http")

  student = open_tab(address_in(link), browser: "student")
  expect huddle_labels(student) == shown
  student.click("Your turn")
  expect student.attribute("At least 5", "aria-pressed") == "true"

  wait(1s)
  expect tab.is_focused("Copy a link for the class")
  tab.reload()
  expect huddle_labels(tab) == shown
}
