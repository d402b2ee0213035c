import test_tabs { open_tab, wait }
import ./examples { banded_answer }
import ./reading { class_rows, count_huddles, headline, notices, press_all }

with test_tabs

const damaged = "That lesson's link is damaged, so this is the usual crowd. Ask for it again."

test "a lesson's link opens its puzzle with a sentence's marks after it" {
  ending =
    each("pet-age.", "pet-age)", "pet-age),", "pet-age.Thanks", "pet-age%", "pet-age…", "age-pet")
  tab = open_tab("/?lesson=1-48-15-{ending}")
  wait(200ms)
  expect tab.is_checked("Pet") and tab.is_checked("Age") and notices(tab) == []
  expect headline(tab) == "34 of 48 are alone" and count_huddles(tab) == 41
  expect tab.address() == "/?lesson=1-48-15-pet-age"
}

test "a mark may come straight after the size" {
  tab = open_tab("/?lesson=1-48-15.")
  wait(200ms)
  expect tab.address() == "/?lesson=1-48-15" and notices(tab) == []
}

test "a damaged lesson's link opens the usual crowd, and says so once" {
  tab = open_tab(
    "/?lesson={each("1-48-15-pet-ag", "1-48-15-pet-", "1-12-15-age", "1-48-9-age", "")}"
  )
  expect headline(tab) == "48 people, one cozy crowd" and notices(tab) == [damaged]
  expect tab.address() == "/?lesson=1-48-3"
  tab.reload()
  expect headline(tab) == "48 people, one cozy crowd" and notices(tab) == []
}

test "the bare address and a good link give no notice" {
  expect notices(open_tab(each("/", "/?lesson=1-48-15-pet"))) == []
}

test "an address with both kinds of link speaks of the usual crowd only if it opens that" {
  handed = banded_answer("Ada", [45]).code()
  tab = open_tab("/?lesson=1-48-9&handin={handed}")
  expect notices(tab) == [] and class_rows(tab) == ["1 Ada 45.5%"]

  tab.visit("/?lesson=1-48-9&handin={handed[..20]}")
  expect notices(tab)
    == ["That answer's link is damaged, so nothing was added. Ask for it again.", damaged]
}

test "a good answer's link decides the puzzle, and a damaged one leaves that to the lesson's" {
  both = "/?lesson=1-48-15-pet&handin=1-12-3-age.000000000000cccccccccccccccrrrrrwwwwwwww.416461.8d689a56"
  tab = open_tab(both)
  expect tab.attribute("The class", "aria-selected") == "true" and notices(tab) == []
  expect class_rows(tab) == ["1 Ada 18.2%"] and tab.address() == "/?lesson=1-12-3-age"

  tab.visit(both[..both.size - 1])
  expect tab.attribute("Reveal", "aria-selected") == "true"
  expect headline(tab) == "Nobody is alone yet" and tab.address() == "/?lesson=1-48-15-pet"
  expect notices(tab) == ["That answer's link is damaged, so nothing was added. Ask for it again."]
}

test "a lesson's numbers may begin with zeros, which the address then drops" {
  tab = open_tab("/?lesson=01-048-03-age-pet")
  wait(200ms)
  expect headline(tab) == "34 of 48 are alone" and notices(tab) == []
  expect tab.address() == "/?lesson=1-48-3-pet-age"
}

test "each button that copies a link says what it's for" {
  tab = open_tab("/?lesson=1-12-3-age")
  tab.click("Copy a link for the class")
  expect notices(tab) == ["Link copied. It opens this crowd, with these facts switched on."]
  expect (tab.copied() else "").ends_with("?lesson=1-12-3-age")

  tab.reload()
  press_all(tab, ["Your turn", "Hand in"])
  tab.type("Your name", "Ada")
  tab.click("Copy the link")
  expect notices(tab) == ["Link copied. Send it to your teacher."]
}
