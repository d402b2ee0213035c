import test_tabs { css, open_tab }
import ./classroom { after_second_tries, chat, first_rows, first_tries, later_rows, open_class }
import ./reading {
  add_answers, address_in, band_ages, band_the_twelve, class_rows, hand_in, headline, meter,
  press_all, the_catch, whose,
}

with test_tabs

test "the links in a chat are ranked, and pasting it again changes nothing" {
  set_time_limit(120s)
  text = chat((name, ages) => hand_in(band_the_twelve(ages), name))
  tab = open_class()
  expect tab.texts(css(".to-beat")) == ["The figure to beat is the page's 47.0% lost."]
  for _ in 0..2 {
    expect add_answers(tab, text) == "Read 6 answers for this puzzle. No link was damaged."
    expect class_rows(tab) == first_rows and meter(tab) == "18.2%"
    expect tab.value("Links that were handed in") == ""
  }

  _ = add_answers(tab, hand_in(band_the_twelve([]), " ben "))
  expect class_rows(tab) == first_rows
}

test "a second try takes its name's row unless the first one did better" {
  expect class_rows(after_second_tries()) == later_rows
}

test "where no blurring is needed, the exact facts are the page's own blur" {
  student = open_tab("/?lesson=1-48-3-neighborhood")
  student.click("Your turn")
  handed = hand_in(student, "Ada")
  student.click("Next: compare the class's answers")
  _ = add_answers(student, handed)
  expect class_rows(student) == ["Ada The page's own blur 0.0%"]
  expect student.has_text(css(".to-beat"), "No blurring is needed")
}

test "a pressed row shows on the crowd, in the legend, in the records and on a card" {
  tab = open_class()
  expect whose(tab) == "This is the page's blur."
  expect tab.texts(css(".legend li")) == ["20–39", "40–59"]
  _ = add_answers(tab, first_tries())
  expect whose(tab) == "This is Ada's answer."

  press_all(tab, ["Show the records", "Follow Elif", "Show Eli's answer"])
  expect headline(tab) == "2 of 12 still need more company" and meter(tab) == "69.7%"
  expect whose(tab) == "This is Eli's answer." and tab.texts(css("[aria-current].name")) == ["Eli"]
  expect tab.texts(css(".legend li")) == ["20–27", "28–59"]
  expect tab.texts(css(".appendix tbody td"))[..3] == ["Yara", "28–59", "10"]
  expect tab.has_text(css(".followed"), "Elif is with 1 other")
  expect tab.has_text(css(".followed"), "27 → 20–27")
  expect (tab.attribute(css(".mark"), "style") else "").contains("47%")
}

test "removing a row moves the others up, for good" {
  tab = after_second_tries()
  press_all(tab, ["Remove Ada", "Remove Ben", "Remove Dee"])
  expect tab.count(css(".roster :focus")) == 1
  tab.reload()
  tab.click("The class")
  expect class_rows(tab) == ["1 Eli 27.3%", "2 Zoë & Al 45.5%", "3 Cy 47.0%"]
  press_all(tab, ["Remove Eli", "Remove Zoë & Al", "Remove Cy"])
  expect class_rows(tab).is_empty() and whose(tab) == "This is the page's blur."
}

test "answers at 15 come back with that size, and have a list of their own" {
  set_time_limit(120s)
  adas = hand_in(band_ages("1-48-15-age", [34, 45]), "Ada")
  expect adas.ends_with(
    "?handin=1-48-15-age.00000000000000eeeeeeeeeeeppppppppppppppp.416461.72de3244"
  )
  expect headline(open_tab(address_in(adas))) == "Everyone has company, 15 or more to a huddle"

  bens = hand_in(band_ages("1-48-15-age", [30, 40, 50]), "Ben")
  cys = hand_in(band_ages("1-48-15-age", [40]), "Cy")
  rows: List<Text> = [
    "1 Ada 30.6%",
    "Ben 48 still need more company 21.9%",
    "Cy The page's own blur 48.1%",
  ]
  tab = open_tab("/?lesson=1-48-15-age")
  tab.click("The class")
  _ = add_answers(tab, "{adas} {bens} {cys}")
  expect class_rows(tab) == rows
  expect the_catch(tab) == "This is Ada's blur, 30.6%, 5 of 48 can still be picked out"

  tab.click("At least 20")
  expect class_rows(tab).is_empty()
  expect whose(tab) == "This is the page's blur." and meter(tab) == "48.1%"
  expect add_answers(tab, adas)
    == "Read 0 answers for this puzzle. No link was damaged. Ada's was for another puzzle."
  tab.click("At least 15")
  expect class_rows(tab) == rows
}
