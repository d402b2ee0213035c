import test_tabs { open_tab }
import ./examples { banded_answer }
import ./reading { band_the_twelve, hand_in, press_all }

with test_tabs

test "the link holds the name, the puzzle and the blur that's showing, and not the best" {
  tab = band_the_twelve([32, 47, 52])
  link = hand_in(tab, "  Ada ")
  expect link.starts_with("http")
  expect link.ends_with(
    "/?handin=1-12-3-age.000000000000cccccccccccccccrrrrrwwwwwwww.416461.8d689a56"
  )

  press_all(tab, ["Start a band at 28", "At least 4"])
  expect answer.find_answers(hand_in(tab, "Ada"))
    == [banded_answer("Ada", [28, 32, 47, 52], goal: 4)]
}

test "a name of spaces alone gives no link, and nor does one of 21 letters" {
  tab = band_the_twelve([])
  tab.click("Hand in")
  tab.type("Your name", " {"W".repeat(20)} ")
  expect tab.value("Your link").contains("?handin=") and tab.is_enabled("Copy the link")

  name = each("   ", "W".repeat(21))
  tab.type("Your name", name)
  tab.press_in("Your name", "enter")
  expect tab.value("Your link") == "" and tab.is_disabled("Copy the link") and tab.copied() is none
  expect tab.screen().contains("That's too long.") == (name.size == 21)
}

test "a fact that's switched off leaves no trace in the link" {
  tab = open_tab("/?lesson=1-48-3-pet-age")
  press_all(tab, ["Your turn", "Fish", "Rabbit", "Widen all bands"])
  link = hand_in(tab, "Gus")
  press_all(tab, ["Reveal", "Neighborhood", "Your turn", "Harbor", "Pines"])
  expect hand_in(tab, "Gus") != link
  press_all(tab, ["Reveal", "Neighborhood", "Your turn"])
  expect hand_in(tab, "Gus") == link
}

test "Enter copies the link, which is also there to copy by hand" {
  tab = band_the_twelve([45])
  tab.click("Hand in")
  tab.type("Your name", "Ada")
  tab.press_in("Your name", "enter")
  expect tab.copied() == tab.value("Your link")
  expect answer.find_answers(tab.value("Your link")) == [banded_answer("Ada", [45])]
}
