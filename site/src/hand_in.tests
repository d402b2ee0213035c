import test_tabs { css, open_tab }
import ./examples { banded_answer }
import ./links { find_answers }
import ./reading { address_in, band_the_twelve, class_rows, hand_in, press_all }

with test_tabs

test "the link holds the name, the puzzle and the blur that's showing, and not the best" {
  tab = band_the_twelve([32, 47, 52])
  link = hand_in(tab, "  Ada ")
  expect link.starts_with("http")
  expect link.ends_with(
    "/?handin=1-12-3-age.000000000000cccccccccccccccrrrrrwwwwwwww.416461.8d689a56"
  )

  press_all(tab, ["Start a band at 28", "At least 4"])
  expect find_answers(hand_in(tab, "Ada")) == [banded_answer("Ada", [28, 32, 47, 52], goal: 4)]
}

test "a name of spaces alone gives no link, and nor does one of 21 letters" {
  tab = band_the_twelve([])
  tab.click("Hand in")
  tab.type("Your name", " {"W".repeat(20)} ")
  expect tab.value("Your link").contains("?handin=") and tab.is_enabled("Copy the link")

  name = each("   ", "W".repeat(21))
  tab.type("Your name", name)
  tab.press_in("Your name", "enter")
  expect tab.value("Your link") == "" and tab.is_disabled("Copy the link") and tab.copied() is none
  expect tab.screen().contains("That's too long.") == (name.size == 21)
}

test "a fact that's switched off leaves no trace in the link" {
  tab = open_tab("/?lesson=1-48-3-pet-age")
  press_all(tab, ["Your turn", "Fish", "Rabbit", "Widen all bands"])
  link = hand_in(tab, "Gus")
  press_all(tab, ["Reveal", "Neighborhood", "Your turn", "Harbor", "Pines"])
  expect hand_in(tab, "Gus") != link
  press_all(tab, ["Reveal", "Neighborhood", "Your turn"])
  expect hand_in(tab, "Gus") == link
}

test "Enter copies the link, which is also there to copy by hand" {
  tab = band_the_twelve([45])
  tab.click("Hand in")
  tab.type("Your name", "Ada")
  tab.press_in("Your name", "enter")
  expect tab.copied() == tab.value("Your link")
  expect find_answers(tab.value("Your link")) == [banded_answer("Ada", [45])]
}

const overbuilt = "One character has too many accents or other parts."
const turning = "That has a hidden mark that changes the direction of text."
const blank = "That has nothing to read."

test "a name that could spoil the teacher's screen gets a reason, and no link" {
  (name, reason) = each(
    ("Z" + "\u{301}".repeat(16), overbuilt),
    ("\u{202e}Ada", turning),
    ("Ada\u{2069}", turning),
    ("\u{200b}", blank),
    ("\u{feff} ", blank),
  )
  tab = band_the_twelve([45])
  tab.click("Hand in")
  expect tab.texts(css("#name-hint")) == ["A name has 1 to 20 characters."]
  tab.paste("Your name", name)
  expect tab.value("Your link") == "" and tab.is_disabled("Copy the link")
  expect tab.texts(css("#name-hint")) == ["{reason} A name has 1 to 20 characters."]
}

test "a name with two flaws gets one reason" {
  heap = "Z" + "\u{301}".repeat(16)
  (name, reason) = each(
    ("\u{202e}", blank),
    ("\u{202e}{heap}", turning),
    ("W".repeat(21) + "\u{202e}", turning),
    ("W".repeat(20) + heap, overbuilt),
  )
  tab = band_the_twelve([])
  tab.click("Hand in")
  tab.paste("Your name", name)
  expect tab.texts(css("#name-hint")) == ["{reason} A name has 1 to 20 characters."]
}

// A browser takes many seconds to lay so many accents out, even in the field itself.
test "in a real browser, a name with 100,000 accents is refused, and never all in the field" {
  set_time_limit(120s)
  tab = band_the_twelve([45])
  tab.set_reduced_motion(true)
  tab.click("Hand in")
  tab.paste("Your name", "Z" + "\u{301}\u{316}".repeat(50_000))
  expect tab.value("Your name").char_count() <= 5000
  expect tab.value("Your link") == "" and tab.has_text(css("#name-hint"), overbuilt)
}

test "names in other scripts, and the most built-up, come back from their links unchanged" {
  name = each(
    "Z" + "\u{301}".repeat(15),
    "שרה",
    "लक्ष्मी",
    "علی\u{200c}رضا",
    "\u{1f468}\u{200d}\u{1f469}\u{200d}\u{1f467}\u{200d}\u{1f466}".repeat(20),
  )
  tab = band_the_twelve([45])
  tab.click("Hand in")
  tab.paste("Your name", name)
  tab.visit(address_in(tab.value("Your link")))
  expect class_rows(tab) == ["1 {name} 45.5%"]
}
