// A class of six, whose answers for the twelve people several files' page tests share.
import test_tabs { BrowserTab, open_tab }
import ./examples { banded_link }
import ./reading { add_answers }

pub fn open_class() -> BrowserTab {
  tab = open_tab("/?lesson=1-12-3-age")
  tab.click("The class")
  tab
}

// `handed` gives each student's link, from their name and the ages at which they start bands.
pub fn chat(handed: fn(Str, [Int]) -> Text) -> Text {
  """
    Teacher: today's puzzle is https://page.test/?lesson=1-12-3-age
    Zoë: ours ({handed("Zoë & Al", [45])}) took ages
    Eli: {handed("Eli", [28])}. Is that right?
    {handed("Dee", [40])} {handed("Cy", [48])}
    Ben: here {handed("Ben", [41])}
    {handed("Ada", [32, 47, 52])}
    """
}

pub fn first_tries() -> Text { chat((name, ages) => banded_link(name, ages)) }

pub const first_rows: List<Text> = [
  "1 Ada 18.2%",
  "2 Ben 45.5%",
  "2 Zoë & Al 45.5%",
  "4 Cy 47.0%",
  "Dee The page's own blur 47.0%",
  "Eli 2 still need more company 69.7%",
]

pub const later_rows: List<Text> = [
  "1 Ada 18.2%",
  "2 Eli 27.3%",
  "3 Ben 45.5%",
  "3 Zoë & Al 45.5%",
  "5 Cy 47.0%",
  "Dee The page's own blur 47.0%",
]

pub fn after_second_tries() -> BrowserTab {
  tab = open_class()
  _ = add_answers(tab, first_tries())
  _ = add_answers(
    tab,
    "{banded_link("ben", [])} {banded_link("Ada", [28])} {banded_link("Eli", [33, 51])}",
  )
  tab
}
