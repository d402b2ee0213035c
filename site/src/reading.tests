// Helpers that set the page up and read it back.
import test_tabs { BrowserTab, css, open_tab }

pub fn headline(tab: BrowserTab) -> Text { tab.texts(css(".verdict h2")).join("") }

pub fn meter(tab: BrowserTab) -> Text { tab.texts(css(".meter strong")).join("") }

pub fn scoreboard(tab: BrowserTab) -> Text { tab.texts(css(".scoreboard [role=status]")).join("") }

pub fn chosen_size(tab: BrowserTab) -> Text {
  tab.texts(css(".sizes button[aria-pressed=true]")).join(" ")
}

pub fn count_hiding(tab: BrowserTab) -> Int { tab.count(css(".floor .face.is-hiding")) }

pub fn count_huddles(tab: BrowserTab) -> Int { tab.count(css(".huddle")) }

// Each huddle's description, in the order that they're drawn.
pub fn huddle_labels(tab: BrowserTab) -> List<Text> {
  List.filled_by(count_huddles(tab), i => tab.name_of(css(".huddle:nth-of-type({i + 1})")))
}

// A huddle's label begins with its size, or with the name of someone who's alone.
pub fn drawn_sizes(tab: BrowserTab) -> List<Int> {
  huddle_labels(tab).map(label => label.cut(' ').0.to_int() else 1)
}

// The page tests' answers are worked out by hand from these twelve people.
//
//   Yara    Station  Fish    Knitting  52  teal
//   Vera    Station  Dog     Baking    59  mustard
//   Zane    Station  Cat     Knitting  47  denim
//   Basil   Station  Cat     Soccer    31  plum
//   Elif    Harbor   Cat     Guitar    27  denim
//   Mateo   Harbor   Rabbit  Bowling   55  teal
//   Omar    Orchard  Dog     Bowling   40  teal
//   Camila  Station  Fish    Soccer    26  teal
//   Lars    Station  Fish    Bowling   50  berry
//   Tariq   Pines    Cat     Baking    32  berry
//   Yuki    Harbor   Cat     Soccer    33  berry
//   Kofi    Meadow   Dog     Painting  51  moss
//
// Those who like pineapple on pizza are Yuki and everyone from the Station.
pub fn open_twelve(facts: [Str]) -> BrowserTab {
  tab = open_tab("/")
  tab.type("People in the crowd", "12")
  press_all(tab, facts)
  tab
}

// Names those of the twelve whose drawing has a part that matches the selector.
pub fn drawn_with(tab: BrowserTab, selector: Str) -> Text {
  names = "Yara Vera Zane Basil Elif Mateo Omar Camila Lars Tariq Yuki Kofi".words().list()
  names.filter(name => tab.count(css(".figure[data-tip={name}] {selector}")) > 0).join(" ")
}

pub fn press_all(tab: BrowserTab, targets: [Str]) {
  for target in targets { tab.click(target) }
}

// Hands in the blur that's showing in Your turn, and returns the link that was copied.
pub fn hand_in(tab: BrowserTab, name: Str) -> Text {
  tab.click("Hand in")
  tab.type("Your name", name)
  press_all(tab, ["Copy the link", "Close"])
  tab.copied() else panic("no link was copied")
}

// A student makes one band of all the twelve's ages, and then starts bands at these.
pub fn band_the_twelve(ages: [Int]) -> BrowserTab { band_ages("1-12-3-age", ages) }

pub fn band_ages(lesson: Str, ages: [Int]) -> BrowserTab {
  tab = open_tab("/?lesson={lesson}")
  tab.click("Your turn")
  for _ in 0..4 { tab.click("Widen all bands") }
  for age in ages { tab.click("Start a band at {age}") }
  tab
}

// Each row of the class's list, as in "1 Ada 18.2%" or "Dee The page's own blur 47.0%".
pub fn class_rows(tab: BrowserTab) -> List<Text> {
  List.filled_by(tab.count(css(".roster .name")), i => {
    parts = tab.texts(css(".roster tbody tr:nth-child({i + 1}) :is(.place, .name, .remark, .lost)"))
    parts.join(" ")
  })
}

// Pastes the text in The class, and returns what the page says of it.
pub fn add_answers(tab: BrowserTab, text: Str) -> Text {
  tab.paste("Links that were handed in", text)
  tab.click("Add answers")
  report_text(tab)
}

pub fn report_text(tab: BrowserTab) -> Text { tab.texts(css(".report")).join("") }

// What follows the site in a link, which is how a tab is told where to go.
pub fn address_in(link: Str) -> Text { "/?{link.cut('?').1 else ""}" }

pub fn whose(tab: BrowserTab) -> Text { tab.texts(css(".whose")).join("") }

// Returns whose blur The catch shows, its meter and its headline, and goes back to The class.
pub fn the_catch(tab: BrowserTab) -> Text {
  tab.click("Next: find the catch")
  seen = "{tab.texts(css(".introduction"))[0].cut('.').0}, {meter(tab)}, {headline(tab)}"
  tab.click("The class")
  seen
}

// The words of each toast that's showing.
pub fn notices(tab: BrowserTab) -> List<Text> { tab.texts(css(".toast span")) }

// Moves the mouse to a point of the window. A step that names a control would get past a tooltip
// that covers it, as a person's mouse doesn't.
pub fn move_mouse(tab: BrowserTab, x: F64, y: F64) {
  page = tab.bounding_box(css("main"))
  tab.point_at(css("main"), x - page.x, y - page.y)
}
