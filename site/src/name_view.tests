// A name is a stranger's text. One that's refused mustn't show, and any other has to be set apart
// from the page's words.
import json
import test_tabs { BrowserTab, css, open_tab }
import ./chapters { Chapter }
import ./classroom { open_class }
import ./examples { banded_link, forged_code }
import ./reading { add_answers, band_the_twelve, class_rows, hand_in }

with test_tabs

// A <bdi> keeps a name's direction to itself, and name_view.css keeps its accents on its own line.
fn count_apart(tab: BrowserTab, part: Str) -> Int {
  tab.texts(css("bdi")).sum(text => text.count(part))
}

fn count_shown(tab: BrowserTab, part: Str) -> Int { tab.texts(css("body"))[0].count(part) }

test "a name is shown as plain text, and stays out of the headline" {
  tab = open_class()
  _ = add_answers(tab, hand_in(band_the_twelve([45]), "<b>100% safe</b>"))
  expect class_rows(tab) == ["1 <b>100% safe</b> 45.5%"] and tab.count(css("b")) == 0
  expect not tab.has_text(css(".verdict"), "safe")
}

table Piece          | text: Str {
  hebrew             | "ש"
  arabic             | "ع"
  digit              | "7"
  bracket            | "("
  right_to_left_mark | "\u{200f}"
  override           | "\u{202e}"
  end_of_isolate     | "\u{2069}"
}

test "in every chapter, a name that's taken shows only where it can't turn the words around it" (
  pieces: List<Piece>,
) {
  set_time_limit(120s)
  name = names.judge("Qq" + pieces.map(piece => piece.text).join("")).name() else "Qqש"
  tab = open_tab(banded_link(name, [45]))
  _ = add_answers(tab, banded_link(name, [45], goal: 4))
  expect count_shown(tab, "Qq") == 3 and count_apart(tab, "Qq") == 3
  for chapter in Chapter.all {
    tab.click(chapter.title)
    expect count_apart(tab, "Qq") == count_shown(tab, "Qq")
  }

  expect count_shown(tab, "Qq") == 1
}

test "in a real browser, the report's names stay in order, and no name breaks a sentence up" {
  set_time_limit(120s)
  tab = open_tab(banded_link("Ada", []))
  one_line = tab.bounding_box(css(".whose")).height
  tab.visit(banded_link("א\n\n\nב", [45]))
  expect tab.bounding_box(css(".whose")).height < 1.5 * one_line

  links = List.filled_by(58, i => banded_link("No. {i}", []))
    + ["ש", "ع", "7"].map(name => banded_link(name, []))
  expect add_answers(tab, links.join(" ")).ends_with("since a list holds 60: ש, ع and 7.")
  boxes = tab.bounding_boxes(css(".report bdi"))
  expect boxes.size == 3
  for i in 1..3 {
    expect boxes[i - 1].x < boxes[i].x or boxes[i - 1].y + boxes[i - 1].height / 2.0 < boxes[i].y
  }
}

// The first name has U+202E in it, the second is U+200B, and the third is Ben.
const three_codes: List<Text> = [
  "1-12-3-age.0000000000000000000000000ppppppppppppppp.e280ae416461.d1cf9ed9",
  "1-12-3-age.0000000000000000000000000ppppppppppppppp.e2808b.1994ea23",
  "1-12-3-age.0000000000000ddddddddddddddddddvvvvvvvvv.42656e.9df3b154",
]

fn accented_code() -> Text { forged_code("Z" + "\u{301}\u{316}".repeat(50_000)) }

test "a link with a name that's refused is damaged" {
  set_time_limit(120s)
  tab = open_class()
  expect add_answers(tab, three_codes.map(code => "?handin={code}").join("\n"))
    == "Read 1 answer for this puzzle. 2 links were damaged."
  expect add_answers(tab, "?handin={accented_code()}")
    == "Read 0 answers for this puzzle. 1 link was damaged."
  expect class_rows(tab) == ["1 Ben 27.3%"]
}

test "a saved answer with a name that's refused is dropped, and the rest of its list stays" {
  set_time_limit(120s)
  tab = open_class()
  codes = three_codes + [accented_code()]
  tab.store(:tab, "answers", "\{\"lists\":\{\"1-12-3-age\":{json.encode(codes)}}}")
  tab.reload()
  tab.click("The class")
  expect class_rows(tab) == ["1 Ben 27.3%"]
}
