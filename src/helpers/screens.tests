// How a scene reads a screen, and works its controls.
import test_tabs { BrowserTab, css, role }
import server/scenarios { wait }

// ## Reading

// Gives every open screen time to show a change that was made elsewhere.
pub fn let_screens_follow() { wait(3s) }

pub fn shown_scores(tab: BrowserTab) -> List<Text> { tab.texts(css(".bench .score")) }

// Each quizzer's name and status, and how many right and wrong marks are filled in, as in
// "Abby Eligible 2/1".
pub fn shown_seats(tab: BrowserTab, side: Int) -> List<Text> {
  List.filled_by(tab.count(css(".bench.side-{side} li")), position => {
    seat: Text = ".bench.side-{side} li:nth-of-type({position + 1})"
    words = tab.texts(css("{seat} .name, {seat} .standing")).join(" ")
    "{words} {tab.count(css("{seat} .right.on"))}/{tab.count(css("{seat} .wrong.on"))}"
  })
}

// The question, whose rebound it is, and the scores.
pub fn stage(tab: BrowserTab) -> Text {
  (tab.texts(css(".stage h2, .rebound")) + [shown_scores(tab).join("-")]).join(" | ")
}

// Opens the score sheet, and returns its rows.
pub fn score_sheet(tab: BrowserTab) -> List<Text> {
  tab.click("Score sheet")
  headings = tab.texts(css("th"))
  [headings.join("|")] + tab.texts(css("td")).chunks(headings.size).map(row => row.join("|"))
}

// The quizzers whom the scorekeeper can choose.
pub fn choices(desk: BrowserTab) -> Text { desk.texts(css(".pick:enabled .name")).join(" ") }

// ## Pressing

// Records an answer at the desk.
pub fn rule(tab: BrowserTab, name: Str, ruling: Str) {
  tab.click(name)
  tab.click(ruling)
}

pub fn take_back(desk: BrowserTab) {
  desk.click("Take back")
  desk.click("Take it back")
}

pub fn pick_person(tab: BrowserTab, field: Str, name: Str) {
  tab.type(field, name)
  tab.click(role(:option, "{name} ({name}@example.com)"))
}
