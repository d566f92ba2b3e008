// Scenes that measure the score sheet on a phone, and so run in Chromium.
import test_tabs { BoundingBox, BrowserTab, css }
import server/scenarios
import ./helpers/game { started }
import ./helpers/league { add_team, new_league }
import ./helpers/measuring { is_within, plain_words, spelled, touch_phone }
import ./main { play }
import ./rosters

with scenarios, test_tabs

// A coach's phone, on the score sheet of a match that this team leads by 150 to 70. Its fourth
// quizzer hasn't answered.
fn sheet_on_phone(team: Str, fourth: Str, width: Int) -> BrowserTab {
  var league = new_league()
  team_id = add_team(league.admin, team)
  for name in ["Mo", "Ned", "Pam", fourth] { league.admin.send(Server.rosters.add(team_id, name)) }
  league.details.team_ids[0] = team_id
  game = started(league, "Mo+ Ned+ Pam+ Mo+ Ned+ Pam+ Mo+ Eli+ Faith+ Gabe+")
  phone = touch_phone(league.cal, game, width: width)
  phone.tap("Score sheet")
  phone
}

// Scrolls a column as close to the names as it goes. All of it then has to be in view beside them.
fn expect_readable(phone: BrowserTab, column: Int) {
  (sheet, cells) = (css(".score-sheet"), css(".score-sheet tr > :nth-child({column + 1})"))
  names = phone.bounding_boxes(css(".score-sheet tr > :first-child, td:first-child .entry"))
  left = names.map(name => name.x + name.width).max() else never
  phone.scroll_by(sheet, (phone.bounding_boxes(cells)[0].x - left).floor(), 0.0)

  frame = phone.bounding_box(sheet)
  beside = BoundingBox { ..frame, x: left, width: frame.x + frame.width - left }
  for cell in phone.bounding_boxes(cells) { expect is_within(cell, beside) }
  expect not phone.overflows_horizontally(css("html, .score-sheet td"))
}

test "a long team name leaves each question's column and the totals to be read on a phone" {
  set_time_limit(2m)
  play(() => {
    team = "FIRST PRESBYTERIAN CHURCH SENIOR HIGH B"
    phone = sheet_on_phone(team, "W".repeat(40), width: each(390, 360))
    for column in 1..=11 { expect_readable(phone, column) }
    expect phone.texts(css(".score-sheet .team:not(:empty)")).has(team)
    expect phone.texts(css(".score-sheet td:last-child .team")) == ["150", "70"]
  })
}

test "any name is whole on a phone's score sheet, and leaves each column to be read" {
  set_time_limit(5m)
  play(() => {
    // ﷽ is one character, and about the widest that there is.
    long = spelled(each(plain_words, "W", "‱", "﷽"), 40, 0)
    (team, fourth) = each<(Text, Text)>((long, "Ray"), ("Owls", long))
    phone = sheet_on_phone(team, fourth, width: 360)
    for column in 1..=11 { expect_readable(phone, column) }
    expect phone.texts(css(".score-sheet td:first-child"))[..5]
      == [team, "Mo", "Ned", "Pam", fourth]
  })
}
