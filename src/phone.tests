// Scenes that measure the scorekeeper's phone, and so run in Chromium.
import calls { Edit }
import test_tabs { BoundingBox, BrowserTab, css }
import server/scenarios { becomes_true }
import ./helpers/game { Game, started }
import ./helpers/league { League, new_league }
import ./helpers/measuring {
  inside_of, is_within, long_note, long_reason, plain_words, spelled, touch_phone,
}
import ./helpers/screens { rule, stage }
import ./main { play }
import ./rosters
import ./teams { TeamDetails }

with scenarios, test_tabs

// Tries both a touch screen, and a window of its size with a mouse.
fn phone_at(game: Game) -> BrowserTab {
  if each(true, false) { return touch_phone(game.scorekeeper, game) }
  phone = game.open_desk()
  phone.resize(390, 800)
  phone
}

// With no scrolling, the question, the benches and the buttons are all between the two bars, none
// covers another, and each quizzer is large enough to tap.
fn expect_all_in_view(phone: BrowserTab, quizzers: Int) {
  (bar, nav) = (phone.bounding_box(css(".shell > header")), phone.bounding_box(css("nav")))
  top = bar.y + bar.height
  view = BoundingBox { x: 0.0, y: top, width: 390.0, height: nav.y - top }
  parts = phone.bounding_boxes(css("h1, .news, .bench, .desk, .decision"))
  for i, part in parts {
    expect is_within(part, view) and not parts[..i].any(other => other.overlaps(inside_of(part)))
  }

  headings = phone.bounding_boxes(css(".stage > *, .state > button"))
  for i, heading in headings {
    expect is_within(heading, parts[1]) and not headings[..i].any(other => other.overlaps(heading))
  }

  picks = phone.bounding_boxes(css(".pick"))
  expect picks.size == quizzers and picks.all(pick => pick.height >= 40.0)
  expect not phone.overflows_horizontally(
    css("html, .bench, .desk, .desk button, .decision, .stage")
  )
}

// A bench that moved as a rebound opened would put another quizzer under the scorekeeper's thumb.
fn expect_still(phone: BrowserTab, earlier: [BoundingBox]) {
  for side, bench in phone.bounding_boxes(css(".bench")) { expect is_within(bench, earlier[side]) }
}

test "on a phone, a second rebound has all eleven quizzers, the question and the buttons in view" {
  play(() => {
    phone = phone_at(started(new_league(has_rebounds: true, has_rams: true)))
    benches = phone.bounding_boxes(css(".bench"))
    for name in ["Abby", "Eli"] { rule(phone, name, "Wrong") }
    expect stage(phone) == "Question 1 of 20 | Rebound for Rams | 0-0-0"
    expect_all_in_view(phone, 11)
    expect_still(phone, benches)
    rule(phone, "Hope", "Right")
    expect stage(phone) == "Question 2 of 20 | 0-0-10"
    expect_all_in_view(phone, 11)
    expect_still(phone, benches)
  })
}

test "three benches of four stay in view after any ruling, with or without rebounds" {
  set_time_limit(2m)
  play(() => {
    // One who is both officials has a button for the result as well.
    league = new_league(has_rebounds: each(true, false), has_rams: true, is_sam_both: true)
    game =
      started(league, "Abby+ Ben+ Caleb+ Abby+ Abby+ Abby+ Eli- none Eli- none Hope+ Ian+ Eli-")
    league.cal.send(Server.rosters.add(league.lions, "Josephine"))
    phone = phone_at(game)
    phone.click("Seat a late arrival")
    phone.click("Josephine (Lions)")
    expect_all_in_view(phone, 12)

    (ruling, decision) =
      each(("Wrong", "overturned"), ("Right", "overturned"), ("Right", "thrown_out"))
    rule(phone, "Jude", ruling)
    game.play("challenge {decision}", reason: long_reason, note: long_note)
    expect becomes_true(5s, () => phone.count(css(".latest .remark")) == 2)
    expect_all_in_view(phone, 12)
  })
}

test "a tap where a name was before a rebound opened picks that quizzer" {
  set_time_limit(2m)
  play(() => {
    league =
      new_league(has_rebounds: true, has_rams: each(false, true), is_sam_both: each(true, false))
    phone = touch_phone(league.sam, started(league))
    for target in ["Abby", "Right"] { phone.tap(target) }
    (seats, eli) =
      (phone.bounding_boxes(css(".pick")), phone.bounding_box(css(".name", text: "Eli")))
    for target in ["Ben", "Wrong"] { phone.tap(target) }
    expect phone.has_text(css(".rebound"), "Rebound for Lions")
    expect phone.bounding_boxes(css(".pick")) == seats

    phone.finger_down(css("html"), eli.x + 10.0, eli.y + eli.height / 2.0)
    phone.finger_up()
    expect phone.is_visible("Eli answered")
    phone.tap("Right")
    expect stage(phone).starts_with("Question 3 of 20 | 20-10")
    expect phone.bounding_boxes(css(".pick")) == seats
  })
}

// Rebounds open and end in every way that they can, and bring a first score, a bonus, honors and a
// third miss with them.
const eventful_match =
  "Abby- Eli+ Abby+ Ben+ Eli- Caleb+ Abby+ Abby+ Eli- Abby+ Faith- 11=Gabe none back none Eli- "
    + "Ben+ challenge thrown_out Faith+ challenge overturned none Ben- challenge overturned "
    + "Dina- challenge stands Gabe- none"

// Takes each of those steps from another device, and calls `look` once the phone has shown it.
fn after_each_event(game: Game, phone: BrowserTab, look: fn()) {
  for step in eventful_match.words() {
    earlier = phone.texts(css(".plays"))
    game.play(step, reason: long_reason, note: long_note)
    expect becomes_true(5s, () => phone.texts(css(".plays")) != earlier)
    look()
  }
}

fn lengthen_names(league: League, ending: Str) {
  admin = league.admin
  for team in admin.send(Server.teams.list()) {
    longer = TeamDetails { ..team.details, name: team.details.name + ending }
    _ = admin.send(Server.teams.update(team.id, Edit.of(team.details, longer)))
    for quizzer in admin.send(Server.rosters.of_team(team.id)).quizzers {
      change = Edit<rosters.QuizzerName>.of(quizzer.name, quizzer.name + ending)
      _ = admin.send(Server.rosters.rename(quizzer.id, team.id, change))
    }
  }
}

test "no seat on the phone moves, whatever happens in a match and whatever the names" {
  set_time_limit(5m)
  play(() => {
    league =
      new_league(has_rebounds: true, has_rams: each(false, true), is_sam_both: each(false, true))
    (ending, width) = each(("", 390), (" of First Presbyterian Senior High", 390), (" Lee", 360))
    lengthen_names(league, ending)
    game = started(league)
    phone = touch_phone(league.sam, game, width: width)
    seats = phone.bounding_boxes(css(".pick"))
    after_each_event(game, phone, () => { expect phone.bounding_boxes(css(".pick")) == seats })
  })
}

test "a long title, a bonus and a decided challenge leave three benches of four in view" {
  set_time_limit(2m)
  play(() => {
    is_sam_both = each(false, true)
    var league = new_league(has_rebounds: true, has_rams: true, is_sam_both: is_sam_both)
    league.details.title = "District Invitational, Senior Division, Semifinal 2"
    league.cal.send(Server.rosters.add(league.lions, "Hal"))
    game = started(league, "Abby+ Ben+ Caleb+ challenge")
    phone = touch_phone(league.sam, game)
    if is_sam_both {
      for target in ["Let it stand", "Decide"] { phone.tap(target) }
    } else {
      game.play("stands")
    }

    expect becomes_true(5s, () => stage(phone) == "Question 4 of 20 | 70-0-0")
    expect_all_in_view(phone, 12)
    expect phone.count(css(".marks")) == 12
    expect phone.texts(css(".contributors, .earned"))
      == ["3 of 4 have scored", "Bench bonus +10", "0 of 4 have scored", "0 of 4 have scored"]
    if not is_sam_both { return }

    for target in ["End the match early", "Make it final"] { phone.tap(target) }
    expect stage(phone) == "Won by Eagles | 70-0-0"
  })
}

test "three benches of four stay in view on a phone, whatever the title and the play" {
  set_time_limit(3m)
  play(() => {
    var league = new_league(has_rebounds: true, has_rams: true, is_sam_both: each(false, true))
    league.details.title = spelled(each(plain_words, "W"), 60, 0)
    league.details.room = spelled(plain_words, 40, 0)
    league.details.questions = 11
    game = started(league)

    // One late arrival is left unseated, so that the menu for them takes its room too.
    for name in ["Hal", "Zoe"] { league.cal.send(Server.rosters.add(league.lions, name)) }
    phone = touch_phone(league.sam, game)
    for target in ["Seat a late arrival", "Hal (Lions)"] { phone.tap(target) }
    after_each_event(game, phone, () => expect_all_in_view(phone, 12))
    expect phone.is_visible("Awaiting the result")
  })
}

// A browser scrolls to keep the top of the window still, which mustn't be done for the news.
test "no seat moves while the page is scrolled partway past the news" {
  set_time_limit(3m)
  play(() => {
    league = new_league(has_rebounds: true, has_rams: true, is_sam_both: true)
    lengthen_names(league, " of First Presbyterian Senior High")
    game = started(league)
    phone = touch_phone(league.sam, game)
    phone.scroll_by(css("h1"), 0.0, each(100.0, 130.0, 170.0))
    seats = phone.bounding_boxes(css(".pick"))
    after_each_event(game, phone, () => { expect phone.bounding_boxes(css(".pick")) == seats })
  })
}

// Twelve is the fewest quizzers who can reach 1000.
test "no seat on the phone moves as a score reaches four digits" {
  set_time_limit(2m)
  play(() => {
    var league = new_league(has_rebounds: true)
    league.details.questions = 50
    for number in 5..=12 {
      league.cora.send(Server.rosters.add(league.eagles, "Kid {number}"))
    }

    game = started(league)
    for turn in 0..44 { game.play("#{turn % 12}+") }
    phone = touch_phone(league.sam, game)
    expect stage(phone) == "Question 45 of 50 | 980-0"

    seats = phone.bounding_boxes(css(".pick"))
    game.play("#8+")
    expect becomes_true(5s, () => stage(phone) == "Question 46 of 50 | 1000-0")
    expect phone.bounding_boxes(css(".pick")) == seats
  })
}

test "on a phone on its side, the form for a decision covers no bench, and can be reached" {
  play(() => {
    league = new_league(has_rebounds: true, is_sam_both: true)
    phone = touch_phone(league.sam, started(league, "Abby+ challenge"), width: 667, height: 375)
    form = phone.bounding_box(css(".decision"))
    expect not phone.bounding_boxes(css(".bench")).any(bench => bench.overlaps(form))
    for target in ["Overturn it", "Decide"] { phone.tap(target) }
    expect stage(phone) == "Question 1 of 20 | Rebound for Lions | 0-0"
  })
}
