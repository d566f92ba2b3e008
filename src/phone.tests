// Scenes that measure the scorekeeper's phone, and so run in Chromium.
import calls { Edit, Seen }
import test_tabs { BoundingBox, BrowserTab, css, open_blank_tab }
import server/scenarios { TestClient, becomes_true }
import ./helpers/league { League, new_league }
import ./helpers/measuring {
  inside_of, is_within, long_note, long_reason, plain_words, spelled, touch_phone,
}
import ./helpers/screens { rule, stage }
import ./main { play }
import ./officiating { answer_of, started }
import ./people { id_of }
import ./plays { Answer, Decision, Ruling }
import ./teams { TeamDetails }
import ./rosters
import ./board

with scenarios, test_tabs

// Tries both a touch screen, and a window of its size with a mouse.
fn phone_at(league: League, id: Str) -> BrowserTab {
  if each(true, false) { return touch_phone(league.sam, id) }
  phone = league.sam.open_tab("/matches/{id}")
  phone.resize(390, 800)
  phone
}

// With no scrolling, the question, the benches and the buttons are all between the two bars, none
// covers another, and each quizzer is large enough to tap.
fn expect_all_in_view(phone: BrowserTab, quizzers: Int) {
  (bar, nav) = (phone.bounding_box(css(".shell > header")), phone.bounding_box(css("nav")))
  top = bar.y + bar.height
  view = BoundingBox { x: 0.0, y: top, width: 390.0, height: nav.y - top }
  parts = phone.bounding_boxes(css("h1, .news, .bench, .desk, .decision"))
  for i, part in parts {
    expect is_within(part, view) and not parts[..i].any(other => other.overlaps(inside_of(part)))
  }

  headings = phone.bounding_boxes(css(".stage > *, .state > button"))
  for i, heading in headings {
    expect is_within(heading, parts[1]) and not headings[..i].any(other => other.overlaps(heading))
  }

  picks = phone.bounding_boxes(css(".pick"))
  expect picks.size == quizzers and picks.all(pick => pick.height >= 40.0)
  expect not phone.overflows_horizontally(
    css("html, .bench, .desk, .desk button, .decision, .stage")
  )
}

// A bench that moved as a rebound opened would put another quizzer under the scorekeeper's thumb.
fn expect_still(phone: BrowserTab, earlier: [BoundingBox]) {
  for side, bench in phone.bounding_boxes(css(".bench")) { expect is_within(bench, earlier[side]) }
}

test "on a phone, a second rebound has all eleven quizzers, the question and the buttons in view" {
  play(() => {
    league = new_league(has_rebounds: true, has_rams: true)
    phone = phone_at(league, started(league))
    benches = phone.bounding_boxes(css(".bench"))
    for name in ["Abby", "Eli"] { rule(phone, name, "Wrong") }
    expect stage(phone) == "Question 1 of 20 | Rebound for Rams | 0-0-0"
    expect_all_in_view(phone, 11)
    expect_still(phone, benches)
    rule(phone, "Hope", "Right")
    expect stage(phone) == "Question 2 of 20 | 0-0-10"
    expect_all_in_view(phone, 11)
    expect_still(phone, benches)
  })
}

test "three benches of four stay in view after any ruling, with or without rebounds" {
  set_time_limit(2m)
  play(() => {
    var league = new_league(has_rebounds: true, has_rams: true)
    league.details.has_rebounds = each(true, false)

    // One who is both officials has a button for the result as well.
    league.details.quizmaster_id = id_of(league.admin, "sam")
    id = started(league, "Abby+ Ben+ Caleb+ Abby+ Abby+ Abby+ Eli- none Eli- none Hope+ Ian+ Eli-")
    league.cal.send(Server.rosters.add(league.lions, "Josephine"))
    phone = phone_at(league, id)
    phone.click("Seat a late arrival")
    phone.click("Josephine (Lions)")
    expect_all_in_view(phone, 12)

    (ruling, decision) =
      each(("Wrong", Decision.overturned), ("Right", :overturned), ("Right", :thrown_out))
    rule(phone, "Jude", ruling)
    league.cal.send(Server.officiating.challenge(id, Seen.of(16), long_reason))
    league.sam.send(Server.officiating.decide(id, Seen.of(17), decision, long_note))
    expect becomes_true(5s, () => phone.count(css(".latest .remark")) == 2)
    expect_all_in_view(phone, 12)
  })
}

test "a tap where a name was before a rebound opened picks that quizzer" {
  set_time_limit(2m)
  play(() => {
    league =
      new_league(has_rebounds: true, has_rams: each(false, true), is_sam_both: each(true, false))
    phone = touch_phone(league.sam, started(league))
    for target in ["Abby", "Right"] { phone.tap(target) }
    (seats, eli) =
      (phone.bounding_boxes(css(".pick")), phone.bounding_box(css(".name", text: "Eli")))
    for target in ["Ben", "Wrong"] { phone.tap(target) }
    expect phone.has_text(css(".rebound"), "Rebound for Lions")
    expect phone.bounding_boxes(css(".pick")) == seats

    phone.finger_down(css("html"), eli.x + 10.0, eli.y + eli.height / 2.0)
    phone.finger_up()
    expect phone.is_visible("Eli answered")
    phone.tap("Right")
    expect stage(phone).starts_with("Question 3 of 20 | 20-10")
    expect phone.bounding_boxes(css(".pick")) == seats
  })
}

// Rebounds open and end in every way that they can, and bring a first score, a bonus, honors and a
// third miss with them. A step is an answer, as `answer_of` reads it, or one that's named below.
const eventful_match =
  "Abby- Eli+ Abby+ Ben+ Eli- Caleb+ Abby+ Abby+ Eli- Abby+ Faith- correct none back none Eli- "
    + "Ben+ challenge thrown_out Faith+ challenge overturned none Ben- challenge overturned "
    + "Dina- challenge stands Gabe- none"

// Takes each of those steps from another device, and has the phone looked at after it.
fn play_eventful_match(league: League, id: Str, phone: BrowserTab, look: fn()) {
  League { cal, quinn, sam, details, .. } = league
  quizmaster = if details.quizmaster_id == details.scorekeeper_id { sam } else { quinn }
  for step in eventful_match.split(' ') {
    (shown, earlier) = (cal.send(Server.board.of_match(id)), phone.texts(css(".plays")))
    seen = Seen.of(shown.revision)
    if Decision.from_name(step) is some(decision) {
      quizmaster.send(Server.officiating.decide(id, seen, decision, long_note))
    } else if step == "challenge" {
      cal.send(Server.officiating.challenge(id, seen, long_reason))
    } else if step == "back" {
      sam.send(Server.officiating.take_back(id, seen))
    } else if step == "correct" {
      sam.send(Server.officiating.correct(id, seen, shown.plays.size - 1, 6))
    } else {
      sam.send(Server.officiating.record(id, seen, answer_of(step)))
    }

    expect becomes_true(5s, () => phone.texts(css(".plays")) != earlier)
    look()
  }
}

fn lengthen_names(league: League, ending: Str) {
  admin = league.admin
  for team in admin.send(Server.teams.list()) {
    longer = TeamDetails { ..team.details, name: team.details.name + ending }
    _ = admin.send(Server.teams.update(team.id, Edit.of(team.details, longer)))
    for quizzer in admin.send(Server.rosters.of_team(team.id)).quizzers {
      change = Edit<rosters.QuizzerName>.of(quizzer.name, quizzer.name + ending)
      _ = admin.send(Server.rosters.rename(quizzer.id, team.id, change))
    }
  }
}

test "no seat moves, whatever happens in a match and whatever the names" {
  set_time_limit(5m)
  play(() => {
    league =
      new_league(has_rebounds: true, has_rams: each(false, true), is_sam_both: each(false, true))
    (ending, width) = each(("", 390), (" of First Presbyterian Senior High", 390), (" Lee", 360))
    lengthen_names(league, ending)
    id = started(league)
    phone = touch_phone(league.sam, id, width: width)
    seats = phone.bounding_boxes(css(".pick"))
    play_eventful_match(league, id, phone, () => {
      expect phone.bounding_boxes(css(".pick")) == seats
    })
  })
}

test "a long title, a bonus and a decided challenge leave three benches of four in view" {
  set_time_limit(2m)
  play(() => {
    is_sam_both = each(false, true)
    var league = new_league(has_rebounds: true, has_rams: true, is_sam_both: is_sam_both)
    league.details.title = "District Invitational, Senior Division, Semifinal 2"
    league.cal.send(Server.rosters.add(league.lions, "Hal"))
    id = started(league, "Abby+ Ben+ Caleb+")
    league.cal.send(Server.officiating.challenge(id, Seen.of(4), ""))
    phone = touch_phone(league.sam, id)
    if is_sam_both {
      for target in ["Let it stand", "Decide"] { phone.tap(target) }
    } else {
      league.quinn.send(Server.officiating.decide(id, Seen.of(5), :stands, ""))
    }

    expect becomes_true(5s, () => stage(phone) == "Question 4 of 20 | 70-0-0")
    expect_all_in_view(phone, 12)
    expect phone.count(css(".marks")) == 12
    expect phone.texts(css(".contributors, .earned"))
      == ["3 of 4 have scored", "Bench bonus +10", "0 of 4 have scored", "0 of 4 have scored"]
    if not is_sam_both { return }

    for target in ["End the match early", "Make it final"] { phone.tap(target) }
    expect stage(phone) == "Won by Eagles | 70-0-0"
  })
}

test "so does any title and anything that happens, up to the result" {
  set_time_limit(3m)
  play(() => {
    var league = new_league(has_rebounds: true, has_rams: true, is_sam_both: each(false, true))
    league.details.title = spelled(each(plain_words, "W"), 60, 0)
    league.details.room = spelled(plain_words, 40, 0)
    league.details.questions = 11
    id = started(league)

    // One late arrival is left unseated, so that the menu for them takes its room too.
    for name in ["Hal", "Zoe"] { league.cal.send(Server.rosters.add(league.lions, name)) }
    phone = touch_phone(league.sam, id)
    for target in ["Seat a late arrival", "Hal (Lions)"] { phone.tap(target) }
    play_eventful_match(league, id, phone, () => expect_all_in_view(phone, 12))
    expect phone.is_visible("Awaiting the result")
  })
}

// A browser scrolls to keep the top of the window still, which mustn't be done for the news.
test "no seat moves while the page is scrolled partway past the news" {
  set_time_limit(3m)
  play(() => {
    league = new_league(has_rebounds: true, has_rams: true, is_sam_both: true)
    lengthen_names(league, " of First Presbyterian Senior High")
    id = started(league)
    phone = touch_phone(league.sam, id)
    phone.scroll_by(css("h1"), 0.0, each(100.0, 130.0, 170.0))
    seats = phone.bounding_boxes(css(".pick"))
    play_eventful_match(league, id, phone, () => {
      expect phone.bounding_boxes(css(".pick")) == seats
    })
  })
}
