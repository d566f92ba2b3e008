// Scenes that measure the scorekeeper's phone, and so run in Chromium.
import calls { Seen }
import test_tabs { BoundingBox, BrowserTab, css }
import server/scenarios { becomes_true }
import ./league { League }
import ./main { play }
import ./officiating { started }
import ./people { id_of }
import ./plays { Answer, Decision, Ruling }
import ./projector { inside_of, is_within, long_note, long_reason }
import ./rebounds { rebounding_league, stage }
import ./rosters
import ./scorekeeping { rule }

with scenarios, test_tabs

fn phone_at(league: League, id: Str) -> BrowserTab {
  phone = league.sam.open_tab("/matches/{id}")
  phone.resize(390, 800)
  phone
}

// With no scrolling, the question, the benches and the buttons are all between the two bars, none
// covers another, and each quizzer is large enough to tap.
fn expect_all_in_view(phone: BrowserTab, quizzers: Int) {
  (bar, nav) = (phone.bounding_box(css(".shell > header")), phone.bounding_box(css("nav")))
  top = bar.y + bar.height
  view = BoundingBox { x: 0.0, y: top, width: 390.0, height: nav.y - top }
  parts = phone.bounding_boxes(css("h1, .state, .bench, .desk"))
  for i, part in parts {
    expect is_within(part, view) and not parts[..i].any(other => other.overlaps(inside_of(part)))
  }

  picks = phone.bounding_boxes(css(".pick"))
  expect picks.size == quizzers and picks.all(pick => pick.height >= 40.0)
  expect not phone.overflows_horizontally(css("html, .bench, .desk, .desk button"))
}

// A bench that moved as a rebound opened would put another quizzer under the scorekeeper's thumb.
fn expect_still(phone: BrowserTab, earlier: [BoundingBox]) {
  for side, bench in phone.bounding_boxes(css(".bench")) { expect is_within(bench, earlier[side]) }
}

test "on a phone, a second rebound has all eleven quizzers, the question and the buttons in view" {
  play(() => {
    league = rebounding_league(has_rams: true)
    phone = phone_at(league, started(league))
    benches = phone.bounding_boxes(css(".bench"))
    for name in ["Abby", "Eli"] { rule(phone, name, "Wrong") }
    expect stage(phone) == "Question 1 of 20 | Rebound for Rams | 0-0-0"
    expect_all_in_view(phone, 11)
    expect_still(phone, benches)
    rule(phone, "Hope", "Right")
    expect stage(phone) == "Question 2 of 20 | 0-0-10"
    expect_all_in_view(phone, 11)
    expect_still(phone, benches)
  })
}

test "three benches of four stay in view after any ruling, with or without rebounds" {
  set_time_limit(2m)
  play(() => {
    var league = rebounding_league(has_rams: true)
    league.details.has_rebounds = each(true, false)

    // One who is both officials has a button for the result as well.
    league.details.quizmaster_id = id_of(league.admin, "sam")
    id = started(league, "Abby+ Ben+ Caleb+ Abby+ Abby+ Abby+ Eli- none Eli- none Hope+ Ian+ Eli-")
    league.cal.send(Server.rosters.add(league.lions, "Josephine"))
    phone = phone_at(league, id)
    phone.click("Seat a late arrival")
    phone.click("Josephine (Lions)")
    expect_all_in_view(phone, 12)

    (ruling, decision) =
      each(("Wrong", Decision.overturned), ("Right", :overturned), ("Right", :thrown_out))
    rule(phone, "Jude", ruling)
    league.cal.send(Server.officiating.challenge(id, Seen.of(16), long_reason))
    league.sam.send(Server.officiating.decide(id, Seen.of(17), decision, long_note))
    expect becomes_true(5s, () => phone.count(css(".latest .remark")) == 2)
    expect_all_in_view(phone, 12)
  })
}
