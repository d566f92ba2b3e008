// The lists of matches: those under way, those to come, and the results.
import time
import server/backend { User }
import ./access { Duty, Member }
import ./sheet { Phase }
import ./state { Match, State }

pub data SideScore { key team_id: Text, name: Text, score: Int, leads: Bool }

pub data MatchSummary {
  key id: Text,
  title: Text,
  day: time.Date,
  starts: time.TimeOfDay,
  room: Text,
  phase: Phase,
  sides: List<SideScore>,
  asked: Int,
  questions: Int,
  is_tied: Bool,
  has_open_challenge: Bool,
  has_officials: Bool,
  my_duties: List<Duty>,
}

// `older` is what to pass as `before` for the next page of results, if there is one.
pub data Overview {
  playing: List<MatchSummary>,
  scheduled: List<MatchSummary>,
  results: List<MatchSummary>,
  older: Text?,
}

const results_per_page = 20

export query overview(user: User, db: State, before: Text?) -> Overview {
  member = access.viewer(user)
  results = access.matches_in(db, member, :final)
    .reversed()
    .page(before else "", results_per_page, (id, saved) => summary(db, member, id, saved))

  Overview {
    playing: summaries(db, member, :playing),
    scheduled: summaries(db, member, :scheduled),
    results: results.items,
    older: results.next,
  }
}

// A team's matches, from the latest.
export query of_team(user: User, db: State, team_id: Text) -> List<MatchSummary> {
  member = access.viewer(user)
  var listed =
    access.matches_of(db, member, team_id).map(((id, saved)) => summary(db, member, id, saved))
  listed.sort_by(it => (it.day, it.starts))
  listed.reversed()
}

fn summaries(db: State, member: Member, phase: Phase) -> List<MatchSummary> {
  access.matches_in(db, member, phase)
    .to_list()
    .map(((id, saved)) => summary(db, member, id, saved))
}

pub fn summary(db: State, member: Member, id: Str, saved: Match) -> MatchSummary {
  var sides = List<SideScore>()
  for side, team_id in saved.sheet.team_ids {
    sides.push(SideScore {
      team_id,
      name: access.team(db, member, team_id).name,
      score: saved.sheet.tally(side).score(),
      leads: saved.sheet.leads(side),
    })
  }

  MatchSummary {
    id,
    title: saved.title,
    day: saved.day,
    starts: saved.starts,
    room: saved.room,
    phase: saved.sheet.phase,
    sides,
    asked: sheet.count_asked(saved.sheet.plays),
    questions: saved.sheet.questions,
    is_tied: saved.sheet.is_tied(),
    has_open_challenge: saved.sheet.has_open_challenge(),
    has_officials: saved.has_officials(),
    my_duties: Duty.all.filter(duty => access.has_duty(db, member, saved, duty)),
  }
}
