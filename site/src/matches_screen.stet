// The first screen has the matches that are under way, those to come, and the results.
import ../../src/account
import ../../src/matches { MatchSummary }
import ./layout { Shell }
import ./match_forms { NewMatch }
import ./match_words { duty_label, progress, teams_line, when_and_where }

// `before` picks a page of older results.
view MatchesScreen(before: Text? = none) at "/" in Shell {
  live overview = await Server.matches.overview(before)
  live is_organizer = await Server.account.is_organizer()
  var is_scheduling = false

  <title>"Matches"</title>
  <header>
    <h1>"Matches"</h1>
    if @is_organizer {
      <button class="primary" on.click={@is_scheduling = true}>"Schedule a match"</button>
    }
  </header>
  if before is none {
    if [@overview.playing, @overview.scheduled, @overview.results].all(it => it.is_empty()) {
      if @is_organizer {
        <FirstSteps/>
      } else {
        <p class="empty">"No matches have been scheduled yet."</p>
      }
    }
    <Group title="Under way" listed={@overview.playing}/>
    <Group title="Coming up" listed={@overview.scheduled}/>
  }
  <Group title="Results" listed={@overview.results}/>
  <nav class="row">
    if before is not none { <a href="/">"Latest matches"</a> }
    if @overview.older is some(older) { <a class="end" href="/?before={older}">"Older results"</a> }
  </nav>
  if @is_scheduling { <NewMatch on.close={@is_scheduling = false}/> }
}

view FirstSteps() {
  <ol class="first-steps tiles">
    <li class="card">
      <a href="/people">"Invite your people"</a>
      <p>"Coaches, scorekeepers and quizmasters each need an account. Quizzers don't."</p>
    </li>
    <li class="card">
      <a href="/teams">"Add the teams"</a>
      <p>"Name a coach for each. You or the coach can then list its quizzers."</p>
    </li>
    <li class="card">
      <strong>"Schedule a match"</strong>
      <p>"Choose its teams and officials. They start it when the benches are ready."</p>
    </li>
  </ol>
}

view Group(title: Str, listed: [MatchSummary]) {
  if listed.is_empty() { return }

  <section aria-label={title}>
    <h2>{title}</h2>
    <div class="tiles">
      for summary in listed { <MatchTile summary={summary}/> }
    </div>
  </section>
}

pub view MatchTile(summary: MatchSummary) {
  <a
    class="card tile"
    href="/matches/{summary.id}"
    aria-label="{summary.title}: {teams_line(summary)}"
  >
    <div class="heading">
      <strong>{summary.title}</strong>
      <small class="muted">{when_and_where(summary)}</small>
    </div>
    for position, side in summary.sides {
      <div class="side side-{position}" class.behind={summary.phase is :final and not side.leads}>
        <span>{side.name}</span>
        if summary.phase != :scheduled { <b class="number">"{side.score}"</b> }
      </div>
    }
    <div class="row badges">
      if summary.phase != :scheduled {
        <span
          class="badge"
          class.success={summary.phase is :playing and not summary.has_open_challenge}
          class.warning={summary.has_open_challenge}
        >
          {progress(summary)}
        </span>
      } else if not summary.has_officials {
        <span class="badge warning">"Needs officials"</span>
      }
      if summary.phase != :final {
        for duty in summary.my_duties key duty {
          <span class="badge primary">{duty_label(duty)}</span>
        }
      }
    </div>
  </a>
}
