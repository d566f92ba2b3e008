// A team's quizzers, to read or to change.
import avatar { Avatar }
import calls
import editing { Draft }
import icons { Icon }
import extra/sortable { Sortable }
import widgets/dialog
import ../../src/rosters { ListedQuizzer, ShownRoster }

pub view Roster(team_id: Text, roster: ShownRoster) {
  if roster.quizzers.is_empty() {
    <p class="empty">"This team has no quizzers yet."</p>
  } else if roster.may_change {
    <p class="muted">
      "Whoever is playing is seated when a match starts. Drag them into the order that they sit."
    </p>
    <SeatingOrder team_id={team_id} quizzers={roster.quizzers}/>
  } else {
    <ul class="list roster">
      for quizzer in roster.quizzers {
        <li>
          <div class="quizzer">
            <Name quizzer={quizzer}/>
            if not quizzer.is_playing { <span class="badge">"Sitting out"</span> }
          </div>
        </li>
      }
    </ul>
  }
  if roster.may_change { <NewQuizzer team_id={team_id}/> }
}

view Name(quizzer: ListedQuizzer) {
  <Avatar class="wide-only" name={quizzer.name}/>
  <span class="name">{quizzer.name}</span>
}

view SeatingOrder(team_id: Text, quizzers: [ListedQuizzer]) {
  // A move shows at once, and goes back if it can't be saved.
  live in_order = {
    var listed: List<ListedQuizzer> = copy quizzers
    for call in Server.rosters.move.pending {
      moved = listed.remove(listed.find_where(it => it.id == call.args.id) else continue)
      listed.insert(listed.find_where(it => it.id == call.args.before_id) else listed.size, moved)
    }

    listed
  }

  <Sortable
    class="roster"
    label="Quizzers"
    items={@in_order}
    id={quizzer => quizzer.id}
    name={quizzer => quizzer.name}
    by_handle_only={true}
    on.move={Server.rosters.move(value.id, team_id, value.before)}
  >
    view row(quizzer) { <QuizzerRow team_id={team_id} quizzer={quizzer}/> }
  </Sortable>
}

view QuizzerRow(team_id: Text, quizzer: ListedQuizzer) {
  live decision = calls.deciding_on(quizzer.name)
  live is_playing =
    Server.rosters.set_playing.pending_for(quizzer.id)?.is_playing else quizzer.is_playing
  var is_renaming = false

  if @is_renaming {
    <Renaming team_id={team_id} quizzer={quizzer} on.close={@is_renaming = false}/>
    return
  }

  <div class="quizzer">
    <Name quizzer={quizzer}/>
    <label>
      <input
        type="checkbox"
        role="switch"
        aria-label="{quizzer.name} is playing"
        checked={@is_playing}
        on.change={Server.rosters.set_playing(quizzer.id, team_id, checked)}
      />
      "Playing"
    </label>
    <button class="ghost icon" aria-label="Rename {quizzer.name}" on.click={@is_renaming = true}>
      <Icon name={icons.pencil}/>
    </button>
    <button
      class="ghost icon"
      aria-label="Remove {quizzer.name}"
      on.click={
        if await dialog.confirm("Remove {quizzer.name}?", accept: "Remove", is_destructive: true) {
          await Server.rosters.remove(quizzer.id, team_id, @decision.seen)
        }
      }
    >
      <Icon name={icons.x}/>
    </button>
  </div>
}

view Renaming(team_id: Text, quizzer: ListedQuizzer, on.close) {
  var draft = Draft.of(quizzer.name)

  <form
    class="row"
    edits={edit @draft}
    key={quizzer.id}
    on.submit={
      await Server.rosters.rename(quizzer.id, team_id, form)
      on.close()
    }
  >
    <div><input aria-label="Name" value={edit @draft} required autofocus/></div>
    <button class="primary">"Save"</button>
    <button type="button" on.click={on.close()}>"Cancel"</button>
  </form>
}

view NewQuizzer(team_id: Text) {
  <form
    class="row"
    on.submit={
      await Server.rosters.add(team_id, form)
      form.reset()
    }
  >
    <div>
      <input
        name="name"
        aria-label="New quizzer"
        placeholder="A quizzer's name"
        required
        autocomplete="off"
      />
    </div>
    <button class="primary">"Add quizzer"</button>
  </form>
}
