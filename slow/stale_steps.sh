#!/bin/sh
# Adds steps that ignore a stale screen to copies of the project, one at a time, and expects
# `stet prove` to refuse each for that reason. A step that checks its screen has to be accepted.
# It takes a few minutes, so run it by hand after changing how matches are saved.
cd "$(dirname "$0")/.." || exit
scratch=$(mktemp -d) || exit
trap 'rm -rf "$scratch"' EXIT
status=0

# Takes what the step does, the file that it goes in, and what the prover has to say. The step
# itself is on standard input.
plant() {
  rm -rf "$scratch/copy" && mkdir "$scratch/copy" || exit
  cp -R package.stet proofs saved share site src "$scratch/copy" || exit
  { echo; cat; } >>"$scratch/copy/src/$2"
  (cd "$scratch/copy" && stet prove) >"$scratch/said" 2>&1
  if grep -q "$3" "$scratch/said"; then
    echo "ok: a step that $1"
  else
    echo "FAILED: for a step that $1, stet prove didn't say: $3"
    cat "$scratch/said"
    status=1
  fi
}

# What the prover says if the claim on this way of writing to a match is the only one that fails.
unproved() {
  line=$(grep -n "^claim before Matches.$1(" src/main.stet | cut -d: -f1)
  echo "the claim at src/main.stet:$line isn't proved"
}

plant "takes no revision" officiating.stet "$(unproved put)" <<'END'
export mutation planted(edit db: State, edit tx: Tx, id: Text) {
  var current = access.match_to_play(db, access.author(tx), id, :record)
  current.sheet.record(none)
  save(edit db, id, current)
}
END

plant "goes on after its check has failed" officiating.stet "$(unproved put)" <<'END'
export mutation planted(edit db: State, edit tx: Tx, id: Text, revision: Seen<Int>) {
  var current = access.match_to_play(db, access.author(tx), id, :decide)
  current.sheet.decide(Verdict { decision: :stands, quizmaster_id: tx.user_id, note: "" })
  revision.check_unchanged(current.revision) catch _ {}
  save(edit db, id, current)
}
END

plant "checks something else, in another file" schedule.stet "$(unproved put)" <<'END'
export mutation planted(edit db: State, edit tx: Tx, id: Text, entries: Seen<Int>) {
  var current = access.match_to_play(db, access.author(tx), id, :finish)
  current.sheet.finish()
  entries.check_unchanged(current.sheet.plays.size)
  current.revision += 1
  db.put_match(id, current)
}
END

plant "deletes a result unseen" schedule.stet "$(unproved remove)" <<'END'
export mutation planted(_: Staff, edit db: State, edit tx: Tx, id: Text) {
  saved = access.match_to_arrange(db, access.author(tx), id)
  if not saved.sheet.has_open_challenge() { db.remove_match(id) }
}
END

plant "makes up its revision" officiating.stet "breaks a .claim never uses Seen.of" <<'END'
export mutation planted(edit db: State, edit tx: Tx, id: Text) {
  var current = access.match_to_play(db, access.author(tx), id, :take_back)
  current.sheet.take_back()
  seen = Seen.of(current.revision)
  save_if_seen(edit db, id, current, seen)
}
END

plant "edits the table itself" officiating.stet "error: .*readonly" <<'END'
export mutation planted(edit db: State, edit tx: Tx, id: Text) {
  var current = access.match_to_play(db, access.author(tx), id, :record)
  current.sheet.record(none)
  current.revision += 1
  _ = db.matches.update(id, saved => { saved = copy current })
}
END

plant "checks its screen" officiating.stet "^prove: passed" <<'END'
export mutation planted(edit db: State, edit tx: Tx, id: Text, revision: Seen<Int>) {
  var current = access.match_to_play(db, access.author(tx), id, :record)
  current.sheet.record(none)
  save_if_seen(edit db, id, current, revision)
}
END

exit $status
