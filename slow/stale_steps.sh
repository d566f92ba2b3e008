#!/bin/sh
# Adds steps that ignore a stale screen to copies of the project, one at a time, and expects
# `stet prove` to refuse each for that reason. A step that checks its screen has to be accepted.
# It takes a few minutes, so run it by hand after changing how matches are saved.
cd "$(dirname "$0")/.." || exit
scratch=$(mktemp -d) || exit
trap 'rm -rf "$scratch"' EXIT
status=0

# Takes what the step does, the file that it goes in, and what the prover has to say. The step
# itself is on standard input.
plant() {
  rm -rf "$scratch/copy" && mkdir "$scratch/copy" || exit
  cp -R package.stet proofs saved share site src "$scratch/copy" || exit
  { echo; cat; } >>"$scratch/copy/src/$2"
  (cd "$scratch/copy" && stet prove) >"$scratch/said" 2>&1
  if grep -q "$3" "$scratch/said"; then
    echo "ok: a step that $1"
  else
    echo "FAILED: for a step that $1, stet prove didn't say: $3"
    cat "$scratch/said"
    status=1
  fi
}

plant "takes no revision" officiating.stet "^prove: NOT READY" <<'END'
export mutation planted(edit db: State, edit tx: Tx, id: Text) {
  var current = access.match_to_play(db, access.author(tx), id, :record)
  current.sheet.record(none)
  save(edit db, id, current)
}
END

plant "checks its screen" officiating.stet "^prove: passed" <<'END'
export mutation planted(edit db: State, edit tx: Tx, id: Text, revision: Seen<Int>) {
  var current = access.match_to_play(db, access.author(tx), id, :record)
  current.sheet.record(none)
  save_if_seen(edit db, id, current, revision)
}
END

exit $status
