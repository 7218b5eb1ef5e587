#!/bin/sh
# Adds the package to a new program, and runs the README's examples there. They have no claims of
# their own, so if any is proved, the package has made its own proofs an importer's job.
set -eu

package=$PWD
app=$(mktemp -d)
trap 'rm -rf "$app"' EXIT

stet new "$app" tool empty
cd "$app"
stet add "$package" freight/ladders

prove_main() {
  verdict=$(stet prove 2>&1) || { echo "$verdict"; exit 1; }
  if echo "$verdict" | grep '^Proved'; then
    echo "an importer has to prove the package's claims: is there a proved require on a pub function?"
    exit 1
  fi

  if echo "$verdict" | grep 'warning'; then
    echo "an importer gets a warning"
    exit 1
  fi
}

# Takes the example's number, and what it should print.
try_example() {
  awk -v wanted="$1" '/^```/ { inside = /stet/ && ++seen == wanted; next } inside' \
    "$package/README.md" > src/main.stet
  prove_main

  printed=$(stet run)
  if [ "$printed" != "$2" ]; then
    echo "the README's example $1 printed: $printed"
    exit 1
  fi
}

try_example 1 "route 7, bid row 0: 340000 t at 2410"
try_example 2 "at 45, quote 1 lapsed
at 60, ask source 0 to resend"
try_example 3 "row 0: 170000 t at 2410
row 0: empty
ask source 0 to resend"

# The compiler can't tell that these batches' sources are in range.
cat > src/main.stet <<'END'
import freight/ladders { Desk, Message, TimedMessage }

fn main() {
  var desk = Desk(routes: 1, sources: 1)
  sources = Env.args().filter_map(arg => arg.to_int())
  plain = sources.map(source => Message { source, number: 1, event: :heartbeat })
  timed = sources.map(source => TimedMessage { source, number: 2, event: :heartbeat })
  Console.print("{desk.receive_all(plain)} {desk.receive_all_timed(timed)}")
}
END
prove_main
