#!/bin/sh
# Runs the built program, $PROGRAM, with a helper that's a shell script and one that doesn't exist.
set -e

cat > helper.sh <<'END'
echo '{"type":"hello","topics":["hover"]}'
while read -r line; do
  case $line in
    *'"ask"'*) echo '{"type":"answer","id":1,"suggestions":[{"title":"'"$1"'"}]}' ;;
  esac
done
END

"$PROGRAM" --deadline 1m --helper "shell=sh helper.sh 'a noun'" --helper gone=./missing > out <<'END'
{"type":"open","doc":"d","version":1,"text":"cat"}
{"type":"ask","id":7,"doc":"d","topic":"hover"}
END

cat out
grep -qF '{"type":"helper","name":"gone","event":"down"' out
test "$(grep '"reply"' out)" = '{"type":"reply","id":7,"status":"done","result":{"version":1,"answered":["shell"],"missing":["gone"],"suggestions":[{"title":"a noun","edits":[],"from":["shell"]}]}}'
