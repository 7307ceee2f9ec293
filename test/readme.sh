#!/bin/bash
# Runs the example in README.md on the built server, and compares each reply with its comment.
set -eu
example=$(sed -n '/^```sh$/,/^```$/{/^```/!p;}' "$(dirname "$0")/../README.md")

mkdir tmp
ln -s "$PROGRAM" tmp/main
export TMPDIR=$PWD
{
  echo 'trap "kill \$server; wait" EXIT'
  sed "/^stet build$/d; s/:8080/:$PORT/" <<<"$example"
} | bash >replies

mapfile -t shown < <(sed -n 's/^# //p' <<<"$example")
mapfile -t replies < <(sed 's/^ //' replies)
if ((${#shown[@]} == 0 || ${#replies[@]} != ${#shown[@]})); then
  echo "README.md shows ${#shown[@]} replies, and there were ${#replies[@]}"
  exit 1
fi

for at in "${!shown[@]}"; do
  pattern=${shown[at]//\[/\\[}
  if [[ ${replies[at]} != ${pattern//…/*} ]]; then
    echo "README.md shows ${shown[at]}"
    echo "The reply was ${replies[at]}"
    exit 1
  fi
done
