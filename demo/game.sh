#!/bin/sh
# Stands in for a small horror game. It has two bugs for the runner to find.
language=$1 shadows=$2 subtitles=$3

echo "Loading the cellar ($language, $shadows shadows, $subtitles subtitles, $SAVE_MODE saves)"
if [ "$language" = ja ] && [ "$subtitles" = large ]; then
  echo 'The glyph atlas is full.' >&2
  ulimit -c 0
  kill -SEGV $$
fi

if [ "$shadows" = ultra ] && [ "$SAVE_MODE" = cloud ]; then
  echo 'Waiting for the shader cache to sync...'
  exec sleep 600
fi

echo 'chapter 1' > "$HOME/save.dat"
echo 'Main menu ready'
exec sleep 600
