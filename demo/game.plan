run ./game.sh {language} {shadows} {subtitles}
env SAVE_MODE={save}
ready "Main menu ready"
timeout 2s
watch 200ms

option language  en de ja
option shadows   off low ultra
option subtitles off small large
option save      local cloud none

forbid language=ja subtitles=off  # There's no Japanese voice track.
forbid shadows=ultra save=none    # Ultra shadows need somewhere to keep their cache.
