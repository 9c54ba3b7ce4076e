#!/bin/sh
# Runs the built program on real folders whose modes deny it access.
set -eu
. "$(dirname "$0")/helpers.sh"

# Modes only bind root once it has given up the right to ignore them.
if [ "$(id -u)" = 0 ]; then
  unprivileged='setpriv --bounding-set=-dac_override,-dac_read_search,-fowner'
  mkdir -m 0 shut
  if ! $unprivileged sh -c '! ls shut' 2> /dev/null; then
    echo "root can't give up its rights here" > "$SKIP_FILE"
    exit 0
  fi
  printf '#!/bin/sh\nexec %s "%s" "$@"\n' "$unprivileged" "$PROGRAM" > freshrun
  chmod +x freshrun
  PROGRAM=$PWD/freshrun
fi

fresh 'a folder that may not be listed' site/a.csv site/private/b.csv
chmod 0 site/private
run 0 'current noise/result-0001' 'may not search site/private,' -i 'site/**/*.csv' sh -c '
  test "$*" = site/a.csv && sleep 1.2' calc '{files:site/**/*.csv}'
test "$(wc -l < log)" = 1 || fail 'it was logged more than once'
chmod 755 site/private

for mode in 555 600 311 0; do
  fresh "a result whose folders have mode $mode" rooms.csv site/plan.txt noise/result-0001/maps/a
  ln -s "$PWD/site" noise/result-0001/maps/site
  chmod 555 site
  chmod $mode noise/result-0001/maps noise/result-0001
  run 0 'current noise/result-0002' 'removed noise/result-0001' --keep 1 -i rooms.csv true
  test "$(ls noise/.freshrun | xargs)" = 'lock scratch' || fail 'something was left'
  test "$(stat -c %a site)" = 555 && test -f site/plan.txt || fail "the link's target was changed"
  chmod 755 site
done

# Only root can set this one up.
fresh "someone else's folder in a result" rooms.csv noise/result-0001/maps/a noise/result-0002/a
if chown 65534 noise/result-0001/maps 2> /dev/null; then
  run 0 'current noise/result-0003' "can't remove noise/result-0001: " --keep 1 -i rooms.csv true
  logged 'access is denied' && logged 'removed noise/result-0002' || fail 'the log is wrong'
  run 0 'current noise/result-0004' '' -i rooms.csv true
  chown -R "$(id -u)" noise
  run 0 'current noise/result-0005' 'removed noise/result-0001' --keep 9 -i rooms.csv true
fi
