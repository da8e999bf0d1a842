#!/bin/sh
# Follows README.md's recipe for a backup, word for word, wherever the store is and whatever has the
# backup's name already.
set -eu
. "$(dirname "$0")/helpers.sh"
umask 0

recipe=$(backup_recipe)

# Each way that db can lead to the store in hidden/real.
as_folder() { mv hidden/real db; }
as_link() { ln -s hidden/real db; }
as_absolute_link() { ln -s "$PWD/hidden/real" db; }
as_two_links() { ln -s real hidden/current; ln -s hidden/current db; }

# Each thing that can be in the backup's place.
earlier_backup() { sh -c "$recipe"; "$PROGRAM" db add stock 1; }
empty_folder() { mkdir backup; }
plain_file() { echo mine > backup; }
link_to_folder() { mkdir other; ln -s other backup; }
link_to_store() { ln -s db backup; }
broken_link() { ln -s other backup; }

# Goes to a new folder, and makes a store there that has a table, a log and a feed.
start() {
  cd "$(mktemp -d "$top/case.XXXXXX")"
  mkdir -m 700 hidden
  "$PROGRAM" hidden/real init
  "$PROGRAM" hidden/real --log-limit 0 put stock counter 7
  "$PROGRAM" hidden/real add stock 3 --feed q --from 1 > /dev/null
  $1
}

everything() { ls -liAR --full-time .; }

top=$PWD
for place in as_folder as_link as_absolute_link as_two_links; do
  for mode in 700 750 755; do
    start $place
    chmod $mode db/.
    sh -c "$recipe" || fail "$place: the recipe failed"

    # Nothing that happens to the store reaches the backup.
    "$PROGRAM" db delete stock
    for file in db/*; do echo damaged > "$file"; done
    [ "$("$PROGRAM" backup scan)" = 'stock counter 10' ] || fail "$place: the backup isn't separate"
    [ "$("$PROGRAM" backup feeds)" = 'q 1' ] || fail "$place: the backup has lost a position"

    # Only its owner could reach the store through a link into hidden.
    [ $place = as_folder ] && allowed=$mode || allowed=700
    [ $((0$(stat -c %a backup) & ~0$allowed)) = 0 ] || fail "$place, $mode: the backup is less private"
  done

  for obstacle in earlier_backup empty_folder plain_file link_to_folder link_to_store broken_link; do
    start $place
    $obstacle
    before=$(everything)
    ! sh -c "$recipe" 2> /dev/null || fail "$place, $obstacle: the recipe succeeded"
    [ "$(everything)" = "$before" ] || fail "$place, $obstacle: something was changed"
  done

  # It copies nothing until a writer has had its turn.
  start $place
  flock --close db sh -c '(sh -c "$1"; : > finished) & sleep 0.3; [ ! -e backup/manifest ]' - "$recipe" \
    || fail "$place: the recipe didn't wait for a writer"
  timeout 60 sh -c 'until [ -e finished ]; do sleep 0.01; done'
done
