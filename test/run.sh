#!/bin/sh
# Takes the built program, $PROGRAM, through an editor's day. It runs in an empty folder.
set -eu

printf 'Stop the press. Wear gloves.\n' > en
printf 'Arrêtez la presse. Portez des gants.\n' > fr
"$PROGRAM" book create en fr | grep -q 'in 2 pairings'
"$PROGRAM" book jump en 2 | grep -q 'fr 2: Portez des gants.'
"$PROGRAM" book export fr | cmp - fr
test "$("$PROGRAM" book check)" = ok
