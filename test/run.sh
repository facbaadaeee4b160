#!/bin/sh
# Tests the output and exit codes of the built program, $PROGRAM. It runs in an empty folder.
set -eu

# Runs a command, saves what it prints in the files out and err, and checks its exit code.
expect_exit() {
  expected_code=$1
  shift
  code=0
  "$@" > out 2> err || code=$?
  if [ "$code" != "$expected_code" ]; then
    echo "$*: expected exit code $expected_code, but got $code: $(cat err)"
    exit 1
  fi
}

expect_text() {
  grep -qF -- "$2" "$1" || { echo "expected '$2' in $1, but got: $(cat "$1")"; exit 1; }
}

cat > plan <<END
box panel ceiling door
supply in panel
cable A from panel to ceiling cores 2+E
cable B from ceiling to door cores 2+E
switch entry in door
lamp hall in ceiling by entry
END
expect_exit 0 "$PROGRAM" plan
expect_text out '2+E  ok'

sed 's/door cores 2+E/door cores 1+E/' plan > short
expect_exit 1 "$PROGRAM" short
expect_text out 'TOO FEW: lacks 1 core'

# The drawing never replaces the plan, however the plan was given.
cp plan kept
ln -s plan link
expect_exit 2 "$PROGRAM" - --svg plan < plan
expect_text err 'would overwrite the plan'
expect_exit 2 "$PROGRAM" link --svg plan
expect_text err 'would overwrite the plan'
cmp plan kept
expect_exit 2 "$PROGRAM" - --svg plan <> plan
cmp plan kept
expect_exit 2 sh -c 'cat plan | "$PROGRAM" - --svg plan'
expect_text err "isn't named .svg: 'plan'"
cmp plan kept
cp plan kept.svg
expect_exit 0 "$PROGRAM" - --svg kept.svg < plan
expect_text kept.svg '<svg'

# Nor does it replace the file that the list is going to.
expect_exit 2 "$PROGRAM" plan --svg out
expect_text err 'would overwrite the list'

# That goes for each way of opening either file, and each name that it has, even one that ends in .svg.
# Any other .svg is replaced.
cp plan kept-plan
ln -s list list-link
ln plan plan-twin
touch list
ln list list-twin
ln -s plan plan.svg
ln list list.svg
for input in 'plan' 'link' '- < plan' '- <> plan' '- <&3' '/dev/stdin < plan' '/dev/fd/3'; do
  for output in '> list' '>> list' '1<> list'; do
    for svg in plan ./plan link plan-twin plan.svg /dev/fd/3 \
      list ./list list-link list-twin list.svg /dev/stdout other.svg; do
      (echo '# a title'; cat kept-plan) > plan
      : > list
      echo 'an old drawing' > other.svg
      command="exec 3< plan; read -r title <&3; \"\$PROGRAM\" $input --svg $svg $output"
      if [ $svg = other.svg ]; then
        expect_exit 0 sh -c "$command"
        expect_text other.svg '</svg>'
        expect_text list 'Box door'
      else
        expect_exit 2 sh -c "$command"
        expect_text err 'would overwrite the'
        cmp list /dev/null
      fi
      tail -n +2 plan | cmp - kept-plan
    done
  done
done

# Only the name as it's given counts, wherever a link leads.
echo 'an old drawing' > other.svg
ln -s other.svg shortcut
expect_exit 2 "$PROGRAM" plan --svg shortcut
expect_text err "isn't named .svg: 'shortcut'"
expect_text other.svg 'an old drawing'
cmp out /dev/null
ln -s kept shortcut.svg
expect_exit 0 "$PROGRAM" plan --svg shortcut.svg
expect_text kept '</svg>'

# A device or a pipe holds nothing that could be lost.
expect_exit 0 sh -c '"$PROGRAM" plan --svg /dev/null > /dev/null'
"$PROGRAM" plan --svg /dev/stdout | cat > both
expect_text both '</svg>'
expect_text both 'Box door'
mkfifo pipe
timeout 20 cat pipe > piped &
expect_exit 0 "$PROGRAM" plan --svg pipe
wait $!
expect_text piped '</svg>'

expect_exit 2 "$PROGRAM" missing
expect_text err 'no such file or folder'

expect_exit 0 "$PROGRAM" --help
expect_text out usage

# Whatever it prints, it exits with 3 if that can't be written, and says so.
for arguments in '--help' '-h' 'plan --help' 'plan' 'short' 'plan --svg /dev/stdout'; do
  for output in '> /dev/full' '>&-' '1< /dev/null'; do
    expect_exit 3 sh -c "\"\$PROGRAM\" $arguments $output"
    expect_text err 'houseboat: '
  done
done

# A corridor of $1 boxes with a fitting in each, cables with the options $2, watts of $3 and the power $4.
corridor() {
  boxes=$(seq -f 'b%g' -s ' ' "$1")
  printf '%s\n' "box $boxes" 'supply in b1' 'switch s in b1' "lamp l in $boxes by s" "watts l $3" "power $4"
  for to in $(seq 2 "$1"); do echo "cable c$to from b$((to - 1)) to b$to $2"; done
}

# The largest numbers give a loss that's beyond 64 bits, and it's still exact.
corridor 400 'length 10000 size 0.75' 10000 '0.01 fuse 0.01 drop 0.01' > largest
expect_exit 1 "$PROGRAM" largest --svg largest.svg
expect_text out 'b400  37240000000000.00  372400000000000000.00  TOO DIM'
expect_text out 'load 400000000.00 A, fuse 0.01 A: OVERLOADED'

# The search works with the largest loss that can be allowed.
corridor 30 'length 10000' 5000 '10000 fuse 16 drop 100' > longest
expect_exit 0 timeout 20 "$PROGRAM" longest
expect_text out 'b30  9992.50    99.93  ok'

# With the return doubled all the way, each drop is three quarters of what it was.
(echo 'double return'; sed 's/length/cores 3+E &/' largest) > doubled
expect_exit 1 "$PROGRAM" doubled --svg doubled.svg
expect_text out 'b400  27930000000000.00  279300000000000000.00  TOO DIM'

# The search works with the largest limit then too.
(echo 'double return'; sed 's/length/cores 3+E &/' longest) > doubled
expect_exit 1 timeout 20 "$PROGRAM" doubled
expect_text out 'ok, return doubled'
echo "houseboat: size not given for $(seq -f 'c%g' -s ', ' 2 30)" | cmp - err

# With just one fitting, the cables are all alike and most choices tie. It gives up in good time.
corridor 30 'length 1' 20 '12 fuse 10' | sed 's/^lamp .*/lamp l in b30 by s/' > hardest
expect_exit 0 timeout 20 "$PROGRAM" hardest
expect_text out 'There are too many sizes'
