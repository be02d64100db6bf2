#!/bin/sh
# Runs each command of the built program, $PROGRAM, on 400 accident years of 25-digit amounts.
set -eu

# Prints the edition with $1 accident years. $2 is the last digit of its very first figure.
edition() {
  awk -v years="$1" -v digit="$2" 'BEGIN {
    print "# Running totals as of " 1599 + years
    printf "Accident year\\Age"
    for (age = 1; age <= years; age++) printf ",%d", age
    print ""
    for (row = 0; row < years; row++) {
      printf "%d", 1600 + row
      for (age = 1; age <= years; age++) {
        if (row + age > years) printf ","
        else printf ",9007199254740993%08d%d", age * 1000 + row, (row == 0 && age == 1) ? digit : 0
      }
      print ""
    }
  }'
}

edition 400 0 > earlier
edition 401 7 > later

"$PROGRAM" inspect earlier > out
grep -q '^Figures: *80200$' out

"$PROGRAM" records earlier > out
[ "$(wc -l < out)" -eq 80201 ]

"$PROGRAM" convert earlier --to yearly > yearly
"$PROGRAM" convert - --to running --csv < yearly > restored
cmp earlier restored

"$PROGRAM" compare yearly later --records changes > out
[ "$(grep -c ',rewritten,' changes)" -eq 2 ]
[ "$(grep -c ',new,' changes)" -eq 401 ]
[ "$(grep -o '[0-9]\*' out)" = '7*' ]

# The two payments changed by 7, up and down.
"$PROGRAM" compare yearly later --rounding 7 --records changes > out
[ "$(grep -c ',rounding,' changes)" -eq 2 ]
[ "$(grep -o '[0-9][*~]' out)" = '7~' ]
grep -q '^No earlier payment changed by more than 7\.$' out
"$PROGRAM" compare yearly later --rounding 6.99 --records - > changes
[ "$(grep -c ',rewritten,' changes)" -eq 2 ]

# Each accident year's running total as one lump. Only the oldest differs from its payments' sum.
awk -F, 'NR == 1 { print } NR == 2 { print $1 ",1+" }
  NR > 2 { for (i = NF; $i == ""; i--); print $1 "," $i (NR == 3 ? 1 : "") }' earlier > lumped
"$PROGRAM" compare yearly lumped --show yearly > out
[ "$(grep -c '[0-9][*?]' out)" -eq 1 ]
grep -q '^1600 .*1\*$' out

# Right-aligned with no headings, so that every row but the first starts with #N/A.
awk -F, 'NR == 1 { print } NR > 2 {
  for (i = 3; i < NR; i++) printf "#N/A,"
  sub(/^[0-9]*,/, ""); sub(/,*$/, ""); print
}' earlier > bare
"$PROGRAM" convert bare --to running --csv --layout right --first-year 1600 > restored 2> err
cmp earlier restored
[ "$(grep -c headings err)" -eq 1 ]

# Spaced with no corner, headings set left and figures right, and an empty column for the future first.
awk -F, 'NR == 1 { print; next } {
  printf "%4s  %-32s", NR == 2 ? "" : $1, NR == 2 ? 401 : ""
  for (i = 401; i >= 2; i--) printf NR == 2 ? "%-32s" : "%30s  ", $i
  print ""
}' earlier > spaced
"$PROGRAM" convert spaced --to running --csv | sed 's/,401$//; 3,$s/,$//' > restored
cmp earlier restored

# Prints the edition with $1 accident years by calendar year, each paying 1 a year. The oldest $2 are
# a Prior row, which restarts if $3 is 1.
with_prior() {
  awk -v years="$1" -v held="$2" -v restarts="$3" 'BEGIN {
    print "# Running totals as of " 1599 + years
    printf "Accident year\\Calendar year"
    for (year = held; year < years; year++)
      printf ",%d%s", 1600 + year, (year == held && !restarts) ? " & prior" : ""
    printf "\n%d & prior", 1599 + held
    for (year = held; year < years; year++) {
      if (restarts && year == held) printf ",000"
      else printf ",%d", held * (year - held) + (restarts ? 0 : held * (held + 3) / 2)
    }
    print ""
    for (row = held; row < years; row++) {
      printf "%d", 1600 + row
      for (year = held; year < years; year++) printf ",%s", year < row ? "" : year - row + 1
      print ""
    }
  }'
}

# All but ten accident years move into the Prior row, and nothing is rewritten.
for restarts in 0 1; do
  with_prior 400 1 "$restarts" > detailed
  with_prior 401 391 "$restarts" > folded
  "$PROGRAM" convert detailed --to yearly | "$PROGRAM" convert - --to running --csv > restored
  cmp detailed restored

  "$PROGRAM" compare detailed folded --records changes > out
  [ "$(grep -c ',unchanged,' changes)" -eq $((54 - restarts)) ]
  [ "$(grep -c ',dropped,' changes)" -eq "$restarts" ]
  [ "$(grep -c ',new,' changes)" -eq 11 ]
  [ "$(wc -l < changes)" -eq 66 ]
  [ "$(grep -c '[0-9][*?]' out)" -eq 0 ]
done

# With no terminal, a question stops the command before it prints anything.
code=0
printf '5 7\n6\n' | "$PROGRAM" records - > out 2> err || code=$?
[ "$code" -eq 3 ]
[ ! -s out ]
grep -q -- '--layout' err
