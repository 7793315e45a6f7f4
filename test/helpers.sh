# What the scripts in test/ and slow/ share. It has no #! line, so that it isn't run as a test.
# $PROGRAM is the built program.

plain_header=name,population,first_cases,spread,admitted_percent,margin
cover_header=$plain_header,cover_percent,cover_margin

# Takes an exit code and a command. Runs the command, and fails unless it exits with that code.
exits_with() (
  wanted=$1
  shift
  code=0
  "$@" || code=$?
  test "$code" = "$wanted"
)

# Takes a header, a row and the options, and prints the table or the list without its first line.
# The cluster can't change either, so this uses a quick one.
quick_forecast() (
  header=$1 row=$2
  shift 2
  printf '%s\n' "$header" "$row" |
    "$PROGRAM" - --slowest 100000 --fastest 100000 --batch 20 --crashes 0 "$@" 2> /dev/null |
    tail -n +2
)

# Prints how many milliseconds of processor time this shell's commands have used. Unlike the time on
# a clock, that hardly depends on the machine's load. A subshell counts from 0, so to time some
# commands, run them and then this in one.
#
# The second line of `times` has the commands' user and system time, as in `0m1.25s 0m0.04s`. It
# goes through a file because in a pipe, `times` would run in a new subshell, and print zeros.
print_processor_ms() {
  times > used
  awk -F '[ms ]+' 'NR == 2 { printf "%d", 1000 * (60 * ($1 + $3) + $2 + $4) }' used
}
