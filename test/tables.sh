# Makes large tables, rounds them, and checks what's printed against the input.

# Writes a table of $1 classes by $2 funds, whose amounts are of the kind $3. If $4 isn't 0, the
# classes are dealt in turn to that many groups, which are named in a last column.
make_table() {
  awk -v classes="$1" -v funds="$2" -v kind="$3" -v groups="$4" 'BEGIN {
    seed = 1
    for (fund = 1; fund <= funds; fund++) printf ",F%d", fund
    if (groups) printf ",Group"
    for (class = 1; class <= classes; class++) {
      printf "\nC%d", class
      for (fund = 1; fund <= funds; fund++) {
        seed = seed * 16807 % 2147483647
        if (kind == "varied") cents = seed % 10000000 - 100000
        if (kind == "sparse") cents = seed % 5 ? 0 : seed % 7 * 25000
        if (kind == "halves") cents = 50000
        if (kind == "small") cents = seed % 50000
        printf ",%.2f", cents / 100
      }
      if (groups) printf ",G%d", (class - 1) % groups + 1
    }
  }'
}

# Runs the program with the arguments after $1, and stops it after $1 seconds of CPU time.
round_within() (
  ulimit -t "$1"
  shift
  "$PROGRAM" "$@"
)

# try_table CLASSES FUNDS KIND [--groups COUNT] [--in-thousands] [--cpu-seconds LIMIT]
#
# It runs in a subshell, so that no call's settings reach the next.
try_table() (
  echo "try_table $*"
  classes=$1 funds=$2 kind=$3
  shift 3
  groups=0 scale=1 options="--unit 1000"
  cpu_seconds=20  # The slowest table that's tried needs about a tenth of this.
  while [ $# -gt 0 ]; do
    case $1 in
      --groups) groups=$2 options="$options --group-by Group"; shift 2 ;;
      --in-thousands) scale=1000 options="$options --in-thousands"; shift ;;
      --cpu-seconds) cpu_seconds=$2; shift 2 ;;
      *) echo "try_table has no option $1"; exit 1 ;;
    esac
  done

  make_table "$classes" "$funds" "$kind" "$groups" > gifts.csv
  if ! round_within "$cpu_seconds" $options gifts.csv > report; then
    echo "it failed, or took over $cpu_seconds seconds"
    exit 1
  fi

  awk -v funds="$funds" -v unit=100000 -v scale="$scale" -f "$(dirname "$0")/check_report.awk" \
    gifts.csv report

  # A second run gives the same answer.
  round_within "$cpu_seconds" $options gifts.csv | cmp - report
)
