# Makes large tables, rounds them, and checks what's printed against the input.

# Writes a table of $1 classes by $2 funds, whose amounts are of the kind $3. If $4 isn't 0, the
# classes are dealt in turn to that many groups, which are named in a last column.
make_table() {
  awk -v classes="$1" -v funds="$2" -v kind="$3" -v groups="$4" 'BEGIN {
    seed = 1
    for (fund = 1; fund <= funds; fund++) printf ",F%d", fund
    if (groups) printf ",Group"
    for (class = 1; class <= classes; class++) {
      printf "\nC%d", class
      for (fund = 1; fund <= funds; fund++) {
        seed = seed * 16807 % 2147483647
        if (kind == "varied") cents = seed % 10000000 - 100000
        if (kind == "sparse") cents = seed % 5 ? 0 : seed % 7 * 25000
        if (kind == "halves") cents = 50000
        if (kind == "small") cents = seed % 50000
        printf ",%.2f", cents / 100
      }
      if (groups) printf ",G%d", (class - 1) % groups + 1
    }
  }'
}

# The slowest table here needs about a tenth of this.
cpu_seconds=20

# Set this to 1000 to print the tables in thousands.
scale=1

round_gifts() (
  ulimit -t "$cpu_seconds"
  "$PROGRAM" --unit 1000 $option gifts.csv
)

try_table() {
  groups=${4:-0}
  if [ "$groups" = 0 ]; then option=; else option="--group-by Group"; fi
  if [ "$scale" = 1000 ]; then option="$option --in-thousands"; fi
  echo "$1 classes by $2 funds, $3, in $groups groups, at a scale of $scale"
  make_table "$1" "$2" "$3" "$groups" > gifts.csv
  round_gifts > report || { echo "it failed, or took over $cpu_seconds seconds"; exit 1; }
  awk -v funds="$2" -v unit=100000 -v scale="$scale" -f "$(dirname "$0")/check_report.awk" \
    gifts.csv report
  round_gifts | cmp - report  # A second run gives the same answer.
}
