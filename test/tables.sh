# Makes large tables, rounds them, and checks what's printed against the input.
# awk's numbers are floats, but these sums of cents are small enough to be exact.

# Writes a table of $1 classes by $2 funds, whose amounts are of the kind $3. If $4 isn't 0, the
# classes are dealt in turn to that many groups, which are named in a last column.
make_table() {
  awk -v classes="$1" -v funds="$2" -v kind="$3" -v groups="$4" 'BEGIN {
    seed = 1
    for (fund = 1; fund <= funds; fund++) printf ",F%d", fund
    if (groups) printf ",Group"
    for (class = 1; class <= classes; class++) {
      printf "\nC%d", class
      for (fund = 1; fund <= funds; fund++) {
        seed = seed * 16807 % 2147483647
        if (kind == "varied") cents = seed % 10000000 - 100000
        if (kind == "sparse") cents = seed % 5 ? 0 : seed % 7 * 25000
        if (kind == "halves") cents = 50000
        if (kind == "small") cents = seed % 50000
        printf ",%.2f", cents / 100
      }
      if (groups) printf ",G%d", (class - 1) % groups + 1
    }
  }'
}

# Checks the report in the file $3 against the table of $1 funds in the file $2. A row goes by its
# class's name, or for a subtotal its group's. A rounded figure of 1 stands for $scale dollars.
check_report() {
  awk -v funds="$1" -v unit=100000 -v scale="$scale" '
    function cents(text) { gsub(/[,+]/, "", text); return sprintf("%.0f", text * 100) + 0 }
    function refuse(why) { print why " in row " row ", column " column; exit 1 }
    function add_gift(row) { exact[row, column] += gift; exact[row, funds + 1] += gift }
    function label_of(row) {
      if (row ~ /^G/) return row " total"
      if ((row in group_of) && group_of[row] ~ /^G/ && size[group_of[row]] == 1) {
        return row " (" group_of[row] ")"
      }
      return row
    }
    FNR == NR {
      if (FNR == 1) next
      group = split($0, cells, ",") > funds + 1 ? cells[funds + 2] : "alone " FNR
      class = cells[1]
      if (!size[group]) groups[++group_count] = group
      members[group, ++size[group]] = class
      group_of[class] = group
      for (column = 1; column <= funds; column++) {
        gift = cents(cells[column + 1])
        add_gift(class); add_gift(group); add_gift("Total")
      }
      next
    }
    /^([CG][0-9]+|Total) / {
      labels[++lines] = substr($0, 1, index($0, "  ") - 1)
      for (column = 1; column <= funds + 1; column++) {
        amount = cents($(NF - funds - 1 + column))
        if (is_second_table) moved[$1, column] = amount
        else rounded[$1, column] = amount * scale
      }
      if ($1 == "Total") is_second_table = 1
    }
    END {
      for (at = 1; at <= group_count; at++) {
        group = groups[at]
        for (member = 1; member <= size[group]; member++) order[++rows] = members[group, member]
        if (size[group] > 1) order[++rows] = group
      }
      order[++rows] = "Total"
      if (lines != 2 * rows) refuse("a line is missing or extra")
      for (at = 1; at <= rows; at++) for (column = 1; column <= funds + 1; column++) {
        row = order[at]
        label = label_of(row)
        if (labels[at] != label || labels[rows + at] != label) refuse("the wrong label")
        figure = rounded[row, column]
        move = moved[row, column]
        if (figure % unit != 0) refuse("not a multiple")
        if (figure - move != exact[row, column]) refuse("the wrong move")
        if (move >= unit || move <= -unit) refuse("moved too far")
        if (column <= funds) across[row] += figure
        else if (across[row] != figure) refuse("the wrong row total")
        if (row in group_of) {
          down[group_of[row], column] += figure
          down["Total", column] += figure
        } else if (down[row, column] != figure) refuse("the wrong subtotal or column total")
      }
      column = funds + 1
      away_from_zero = exact[row, column] < 0 ? -moved[row, column] : moved[row, column]
      if (2 * away_from_zero > unit || 2 * away_from_zero <= -unit) refuse("not the nearest total")
    }' "$2" "$3"
}

# The slowest table here needs about a tenth of this.
cpu_seconds=20

# Set this to 1000 to print the tables in thousands.
scale=1

round_gifts() (
  ulimit -t "$cpu_seconds"
  "$PROGRAM" --unit 1000 $option gifts.csv
)

try_table() {
  groups=${4:-0}
  if [ "$groups" = 0 ]; then option=; else option="--group-by Group"; fi
  if [ "$scale" = 1000 ]; then option="$option --in-thousands"; fi
  echo "$1 classes by $2 funds, $3, in $groups groups, at a scale of $scale"
  make_table "$1" "$2" "$3" "$groups" > gifts.csv
  round_gifts > report || { echo "it failed, or took over $cpu_seconds seconds"; exit 1; }
  check_report "$2" gifts.csv report
  round_gifts | cmp - report  # A second run gives the same answer.
}
