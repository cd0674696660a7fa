// These try names as a user would, in a table that the reader then accepts or refuses.
import ./helpers { characters }
import ./sheet { quoted, refusal }

// Why a table is refused if it has these names, which are tried both as classes and as funds.
fn verdict_on(names: [Text]) -> Text {
  cells = names.map(name => quoted(name))
  as_classes = refusal("Class,A\n{cells.join(",1\n")},1")
  as_funds = refusal("Class,{cells.join(",")}\n1975{",1".repeat(names.size)}")
  for verdict in ["accepted", "has no name", "appears twice", "worked out for you"] {
    if as_classes.ends_with(verdict) and as_funds.ends_with(verdict) { return verdict }
  }

  "{as_classes}, and {as_funds}"
}

test "names that a reader can tell apart are accepted" {
  expect verdict_on(["Resume", "Résumé", "C", "C++", "1975", "1975*", "?", "—", "図書館", "🎓"])
    == "accepted"
}

test "a name can't hide behind an invisible character or its spacing" {
  expect refusal("Class,A\n1975,1\nTotal\u{200e},1").starts_with("line 3: leave out")
  expect refusal("Class,A\n1975,1\nGrand  Total,1").starts_with("line 3: leave out")
  expect refusal("Class,A,\"Grand\nTotal\"\n1975,1,1").starts_with("line 1: leave out")
  expect refusal("Class,A\n1975,1\n\u{feff}1975,1").ends_with("appears twice")
  expect refusal("Class,A\n1975,1\n\u{200e},1") == "line 3: a class has no name"
}

test "no invisible character makes a name, or makes it another name" {
  for hidden in characters("Default_Ignorable_Code_Point") {
    expect verdict_on(["{hidden} {hidden}"]) == "has no name"
    expect verdict_on(["Café", "{hidden}Cafe{hidden}\u{301} {hidden}"]) == "appears twice"
    expect verdict_on(["{hidden}Grand {hidden} To{hidden}tal"]) == "worked out for you"
    expect verdict_on(["Arts{hidden}", "Arts{hidden}2"]) == "accepted"
  }
}

test "any gap between words is the same as one space" {
  for gap in characters("White_Space") + characters("Cc") {
    expect verdict_on(["{gap}"]) == "has no name"
    expect verdict_on(["Annual Fund", "Annual{gap}{gap}Fund{gap}"]) == "appears twice"
    expect verdict_on(["Grand{gap}Total"]) == "worked out for you"
    expect verdict_on(["Artworks", "Art{gap}works"]) == "accepted"
  }
}

test "totals with a footnote mark or other punctuation aren't counted as gifts" {
  label = each("Total*", "Total :", "Total ($)", "Sub-total", "GRAND-TOTAL")
  expect refusal("Class,A\n1975,1\n{label},1")
    == "line 3: leave out \"{label}\", since the totals are worked out for you"
}

const names_of_totals: List<Text> = [
  "total", "totals", "grand total", "class total", "fund total", "total gifts", "subtotal",
  "sub total", "sum", "all classes", "all funds",
]

test "no punctuation or symbol disguises a name for totals, or makes one of a real name" {
  for at, mark in characters("P") + characters("S") + ['¹', '²'] {
    total = names_of_totals[at % names_of_totals.size]
    expect verdict_on(["{mark}{total.replace(" ", "{mark}")} {mark}"]) == "worked out for you"
    expect verdict_on(["Total{mark}Wellness"]) == "worked out for you"
    expect refusal("Class,{quoted("Total{mark}Wellness{mark}Fund{mark}")}\n1975,1") == "accepted"
    expect verdict_on(["S{mark}U{mark}M", "Totality{mark}Wellness", "Sum{mark}41"]) == "accepted"
  }
}

table Word  | text: Str     | means_totals: Bool {
  total     | "Total"       | true
  totals    | "TOTALS"      | true
  subtotal  | "Subtotal"    | true
  subtotals | "subtotals"   | true
  hidden    | "To\u{ad}tal" | true
  fund      | "Fund"        | false
  funds     | "Funds"       | false
  refund    | "Refund"      | false
  totality  | "Totality"    | false
  teetotal  | "Teetotal"    | false
  overall   | "Overall"     | false
  decade    | "1970s"       | false
}

test "a word for totals is refused anywhere in a name, but for a fund's that ends in Fund" {
  gap = each(" ", "-", ": ", "\n", " \u{200e}(")
  ending = each("", "*", " ($)")
  var names = Word.all.map(word => [word] + List<Word>())
  for first in Word.all {
    for last in Word.all {
      names.append([[first, last], [:decade, first, last], [first, :fund, last]])
    }
  }

  for words in names {
    name = words.map(word => word.text).join(gap) + ending
    has_totals = words.any(word => word.means_totals)
    message = "leave out \"{name}\", since the totals are worked out for you"
    expect refusal("Class,A\n1975,1\n\"{name}\",1")
      == if has_totals { "line 3: {message}" } else { "accepted" }
    expect refusal("Class,A,\"{name}\"\n1975,1,1")
      == if has_totals and words.last() != :fund { "line 1: {message}" } else { "accepted" }
  }
}
