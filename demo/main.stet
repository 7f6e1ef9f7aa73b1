// Checks a clinic's records, in which a few people have a tall person's height and a short person's
// arm span, and then some invoices, in which one total is a cent off and a few values are missing.
import outliers { Report }
import random

fn print_report(title: Str, names: [Str], rows: [List<F64?>], report: Report) {
  Console.print("{title}: {report.core.size} of {rows.size} rows are in the core")
  Console.print("  center: {describe(names, report.center.map(value => some(value)))}")
  for plane in report.planes { Console.print("  plane: {plane.equation(names)}") }
  for outlier in report.outliers {
    causes = outlier.contributions.first_items(2)
      .map(cause => { "{names[cause.column]} {(100.0 * cause.share).round()}%" })

    Console.print("  row {outlier.row}: {describe(names, rows[outlier.row])}")
    Console.print("    distance {outlier.distance.round_to(1)}, from {causes.join(" and ")}")
    for suspect in outlier.suspects {
      (name, expected) = (names[suspect.column], suspect.expected.round_to(2))
      Console.print(
        "    suspect {name}: expected {expected}, at distance {suspect.distance.round_to(1)}"
      )
    }

    if outlier.suspects.is_empty() { Console.print("    no single value accounts for it") }
  }

  for gap in report.estimates {
    Console.print("  gap in row {gap.row}: {names[gap.column]} is about {gap.value.round_to(2)}")
  }
}

fn describe(names: [Str], values: [F64?]) -> Text {
  List
    .filled_by(names.size, column => {
      if values[column] is some(value) {
        "{names[column]} {value.round_to(2)}"
      } else {
        "no {names[column]}"
      }
    })
    .join(", ")
}

fn patients() -> List<List<F64>> {
  var rng = random.new(1), rows = List<List<F64>>()
  for _ in 0..97 {
    height = 170.0 + 10.0 * rng.normal()
    span = height + 2.0 * rng.normal()
    pulse = 70.0 + 8.0 * rng.normal()
    rows.push([height.round(), span.round(), pulse.round()])
  }

  rows + [[180.0, 161.0, 72.0], [179.0, 160.0, 66.0], [181.0, 163.0, 75.0]]
}

fn invoices() -> List<List<F64?>> {
  var rng = random.new(2), rows = List<List<F64?>>()
  for _ in 0..40 {
    goods = (80.0 + 15.0 * rng.normal()).round()
    shipping = (9.0 + 2.0 * rng.normal()).round_to(2)
    rows.push([goods, shipping, 1.2 * goods + shipping])
  }

  rows[17][2] = rows[17][2].map(total => total + 0.01)

  // The last of these could only add up with a shipping charge below 0.
  rows + [[80.0, none, 105.5], [90.0, none, none], [80.0, none, 89.0]]
}

fn main() {
  people = patients()
  strict_report = outliers.find(people, 0.1, :false_alarm_rate(0.001))
  print_report(
    "Patients",
    ["height", "span", "pulse"],
    people.map(row => row.map(value => some(value))),
    strict_report,
  )

  bills = invoices()
  print_report(
    "Invoices",
    ["goods", "shipping", "total"],
    bills,
    outliers.find_with_gaps(bills, 0.1),
  )
}
