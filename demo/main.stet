// A report from 2020 cites the department /Sales/EMEA. This finds out what became of it.

import pathtime { History, Period, Whereabouts }
import time

fn on(date: Str) -> Moment {
  (time.Date.parse(date) else panic("{date} is a date")).start_of_day()
}

fn company() -> History {
  var history = History.new()
  for path in ["/Sales", "/Sales/EMEA", "/Sales/EMEA/Nordics", "/Sales/Retail", "/Overseas"] {
    _ = history.create(on("2019-01-01"), path)
  }

  history.move(on("2022-07-01"), "/Sales/EMEA", "/Overseas")
  history.remove(on("2023-01-01"), "/Sales/Retail")

  // A different department takes the old path.
  _ = history.create(on("2024-01-01"), "/Sales/EMEA")

  // This change came to light late.
  history.rename(on("2023-04-01"), "/Overseas", "International")
  history
}

fn describe_period(period: Period) -> Text {
  until = period.until else return "since {time.date(period.from)}"
  "{time.date(period.from)} to {time.date(until)}"
}

fn describe_whereabouts(whereabouts: Whereabouts) -> Text {
  match whereabouts {
    :lives_at(path) => "is now {path}"
    :removed(removal) => "was closed on {time.date(removal.at)}"
    :not_yet_created => "doesn't exist yet"
  }
}

fn main() {
  history = company()
  (reported, today) = (on("2020-06-30"), on("2025-01-01"))
  for path in ["/Sales/EMEA", "/Sales/Retail", "/Sales/Online"] {
    if history.follow(path, reported, today) is some(found) {
      Console.print("The report's {path} {describe_whereabouts(found.whereabouts)}.")
    } else {
      Console.print("The report's {path} didn't exist at the time.")
    }
  }

  Console.print("\nThe paths of Nordics:")
  nordics = history.resolve("/Sales/EMEA/Nordics", reported) else panic("it was created in 2019")
  for span in history.paths(nordics) {
    Console.print("  {span.path}, {describe_period(span.period)}")
  }

  Console.print("\nUnder Sales since 2022:")
  sales = history.resolve("/Sales", reported) else panic("it was created in 2019")
  for descendant in history.under(sales, Period { from: on("2022-01-01") }) {
    for period in descendant.periods {
      path = history.path_at(descendant.item, period.from) else panic("it existed then")
      Console.print("  {path} (item {Int(descendant.item)}), {describe_period(period)}")
    }
  }
}
