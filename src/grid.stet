// Draws a reader's meetings and entries as a web page that prints one month to a sheet.
import markup
import time { Date, YearMonth }
import ./dates { Span, minute_text }
import ./occurrence { Occurrence }
import ./pattern { Weekday }
import ./slot { Slot }

const style: Html = embed "grid_style.html"

pub fn page(title: Str, occurrences: [Occurrence], window: Span) -> Html {
  by_date = list_by_date(occurrences, window)
  months = window.first.year_month().through(window.last.year_month())
  sheets = months.map(month => sheet(title, month, by_date, window))
  """
    <!doctype html>
    <html lang="en">
    <meta charset="utf-8">
    <title>{title}</title>
    {style}{sheets}</html>

    """
}

// Puts each occurrence under each of its published days. A day keeps the order that they came in.
fn list_by_date(occurrences: [Occurrence], window: Span) -> Map<Date, List<read Occurrence>> {
  var by_date = Map<Date, List<read Occurrence>>()
  for occurrence in occurrences {
    published = occurrence.when.span().overlap(window) else continue
    for date in published.dates() { by_date.get_or_insert(date, []).push(occurrence) }
  }

  by_date
}

fn sheet(
  title: Str,
  month: YearMonth,
  by_date: Map<Date, List<read Occurrence>>,
  window: Span,
) -> Html {
  blank: Html = "<td class='outside'></td>"
  var cells = List.filled(month.first_day().weekday() - 1, blank), legend = Map<Text, Html>()
  for date in month.first_day().through(month.last_day()) {
    var paragraphs = List<Html>()
    if by_date.get(date) is some(occurrences) {
      for occurrence in occurrences {
        paragraphs.push(paragraph(occurrence))
        if occurrence.about is :series(name, sentence) {
          _ = legend.get_or_insert_by(name, () => legend_item(occurrence.title, sentence))
        }
      }
    }

    // A day that wasn't published is shaded, so that it doesn't look free.
    cells.push(
      if window.has(date) {
        "<td><b>{date.day}</b>{paragraphs}</td>"
      } else {
        "<td class='outside'>{date.day}</td>"
      }
    )
  }

  cells.grow_to(cells.size.round_up(7), blank)
  headings = Weekday.all.map(heading)
  weeks = cells.chunks(7).map(week)
  name = time.month_names[month.month - 1]
  """
    <section>
    <header><h1>{name} {month.year}</h1>{coverage(month, window)}<p>{title}</p></header>
    <table>
    <thead><tr>{headings}</tr></thead>
    {weeks}</table>
    <ul>{legend.values()}</ul>
    </section>

    """
}

// Printing tends to drop the shading, so a month that's only partly published says so in words.
fn coverage(month: YearMonth, window: Span) -> Html {
  (first, last) = (max(window.first, month.first_day()), min(window.last, month.last_day()))
  if first == month.first_day() and last == month.last_day() { return "" }

  days = if first == last { "{first.day}" } else { "{first.day} to {last.day}" }
  "<p>Shows {days} {time.month_names[month.month - 1]} only.</p>"
}

fn heading(weekday: Weekday) -> Html { "<th>{weekday.title}</th>" }

fn week(cells: [Html]) -> Html { "<tr>{cells.list()}</tr>\n" }

fn paragraph(occurrence: Occurrence) -> Html {
  hours = if occurrence.when is :timed(slot) { hours_prefix(slot) } else { "" }
  place: Html = if occurrence.place.is_empty() { "" } else { "<small>{occurrence.place}</small>" }
  match occurrence.status {
    :as_planned => "<p>{hours}{occurrence.title}{place}</p>"
    :extra => "<p>{hours}{occurrence.title} <i>(extra)</i>{place}</p>"
    :moved => "<p>{hours}{occurrence.title} <i>(moved)</i>{place}</p>"
    :cancelled => "<p><s>{hours}{occurrence.title}</s> <i>(cancelled)</i></p>"
  }
}

fn hours_prefix(slot: Slot) -> Text {
  weekday = Weekday.all[slot.local_date.weekday() - 1]
  day = if slot.local_date == slot.date { "" } else { "{weekday.title} " }
  "{day}{minute_text(slot.local_start)}–{minute_text(slot.local_end)} "
}

fn legend_item(title: Str, sentence: Str) -> Html { "<li><b>{title}:</b> {sentence}</li>" }
