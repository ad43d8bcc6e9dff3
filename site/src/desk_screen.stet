// The organizers' table of workshops.
import fields
import icons { Icon }
import locale
import time
import extra/data_table { DataTable, column }
import widgets/tabs
import ../../src/catalog { Poster }
import ../../src/desk { Period, Summary }
import ./layout { Shell }

data Row {
  id: Text,
  title: Text,
  is_canceled: Bool,
  when: Moment,  // This is the time on the library's clock, as though that were in UTC.
  date: Text,
  room: Text,
  seats: Int,
  taken: Int,
  saved: Int,
  waiting: Int,
  attended: Int?,
  no_shows: Int?,
}

Row is fields.Fields

fn row_for(summary: Summary) -> Row {
  Poster { id, listing, stage, board, .. } = summary.poster
  Row {
    id,
    title: listing.title,
    is_canceled: stage is :canceled,
    when: listing.date.at(listing.start_time),
    date: locale.date(listing.date),
    room: listing.room,
    seats: board.terms.seats,
    taken: board.taken_seats(),
    saved: board.saved_seats(),
    waiting: board.waiting().sum(it => it.size),
    attended: summary.turnout?.attended,
    no_shows: summary.turnout?.no_shows,
  }
}

view DeskScreen(edit period: Period = :upcoming) at "/desk" in Shell {
  live summaries = await Server.desk.workshops(@period)

  <title>"Organizer's desk"</title>
  <header>
    <h1>"Organizer's desk"</h1>
    <a class="button primary" href="/desk/new"><Icon name={icons.plus}/>"Post a workshop"</a>
  </header>
  <tabs.Tabs
    id="period"
    aria-label="Period"
    items={Period.all}
    selected={@period}
    on.select={@period = value}
  >
    view label(tab) {
      if tab is :upcoming { "Coming up" } else { "Past" }
    }
  </tabs.Tabs>
  <tabs.Panel id="period">
    <WorkshopTable summaries={@summaries} period={@period}/>
  </tabs.Panel>
}

view WorkshopTable(summaries: [Summary], period: Period) {
  live columns = [
    column("title", "Workshop", cell_class: "wrap"),
    // The search reads the date that's shown. It would move `when` to the device's zone.
    column("when", "When", cell_class: "desk-when", searchable: false, also_shows: ["date"]),
    column("attended", "Attended", hidden: period is :upcoming),
    column("no_shows", "No-shows", hidden: period is :upcoming),
    column("room", "Room", cell_class: "wrap"),
    column("seats", "Seats"),
    column("taken", "Taken"),
    column("saved", "Saved"),
    column("waiting", "People waiting"),
  ]
  live table = data_table.table(summaries.map(row_for), row => row.id, @columns)

  <DataTable
    table={@table}
    label="Workshops"
    empty="There are no workshops here yet."
    class="desk-table"
  >
    view cell(row, field) {
      match field {
        "title" => {
          <a class="row-link" href="/desk/{row.id}">{row.title}</a>
          if row.is_canceled { " " <span class="badge danger">"Canceled"</span> }
        }
        "when" => {
          <span>"{row.date},"</span>
          " "
          <span>{locale.time(time.time_of_day(row.when))}</span>
        }
        "attended" if row.attended is none => <span class="muted">"Not recorded"</span>
        else => "{@table.cell_text(row, field)}"
      }
    }
  </DataTable>
}
