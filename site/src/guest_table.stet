// A table of a workshop's seated parties, or of its waiting ones.
import calls
import fields
import icons { Icon }
import extra/data_table { Column, column }
import widgets/dialog
import ../../share/board { Booking }
import ../../src/catalog { Poster }
import ../../src/desk { Guest }

data Row {
  name: Text,
  email: Text,
  position: Int?,
  ticket: Int,
  size: Int,
  passes: Int,
  saved_seats: Int?,
  note: Text,
}

Row is fields.Fields

fn row_for(guest: Guest) -> Row {
  Guest { place, name, email, note, .. } = guest
  Row {
    name,
    email,
    position: place.position,
    ticket: place.ticket,
    size: place.size,
    passes: place.passes,
    saved_seats: place.saved_seats,
    note,
  }
}

fn columns_for(are_seated: Bool) -> List<Column> {
  [
    column("name", "Name", cell_class: "wrap"),
    column("ticket", "Ticket", width: 76),
    column("size", "People", width: 80),
    column("position", "Position", hidden: are_seated, width: 88),
    column("passes", "Passed", hidden: are_seated, width: 84),
    column("saved_seats", "Saved", hidden: are_seated, width: 76),
    data_table.actions_column("Remove"),
  ]
}

pub view GuestTable(poster: Poster, guests: [Guest], are_seated: Bool) {
  live rows = guests.filter(it => it.place.is_seated() == are_seated).map(row_for)
  live columns = columns_for(are_seated)
  live table = data_table.table(@rows, row => "{row.ticket}", @columns, is_paged: false)

  <data_table.Table
    table={@table}
    label={if are_seated { "Coming" } else { "Waiting" }}
    empty={if are_seated { "Nobody has signed up." } else { "Nobody is waiting." }}
    class="guest-table"
  >
    view cell(row, field) {
      match field {
        "name" => <Person row={row}/>
        "actions" => if poster.stage.is_line_moving() { <RemoveButton id={poster.id} row={row}/> }
        else => "{@table.cell_text(row, field)}"
      }
    }
  </data_table.Table>
}

// The note goes under the name, since a tablet has no room for a column of them.
view Person(row: Row) {
  <div class="person">
    {row.name}
    <small class="muted">{row.email}</small>
    if not row.note.is_blank() { <span class="guest-note">{row.note}</span> }
  </div>
}

view RemoveButton(id: Str, row: Row) {
  live decision = calls.deciding_on(Booking {
    ticket: row.ticket,
    size: row.size,
    is_seated: row.position is none,
  })

  action remove() {
    skip if running

    question = "Remove {row.name}'s party of {row.size}?"
    detail = "We'll email them. The line moves at once, so this can't be undone."
    if await dialog.confirm(
      question,
      detail: detail,
      accept: "Remove party",
      is_destructive: true,
    ) {
      await Server.desk.remove(id, @decision.seen)
    }
  }

  <button
    class="ghost icon screen-only"
    aria-label="Remove {row.name}"
    data-tip="Remove"
    on.click={remove()}
  >
    <Icon name={icons.user_round_x}/>
  </button>
}
