// A table of a workshop's seated parties, or of its waiting ones.
import calls
import fields
import icons { Icon }
import extra/data_table { Column, column }
import widgets/dialog
import widgets/toasts
import ../../share/board { Booking }
import ../../share/seating { Absence }
import ../../src/catalog { Poster }
import ../../src/desk { Guest }
import ../../src/door
import ./door_forms { Latecomer }
import ./wording

pub table Group | label: Str | if_empty: Str {
  seated        | "Coming"   | "Nobody has signed up."
  waiting       | "Waiting"  | "Nobody is waiting."
  absent        | "Absent"   | "Nobody is absent."
}

pub fn group_of(guest: Guest) -> Group {
  if guest.place.absence is not none { return :absent }
  if guest.place.is_seated() { :seated } else { :waiting }
}

data Row {
  name: Text,
  email: Text,
  position: Int?,
  ticket: Int,
  size: Int,
  passes: Int,
  saved_seats: Int?,
  note: Text,
  is_seated: Bool,
  is_checked_in: Bool,
  is_walk_in: Bool,
  absence: Absence?,
}

Row is fields.Fields

fn row_for(guest: Guest) -> Row {
  Guest { place, name, email, note, is_checked_in, is_walk_in } = guest
  Row {
    name,
    email,
    position: place.position,
    ticket: place.ticket,
    size: place.size,
    passes: place.passes,
    saved_seats: place.saved_seats,
    note,
    is_seated: place.is_seated(),
    is_checked_in,
    is_walk_in,
    absence: place.absence,
  }
}

// At the door, the positions give up their room to the buttons.
fn columns_for(group: Group, is_at_door: Bool) -> List<Column> {
  are_waiting = group is :waiting
  [
    column("name", "Name", cell_class: "wrap"),
    column("ticket", "Ticket", width: 76),
    column("size", "People", width: 80),
    column("position", "Position", hidden: not are_waiting or is_at_door, width: 88),
    column("passes", "Passed", hidden: group is :seated, width: 84),
    column("saved_seats", "Saved", hidden: not are_waiting, width: 76),
    data_table.actions_column("Actions", width: if is_at_door { 168 } else { 56 }),
  ]
}

pub view GuestTable(
  poster: Poster,
  guests: [Guest],
  group: Group,
  is_at_door: Bool = false,
  on.add_chairs: (Int, Text),
  on.come_late: Latecomer,
) {
  live rows = guests.filter(it => group_of(it) == group).map(row_for)
  live columns = columns_for(group, is_at_door)
  live table = data_table.table(@rows, row => "{row.ticket}", @columns, is_paged: false)

  <data_table.Table table={@table} label={group.label} empty={group.if_empty} class="guest-table">
    view cell(row, field) {
      match field {
        "name" => <Person
          id={poster.id}
          row={row}
          may_undo={is_at_door and not poster.board.has_had_last_call}
        />
        "actions" => <div class="guest-buttons">
          if is_at_door and not row.is_checked_in {
            <CheckInButton id={poster.id} row={row} on.come_late={on.come_late(value)}/>
          }
          if is_at_door and row.is_checked_in and group is :waiting {
            <button
              aria-label="Add chairs for {row.name}"
              on.click={on.add_chairs((row.ticket, row.name))}
            >
              "Add chairs"
            </button>
          }
          if poster.stage.is_line_moving() { <RemoveButton id={poster.id} row={row}/> }
        </div>
        else => "{@table.cell_text(row, field)}"
      }
    }
  </data_table.Table>
}

// The note goes under the name, since a tablet has no room for a column of them.
view Person(id: Str, row: Row, may_undo: Bool) {
  <div class="person">
    {row.name}
    <small class="muted">{row.email}</small>
    if not row.note.is_blank() { <span class="guest-note">{row.note}</span> }
    if row.is_checked_in or row.is_walk_in or row.absence is not none {
      <Marks id={id} row={row} may_undo={may_undo}/>
    }
  </div>
}

view Marks(id: Str, row: Row, may_undo: Bool) {
  <span class="guest-marks">
    if row.is_walk_in { <span class="badge">"Walk-in"</span> }
    if row.absence is some(loss) {
      <span class="badge danger">
        if loss is :lost_seats { "Absent, had seats" } else { "Absent, was waiting" }
      </span>
    }
    if row.is_checked_in { <span class="badge success">"Checked in"</span> }

    // This is away from Check in, so that a double tap can't undo it.
    if row.is_checked_in and may_undo {
      <button
        class="ghost small"
        aria-label="Undo check-in for {row.name}"
        on.click={await Server.door.undo_check_in(id, row.ticket)}
      >
        "Undo"
      </button>
    }
  </span>
}

view CheckInButton(id: Str, row: Row, on.come_late: Latecomer) {
  <button
    aria-label="Check in {row.name}"
    on.click={
      if row.absence is none {
        await check_in_at_once(id, row)
      } else {
        on.come_late(Latecomer { ticket: row.ticket, name: row.name, size: row.size })
      }
    }
  >
    "Check in"
  </button>
}

// One tap checks in just this row's party, and never one that's shown as absent. It may still be a
// latecomer, if last call has only just been made.
pub fn check_in_at_once(id: Str, row: Row) {
  proved require row.absence is none
  claim before Server.door.check_in(_, ticket) { ticket == row.ticket }

  if await Server.door.check_in(id, row.ticket) is some(place) {
    toasts.show(wording.arrival(row.name, place))
  }
}

view RemoveButton(id: Str, row: Row) {
  live decision =
    calls.deciding_on(Booking { ticket: row.ticket, size: row.size, is_seated: row.is_seated })

  action remove() {
    skip if running

    question = "Remove {row.name}'s party of {row.size}?"
    mail = if row.is_walk_in { "" } else { "We'll email them. " }
    detail = "{mail}The line moves at once, so this can't be undone."
    if await dialog.confirm(
      question,
      detail: detail,
      accept: "Remove party",
      is_destructive: true,
    ) {
      await Server.desk.remove(id, @decision.seen)
    }
  }

  <button
    class="ghost icon screen-only"
    aria-label="Remove {row.name}"
    data-tip="Remove"
    on.click={remove()}
  >
    <Icon name={icons.user_round_x}/>
  </button>
}
