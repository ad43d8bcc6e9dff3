// The roster's table of seated, waiting or absent parties, and the parts that the door's shares.
import calls
import icons { Icon }
import extra/data_table { Column, Width, column }
import widgets/dialog
import ../../src/catalog { Poster }
import ../../src/desk { Guest }

pub table Group | label: Str | if_empty: Str {
  seated        | "Coming"   | "Nobody has signed up."
  waiting       | "Waiting"  | "Nobody is waiting."
  absent        | "Absent"   | "Nobody is absent."
}

pub fn group_of(guest: Guest) -> Group {
  if guest.place.absence is not none { return :absent }
  if guest.place.is_seated() { :seated } else { :waiting }
}

pub fn columns_for(group: Group, shows_positions: Bool, buttons_width: Width) -> List<Column> {
  are_waiting = group is :waiting
  [
    column("name", "Name", cell_class: "wrap"),
    column("place.ticket", "Ticket", width: 76),
    column("place.size", "People", width: 80),
    column("place.position", "Position", hidden: not (are_waiting and shows_positions), width: 88),
    column("place.passes", "Passed", hidden: group is :seated, width: 84),
    column("place.saved_seats", "Saved", hidden: not are_waiting, width: 76),
    data_table.actions_column("Actions", width: buttons_width),
  ]
}

pub fn row_id(guest: Guest) -> Text { "{guest.place.ticket}" }

// Shows those of the guests who are in this group.
pub view RosterTable(poster: Poster, guests: [Guest], group: Group) {
  live rows = guests.filter(it => group_of(it) == group)
  live columns = columns_for(group, shows_positions: true, buttons_width: 56)
  live table = data_table.table(@rows, row_id, @columns, is_paged: false)

  <data_table.Table table={@table} label={group.label} empty={group.if_empty} class="guest-table">
    view cell(guest, field) {
      match field {
        "name" => <Person guest={guest}/>
        "actions" => <Buttons poster={poster} guest={guest}/>
        else => "{@table.cell_text(guest, field)}"
      }
    }
  </data_table.Table>
}

// The note goes under the name, since a tablet has no room for a column of them. `children` is
// drawn beside the badge of a party that's checked in.
pub view Person(guest: Guest, children: view() = view() {}) {
  <div class="person">
    {guest.name}
    <small class="muted">{guest.email}</small>
    if not guest.note.is_blank() { <span class="guest-note">{guest.note}</span> }
    if guest.is_checked_in or guest.is_walk_in or guest.place.absence is not none {
      <span class="guest-marks">
        if guest.is_walk_in { <span class="badge">"Walk-in"</span> }
        if guest.place.absence is some(loss) {
          <span class="badge danger">
            if loss is :lost_seats { "Absent, had seats" } else { "Absent, was waiting" }
          </span>
        }
        if guest.is_checked_in {
          <span class="badge success">"Checked in"</span>
          children()
        }
      </span>
    }
  </div>
}

// `children` comes before Remove.
pub view Buttons(poster: Poster, guest: Guest, children: view() = view() {}) {
  <div class="guest-buttons">
    children()
    if poster.stage.is_line_moving() { <RemoveButton id={poster.id} guest={guest}/> }
  </div>
}

view RemoveButton(id: Str, guest: Guest) {
  live decision = calls.deciding_on(guest.place.booking())

  action remove() {
    skip if running

    question = "Remove {guest.name}'s party of {guest.place.size}?"
    mail = if guest.is_walk_in { "" } else { "We'll email them. " }
    detail = "{mail}The line moves at once, so this can't be undone."
    if await dialog.confirm(
      question,
      detail: detail,
      accept: "Remove party",
      is_destructive: true,
    ) {
      await Server.desk.remove(id, @decision.seen)
    }
  }

  <button
    class="ghost icon screen-only"
    aria-label="Remove {guest.name}"
    data-tip="Remove"
    on.click={remove()}
  >
    <Icon name={icons.user_round_x}/>
  </button>
}
