// The door's table of seated, waiting or absent parties. It's like the roster's, but the positions
// give up their room to the buttons.
import extra/data_table
import ../../src/catalog { Poster }
import ../../src/desk { Guest }
import ./check_in { CheckInButton, UndoButton }
import ./guest_table { Buttons, Group, Person, columns_for, group_of, row_id }

pub view DoorTable(
  poster: Poster,
  guests: [Guest],
  group: Group,
  on.add_chairs: Guest,
  on.come_late: Guest,
) {
  live rows = guests.filter(it => group_of(it) == group)
  live columns = columns_for(group, shows_positions: false, buttons_width: 168)
  live table = data_table.table(@rows, row_id, @columns, is_paged: false)

  <data_table.Table table={@table} label={group.label} empty={group.if_empty} class="guest-table">
    view cell(guest, field) {
      match field {
        // Undo is away from Check in, so that a double tap can't reach it.
        "name" => <Person guest={guest}>
          if not poster.board.has_had_last_call { <UndoButton id={poster.id} guest={guest}/> }
        </Person>
        "actions" => <Buttons poster={poster} guest={guest}>
          if not guest.is_checked_in {
            <CheckInButton id={poster.id} guest={guest} on.come_late={on.come_late(guest)}/>
          } else if group is :waiting {
            <button aria-label="Add chairs for {guest.name}" on.click={on.add_chairs(guest)}>
              "Add chairs"
            </button>
          }
        </Buttons>
        else => "{@table.cell_text(guest, field)}"
      }
    }
  </data_table.Table>
}
