import calls { Edit, Seen }
import server/scenarios { count_files_containing, kill, start, stored_rows, wait }
import ./main { play }
import ./parties
import ./workshop { Listing, o_clock, sample_listing }
import ./helpers/accounts { signed_in }
import ./helpers/clock { wait_until }
import ./helpers/patrons { signed_up }
import ./helpers/results { notes_in }
import ./helpers/workshops { call_off, edit_details, posted }

with scenarios

// It ends at 11:00 UTC on March 6.
fn workshop_with_notes() -> Text {
  id = posted(listing: Listing { ..sample_listing(), end_time: o_clock(11) })
  _ = (
    signed_up("ann", id, 4, note: "One wheelchair"),
    signed_up("bo", id, 4, note: "Two toddlers"),
  )
  id
}

test "a note lasts thirty days past the end, even of a canceled workshop, and only it goes" {
  set_time_limit(2m)
  play(() => {
    id = workshop_with_notes()
    wait_until("2027-03-02T09:00:00Z")
    if each(false, true) { call_off(id) }
    the_rest = (stored_rows("workshops"), stored_rows("history"))

    wait_until("2027-03-07T09:00:00Z")
    ann = signed_in("ann")
    expect ann.send(Server.parties.set_note(id, Edit.of("One wheelchair", "Two"))) fails e
      and e.kind is :invalid
    ann.send(Server.parties.delete_note(id, Seen.of("One wheelchair")))
    expect notes_in(id) == ["", "Two toddlers"]

    wait_until("2027-04-05T10:59:00Z")
    bo = signed_in("bo")
    expect notes_in(id) == ["", "Two toddlers"]
    expect bo.send(Server.parties.my_note(id)) == "Two toddlers"

    wait_until("2027-04-05T12:00:00Z")
    expect notes_in(id) == ["", ""] and bo.send(Server.parties.my_note(id)) == ""
    expect stored_rows("notes").is_empty()
    expect (stored_rows("workshops"), stored_rows("history")) == the_rest
  })
}

test "notes that fall due while the server is off go within an hour of its starting" {
  set_time_limit(2m)
  play(() => {
    id = workshop_with_notes()
    wait_until("2027-04-01T09:00:00Z")
    expect notes_in(id) == ["One wheelchair", "Two toddlers"]
    kill()
    wait_until("2027-04-10T09:01:00Z")
    start([])
    wait(1h)
    expect notes_in(id) == ["", ""]
  })
}

test "a workshop that's moved keeps its notes by its new end, when another's go" {
  set_time_limit(2m)
  play(() => {
    (moved, other) = (workshop_with_notes(), posted())
    _ = signed_up("cy", other, 1, note: "Late")
    edit_details(moved, it => { it.time_zone = "America/New_York" })
    wait_until("2027-04-05T15:59:00Z")
    expect notes_in(moved) == ["One wheelchair", "Two toddlers"] and notes_in(other) == [""]
    wait(1h)
    expect notes_in(moved) == ["", ""]
  })
}

// The reply to a rewording quotes the note, and is kept for a day in case the call is repeated.
test "a deleted note has left the data folder within three days" {
  set_time_limit(2m)
  play(() => {
    (id, ann) = (workshop_with_notes(), signed_in("ann"))
    _ = ann.send(Server.parties.set_note(id, Edit.of("One wheelchair", "Two wheelchairs")))
    expect count_files_containing("wheelchair") > 0
    ann.send(Server.parties.delete_note(id, Seen.of("Two wheelchairs")))
    wait(72h)
    expect count_files_containing("wheelchair") == 0 and count_files_containing("toddlers") > 0
  })
}
