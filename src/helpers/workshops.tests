// Posting and changing workshops as the admin, and two that have parties in them.
import calls { Edit, Seen }
import server/scenarios { TestClient }
import ../../share/seating { PassLimit, Seats, Terms }
import ../posting { Details }
import ../workshop { Listing, o_clock, sample_listing }
import ./accounts { signed_in }
import ./patrons { signed_up }

// Has the admin post a workshop, and returns its id.
pub fn posted(
  seats: Seats = 6,
  pass_limit: PassLimit = 1,
  largest_party: Seats? = none,
  listing: Listing = sample_listing(),
  time_zone: Str = "UTC",
) -> Text {
  terms = Terms { seats, pass_limit, largest_party }
  signed_in("admin").send(Server.posting.post(Details { listing, time_zone, terms }))
}

pub fn edit_details(id: Str, make_edit: fn(edit Details)) {
  admin = signed_in("admin")
  saved = admin.send(Server.posting.details(id))
  var edited = copy saved
  make_edit(edit edited)
  _ = admin.send(Server.posting.update(id, Edit.of(saved, edited)))
}

pub fn call_off(id: Str) {
  admin = signed_in("admin")
  admin.send(Server.posting.cancel(id, Seen.of(admin.send(Server.posting.details(id)).listing)))
}

// It runs from 10:00 to 11:00 on March 6, with 10 seats. Ann, Bo, Cy, Di and Ed sign up in that
// order, as far as the sizes go.
pub fn workshop_with(sizes: [Seats], notes: [Str] = [], pass_limit: PassLimit = 1) -> Text {
  id = posted(seats: 10, pass_limit: pass_limit, listing: Listing {
    ..sample_listing(),
    end_time: o_clock(11),
  })

  for i, size in sizes {
    _ = signed_up(["ann", "bo", "cy", "di", "ed"][i], id, size, note: notes.get(i) else "")
  }

  id
}

pub data FullWorkshop { id: Text, ann: TestClient, bo: TestClient, cy: TestClient, di: TestClient }

// Six seats. Ann's 4 and Bo's 2 have them, and Cy's 5 and Di's 2 are waiting.
pub fn full_workshop(pass_limit: Int = 1) -> FullWorkshop {
  id = posted(seats: 6, pass_limit: pass_limit)
  (ann, bo) = (signed_up("ann", id, 4), signed_up("bo", id, 2))
  (cy, di) = (signed_up("cy", id, 5, note: "One wheelchair"), signed_up("di", id, 2))
  FullWorkshop { id, ann, bo, cy, di }
}
