import calls { Edit, Seen }
import time
import server/access_test { Customer }
import server/request_search
import server/scenarios { TestClient, anonymous, checkpoint, wait }
import server/two_worlds
import ../share/seating { Terms }
import ./account
import ./catalog
import ./desk
import ./door { LastCall }
import ./main { play }
import ./parties
import ./people
import ./posting { Details }
import ./reset
import ./workshop { Audience, Listing, o_clock, sample_listing }
import ./helpers/accounts { id_of, invited, joined, mailed_code, signed_in }
import ./helpers/on_the_day { check_in_all, make_last_call, pull_up_chairs }
import ./helpers/patrons { any_limit, booking_of, change_size, drop_out, signed_up }
import ./helpers/workshops { call_off, edit_details, posted }

// This fails if a user can see or change what's another's, or use what's only for organizers. It
// finds each export by itself, so the list has only what the app is meant to share.
test "each route keeps users apart" with scenarios {
  set_time_limit(5m)
  access_test.run(play, set_up_users, [
    :shared("/_calls/account/join"),
    :shared("/_calls/reset/*"),
    :shared("/_calls/catalog/*"),
    :shared_input("/_calls/parties/*", "id"),  // Anyone may sign up for any workshop.
  ])
}

// The test above lets a `:shared` route send anything. This one plays a scene twice, changing only
// a secret, and fails if any route then sends an outsider something different.
test "only organizers can tell what a member's email address is" with scenarios {
  set_time_limit(5m)
  two_worlds.run(play, worlds => {
    (id, admin, (bo, _)) = (posted(), signed_in("admin"), invited("bo"))
    _ = worlds.secretly_either(
      owner: admin,
      outsiders: [bo, anonymous()],
      () => admin.post_call(Server.people.invite("Ann", "ann@example.com", :patron)),
      () => admin.post_call(Server.people.invite("Ann", "amy@example.com", :patron)),
    )
    pry([bo, anonymous()], id)
    try_everything(bo, id, "Hello")
  })
}

test "only organizers can tell who has signed up" with scenarios {
  set_time_limit(5m)

  // A party of 2 is seated. A party of 6 waits, is passed by Cy, and then has seats saved for it.
  size = each(2, 6)
  two_worlds.run(play, worlds => {
    (id, ann, bo) = (posted(), joined("ann"), joined("bo"))
    _ = signed_up("di", id, 1)
    (cy, signing_up) = (joined("cy"), Server.parties.sign_up(id, any_limit, size, ""))
    _ = worlds.secretly_either(
      owner: signed_in("admin"),
      outsiders: [cy, anonymous()],
      () => ann.post_call(signing_up),
      () => bo.post_call(signing_up),
    )
    pry([cy, anonymous()], id)
    try_everything(cy, id, "Hello")
  })
}

test "only organizers can tell what a patron's note says" with scenarios {
  set_time_limit(5m)
  two_worlds.run(play, worlds => {
    (id, ann, cy) = (posted(), joined("ann"), joined("cy"))
    _ = worlds.secretly_either(
      owner: signed_in("admin"),
      outsiders: [cy, anonymous()],
      () => ann.post_call(Server.parties.sign_up(id, any_limit, 2, "Deaf")),
      () => ann.post_call(Server.parties.sign_up(id, any_limit, 2, "Late")),
    )
    pry([cy, anonymous()], id)
    try_everything(cy, id, "Hello")
  })
}

test "only organizers and its own patron can tell that a party is checked in" with scenarios {
  set_time_limit(5m)
  ticket = each(1, 2)  // The first is seated, and the second waits.
  two_worlds.run(play, worlds => {
    (id, admin, cy) = (posted_soon(30m), signed_in("admin"), joined("cy"))
    _ = (signed_up("ann", id, 2), signed_up("bo", id, 6))
    check_in_all(admin, id, [ticket])
    _ = worlds.secretly_either(
      owner: admin,
      outsiders: [cy, anonymous()],
      () => admin.post_call(Server.door.check_in(id, ticket)),
      () => admin.post_call(Server.door.undo_check_in(id, ticket)),
    )
    pry([cy, anonymous()], id)
    try_everything(cy, id, "Hello")
  })
}

test "only organizers can tell what a walk-in's name is" with scenarios {
  set_time_limit(5m)
  two_worlds.run(play, worlds => {
    (id, admin, cy) = (posted_soon(30m), signed_in("admin"), joined("cy"))
    _ = worlds.secretly_either(
      owner: admin,
      outsiders: [cy, anonymous()],
      () => admin.post_call(Server.door.add_walk_in(id, "Flo", 2)),
      () => admin.post_call(Server.door.add_walk_in(id, "Gus", 2)),
    )
    pry([cy, anonymous()], id)
    try_everything(cy, id, "Hello")
  })
}

// Posts a workshop that starts this soon, and goes on into the night.
fn posted_soon(delay: Duration) -> Text {
  starts = (Moment.checked_from_ms(checkpoint().at) else panic("that's the time now")) + delay
  (date, start_time) = (time.date(starts), time.time_of_day(starts))
  posted(listing: Listing { ..sample_listing(), date, start_time, end_time: o_clock(23) })
}

// Makes each call of the door's. It leaves this patron absent, in a workshop that's going on.
fn run_a_door(admin: TestClient, patron: TestClient, name: Str) {
  id = posted_soon(1m)
  patron.send(Server.parties.sign_up(id, any_limit, 4, ""))
  _ = admin.send(Server.door.add_walk_in(id, "A friend of {name}", 3))
  wait(1m)
  make_last_call(admin, id)

  later = posted_soon(50m)
  patron.send(Server.parties.sign_up(later, any_limit, 4, ""))
  check_in_all(admin, later, [1])
  admin.send(Server.door.undo_check_in(later, 1))
  _ = admin.send(Server.door.add_walk_in(later, "A cousin of {name}", 3))
  pull_up_chairs(admin, later, 2)
}

// The proofs say nothing of a call that panics, or of a rule that's only checked.
test "no request panics or breaks a rule" with scenarios {
  set_time_limit(5m)
  seed = u8(each(0..8))  // Each takes seconds, so this doesn't try all 128.

  // A password's link only works once, so the search can't repeat that call.
  request_search.run(play, seed, set_up_line, except: ["POST /_calls/reset/set_password"])
}

// Shows the search each kind of change, and leaves a family waiting that has been passed once.
fn set_up_line(name: Str) -> Customer {
  (id, admin) = (posted(pass_limit: 2), signed_in("admin"))
  (early, family) = (signed_up("early-{name}", id, 3), signed_up("family-{name}", id, 5))
  late = signed_up("late-{name}", id, 2)
  _ = late.send(Server.parties.set_note(id, Edit.of("", "Hello")))
  late.send(Server.parties.delete_note(id, Seen.of("Hello")))
  change_size(late, id, 1)
  drop_out(late, id)
  late.send(Server.parties.sign_up(id, any_limit, 4, ""))
  admin.send(Server.desk.remove(id, booking_of(late, id)))
  edit_details(id, it => { it.terms.seats = 7 })
  call_off(posted())
  run_a_door(admin, early, name)

  (_, clerk_id) = invited("clerk-{name}")
  admin.send(Server.people.set_role(clerk_id, :organizer))
  admin.send(Server.people.set_disabled(clerk_id, true))
  admin.send(Server.people.invite("Guest", "guest-{name}@example.com", :patron))
  admin.send(Server.people.withdraw(id_of(admin, "guest-{name}")))
  Customer { people: [early, family, late], staff: [admin] }
}

// Has each outsider make the calls that two_worlds can't find arguments for, and ask for a forecast
// at every size. Most are refused, and the refusals are compared too.
fn pry(outsiders: [TestClient], id: Str) {
  details = signed_in("admin").send(Server.posting.details(id))
  roomier = Details { ..details, terms: Terms { ..details.terms, seats: 8 } }
  for i, outsider in outsiders {
    for size in 1..=7 { _ = outsider.post_call(Server.parties.forecast(id, size)) }
    for entry in outsider.send(Server.catalog.history(id, "")).items {
      _ = outsider.post_call(Server.catalog.history(id, entry.id))
    }

    refusals = [
      outsider.post_call(Server.posting.post(details)),
      outsider.post_call(Server.posting.update(id, Edit.of(details, roomier))),
      outsider.post_call(Server.posting.cancel(id, Seen.of(details.listing))),
      outsider.post_call(Server.door.check_in(id, 1)),
      outsider.post_call(Server.door.undo_check_in(id, 1)),
      outsider.post_call(Server.door.add_walk_in(id, "Flo", 1)),
      outsider.post_call(Server.door.chairs_needed(id, 1)),
      outsider.post_call(Server.door.add_chairs(id, 1, Seen.of(1))),
      outsider.post_call(Server.door.call_last(id, Seen.of(LastCall { absent: [1], seated: [] }))),
    ]
    is_visitor = outsider.send(Server.account.my_profile()) is none
    expect refusals.all(reply => reply.status() == if is_visitor { 401 } else { 403 })

    // Anyone can get a real link, by making a spare account.
    spare: Text = "spare-{i}"
    (_, since) = (joined(spare), checkpoint())
    outsider.send(Server.reset.send_link("{spare}@example.com"))
    outsider.send(Server.reset.set_password(mailed_code(spare, since), "another-password"))
  }
}

// Makes each call that a patron can, which shows the tests above how. It leaves them signed up.
fn try_everything(patron: TestClient, id: Str, note: Str) {
  _ = patron.send(Server.parties.forecast(id, 2))
  patron.send(Server.parties.sign_up(id, any_limit, 2, ""))
  _ = patron.send(Server.parties.set_note(id, Edit.of("", note)))
  patron.send(Server.parties.delete_note(id, Seen.of(note)))
  change_size(patron, id, 1)
  drop_out(patron, id)
  patron.send(Server.parties.sign_up(id, any_limit, 2, note))
}

// What organizers may use comes after `except`, so that a route that's added later is refused too.
const only_for_admins = """
  /_calls/people/* except /_calls/people/list /_calls/people/invite /_calls/people/withdraw
  /_calls/people/set_disabled
  """

// This is called for each of two users, on one server. If the test can't make an export work, it
// prints a line to add here, and a release waits for that.
fn set_up_users(name: Str) -> Customer {
  (user, signed_out, admin) = (joined(name), joined("old-{name}"), signed_in("admin"))
  expect signed_out.post("/_calls/sign_out", "").status() == 204
  ((clerk, _), (leaver, leaver_id)) =
    (invited("clerk-{name}", :organizer), invited("left-{name}", :organizer))

  id = posted(largest_party: 6)
  try_everything(user, id, "A note from {name}")
  leaver.send(Server.parties.sign_up(id, any_limit, 1, ""))
  admin.send(Server.desk.remove(id, booking_of(leaver, id)))
  _ = admin.send(Server.posting.original(id))
  edit_details(id, it => { it.terms.seats = 8 })
  edit_details(id, it => { it.terms.largest_party = 5 })
  for audience in Audience.all.reversed() {
    edit_details(id, it => { it.listing.audience = audience })
  }

  call_off(posted())
  run_a_door(admin, user, name)
  admin.send(Server.people.invite("Guest", "guest-{name}@example.com", :patron))

  Customer {
    people: [user],
    staff: [copy admin, copy clerk],  // They may see every user's data.
    staff_only: ["/_calls/people/*", "/_calls/posting/*", "/_calls/desk/*", "/_calls/door/*"],
    refused: [(signed_out, "/_calls/account/my_name"), (clerk, only_for_admins)],
    leavers: [(leaver, admin.new_call(Server.people.set_disabled(leaver_id, true)))],
  }
}
