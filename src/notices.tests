import server/scenarios { TestClient, checkpoint, kill, last_as_reply, set_peer, start, wait }
import ../share/line { Line, full_line }
import ../share/seating { Terms }
import ./desk
import ./main { play }
import ./workshop { Listing, o_clock, sample_listing, sample_workshop }
import ./helpers/accounts { signed_in }
import ./helpers/clock { wait_until_start }
import ./helpers/patrons { booking_of, change_size, drop_out, signed_up }
import ./helpers/results { mail_after, subjects_after }
import ./helpers/workshops { call_off, edit_details, full_workshop, posted }

with scenarios

test "a patron is mailed when they get in, when seats are saved for them, and if they're removed" {
  play(() => {
    full = full_workshop()
    expect mail_after(() => drop_out(full.bo, full.id))
      == ["cy: Nobody can pass your party now", "di: Your whole party has seats"]

    removing = Server.desk.remove(full.id, booking_of(full.ann, full.id))
    expect mail_after(() => signed_in("admin").send(removing))
      == ["ann: An organizer has removed your party"]

    // This seats Cy, who is looking at the screen.
    expect mail_after(() => change_size(full.cy, full.id, 4)).is_empty()
  })
}

test "a subject has its news and the title, with a run of spaces as one" {
  play(() => {
    id = posted(seats: 6, listing: Listing {
      ..sample_listing("Sock  Puppets"),
      end_time: o_clock(11),
    })

    patrons =
      [("ann", 4), ("bo", 2), ("cy", 5), ("di", 2)].map(((name, size)) => signed_up(name, id, size))
    removing = Server.desk.remove(id, booking_of(patrons[1], id))
    expect subjects_after(() => signed_in("admin").send(removing)) == [
      "bo: You're off the list: Sock Puppets",
      "cy: We're saving seats for you: Sock Puppets",
      "di: You're in: Sock Puppets",
    ]
    expect subjects_after(() => call_off(id))
      == ["ann: Canceled: Sock Puppets", "cy: Canceled: Sock Puppets", "di: Canceled: Sock Puppets"]
  })
}

test "the usual mail goes on after the start" {
  play(() => {
    id = full_workshop().id
    wait_until_start()
    expect mail_after(() => drop_out(signed_in("bo"), id))
      == ["cy: Nobody can pass your party now", "di: Your whole party has seats"]
  })
}

test "everyone hears of a move or a cancellation, but not of a new description" {
  play(() => {
    id = full_workshop().id
    expect mail_after(() => edit_details(id, it => { it.listing.description = "" })).is_empty()

    since = checkpoint()
    expect mail_after(() => edit_details(id, it => { it.listing.room = "Garden" })).size == 4
    expect last_as_reply(since.outgoing_calls("MAIL cy@example.com")).body.lines()[2..] == [
      "Bookbinding",
      "Saturday, March 6, 2027, 10:00 AM to 12:00 PM (UTC time)",
      "Garden",
      "",
      "https://app.example/workshops/{id}",
    ]

    expect mail_after(() => edit_details(id, it => { it.listing.date.day = 7 })).size == 4
    expect mail_after(() => edit_details(id, it => { it.listing.start_time = o_clock(9) })).size
      == 4
    expect mail_after(() => edit_details(id, it => { it.listing.end_time = o_clock(11) })).size == 4
    expect mail_after(() => call_off(id)).count(it => it.ends_with("has been canceled")) == 4
  })
}

test "mail outlasts an outage and a restart, unless it has stopped being true" {
  play(() => {
    full = full_workshop()
    set_peer("smtp", :down)
    drop_out(full.bo, full.id)
    change_size(full.di, full.id, 3)
    kill()
    set_peer("smtp", :ok)
    expect mail_after(() => start([])) == ["cy: Nobody can pass your party now"]
  })
}

test "held-up mail about a move is still sent if the move is undone" {
  play(() => {
    id = posted()
    _ = signed_up("ann", id, 2)
    set_peer("smtp", :down)
    for day in [7, 6] {
      edit_details(id, it => { it.listing.date.day = day })
    }

    moved = "ann: This workshop's time or place has changed"
    expect mail_after(() => set_peer("smtp", :ok)) == [moved, moved]
  })
}

// Which of the mails that might have been held up would still be sent.
fn true_news(patron_id: Str, line: Line, is_canceled: Bool = false) -> List<News> {
  workshop = Workshop { ..sample_workshop(), line, is_canceled }
  now = workshop.starts - 1h
  every_kind: [News] = [:seated, :saving_began, :saved_seats_cut(1), :removed, :moved, :canceled]
  every_kind.filter(
    news => Notice { workshop_id: "1", patron_id, news }.is_still_true(workshop, now)
  )
}

test "each kind of mail is dropped once it has stopped being true" {
  line = full_line().after_leaving("bo")
  expect true_news("di", line) == [:seated, :moved, :canceled]
  expect true_news("cy", line) == [:saving_began, :saved_seats_cut(1), :moved, :canceled]
  expect true_news("bo", line) == [:removed, :canceled]
  expect true_news("bo", line.after_joining("bo", 2)) == [:moved, :canceled]
  expect true_news(each("cy", "di"), line, is_canceled: true) == [:canceled]
}

test "a party isn't told that seats are saved for it once they're saved for another" {
  both_at_limit = full_line().after_resizing("bo", 1).after_joining("ed", 1)
  expect true_news("cy", both_at_limit).has(:saving_began)

  cy_behind_di = both_at_limit.after_resizing("cy", 6)
  expect true_news("di", cy_behind_di).has(:saving_began)
  expect true_news("cy", cy_behind_di) == [:moved, :canceled]
}

// The outage begins just after 9:00, and the workshop is moved to 10:00 that day, until 12:00.
// People still need to hear of that afterwards, or they'd come on the old date.
test "held-up mail doesn't save seats or give them once the workshop is over" {
  (saving, seated) = ("cy: Nobody can pass your party now", "di: Your whole party has seats")
  (outage, about_seats) = each<(Duration, List<Text>)>(
    (10m, [saving, seated]),
    (1h, [saving, seated]),
    (3h, []),
    (48h, []),
  )
  is_canceled = each(false, true)
  play(() => {
    full = full_workshop()
    set_peer("smtp", :down)
    signed_in("admin").send(Server.desk.remove(full.id, booking_of(full.bo, full.id)))
    edit_details(full.id, it => { it.listing.date.day = 1 })
    if is_canceled { call_off(full.id) }
    wait(outage)

    to_all = if is_canceled {
      "We're sorry, but this workshop has been canceled"
    } else {
      "This workshop's time or place has changed"
    }

    var expected = ["ann", "cy", "di"].map(name => Text("{name}: {to_all}"))
    expected.push("bo: An organizer has removed your party")
    if not is_canceled { expected += about_seats }
    expect mail_after(() => set_peer("smtp", :ok)).sorted() == expected.sorted()
  })
}

// Ten seats. Ann's 6 are seated, and the other 4 are saved for Bo's 5.
fn saving_for_bo() -> (Text, TestClient, TestClient) {
  id = posted(seats: 10, pass_limit: 0)
  (id, signed_up("ann", id, 6), signed_up("bo", id, 5))
}

fn set_seats(id: Str, seats: Int) {
  edit_details(id, it => { it.terms.seats = seats })
}

fn cut_mail(saved: Str) -> List<Text> {
  ["bo: This workshop now has fewer seats, and {saved} saved"]
}

test "only the party that loses saved seats hears of a cut, and nobody hears of a rise" {
  play(() => {
    (id, _, _) = saving_for_bo()
    _ = signed_up("cy", id, 2)
    expect mail_after(() => set_seats(id, 7)) == cut_mail("1 of your 5 seats is")
    expect mail_after(() => set_seats(id, 8)).is_empty()
    expect mail_after(() => set_seats(id, 6)) == cut_mail("0 of your 5 seats are")
  })
}

test "a cut of seats that weren't being saved isn't news" {
  play(() => {
    id = posted(seats: 10, pass_limit: 1)
    _ = (signed_up("ann", id, 6), signed_up("bo", id, 5))
    expect mail_after(() => set_seats(id, 9)).is_empty()
    expect mail_after(() => edit_details(id, it => {
      it.terms = Terms { seats: 7, pass_limit: 0 }
    })) == ["bo: Nobody can pass your party now"]
  })
}

test "held-up mail about a cut has the number that's saved when it's sent" {
  play(() => {
    (id, ann, _) = saving_for_bo()
    set_peer("smtp", :down)
    set_seats(id, 7)
    change_size(ann, id, 4)
    kill()
    set_peer("smtp", :ok)
    expect mail_after(() => start([])) == cut_mail("3 of your 5 seats are")
  })
}

type Afterward = restored | seated | left | canceled | ended

test "held-up mail about a cut is dropped once it has stopped being true" (afterward: Afterward) {
  play(() => {
    (id, ann, bo) = saving_for_bo()
    set_peer("smtp", :down)
    set_seats(id, 7)
    match afterward {
      :restored => set_seats(id, 10)
      :seated => drop_out(ann, id)
      :left => drop_out(bo, id)
      :canceled => call_off(id)
      :ended => {
        edit_details(id, it => { it.listing.date.day = 1 })
        wait(3h)
      }
    }

    expect not mail_after(() => set_peer("smtp", :ok)).any(mail => mail.contains("fewer seats"))
  })
}

test "no mail is queued for a walk-in" {
  was = Workshop { ..sample_workshop(), line: full_line().after_walking_in("w", "Flo", 1) }
  news = news_of(was, Workshop { ..was, is_canceled: true }, [:seated(5, 1, [])])
  expect news.map(it => it.0) == ["ann", "bo", "cy", "di"]
}
