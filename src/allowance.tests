import server/scenarios { anonymous, kill, start, wait }
import ./catalog
import ./main { play }
import ./parties
import ./helpers/accounts { joined }
import ./helpers/patrons { any_limit, change_size, drop_out, signed_up }
import ./helpers/results { sizes_in }
import ./helpers/workshops { posted }

with scenarios

fn history_size(id: Str, before: Str = "") -> Int {
  page = anonymous().send(Server.catalog.history(id, before))
  page.items.size + if page.next is some(next) { history_size(id, before: next) } else { 0 }
}

test "one patron can't add to the history without end" {
  set_time_limit(2m)
  play(() => {
    (id, mal) = (posted(), joined("mal"))
    for _ in 0..300 {
      mal.send(Server.parties.sign_up(id, any_limit, 1, "")) catch _ { break }
      change_size(mal, id, 2)
      drop_out(mal, id)
    }

    // A round is two of the day's 200 changes, and adds five entries.
    expect history_size(id) == 500
  })
}

test "a teacher books a year of weekly workshops, and then changes each booking twice" {
  set_time_limit(2m)
  play(() => {
    teacher = joined("ann")
    for _ in 0..52 {
      id = posted()
      teacher.send(Server.parties.sign_up(id, any_limit, 4, ""))
      for size in [6, 5] { change_size(teacher, id, size) }
      expect sizes_in(id) == ([5], [])
    }
  })
}

test "a patron who has no changes left can still leave, and gets more the next day" {
  set_time_limit(2m)
  play(() => {
    (id, other_id) = (posted(), posted())
    ann = signed_up("ann", id, 1)
    expect change_size(ann, id, 7) fails _  // A change that's refused isn't counted.
    for i in 1..200 { change_size(ann, id, 1 + i % 2) }

    kill()
    start([])
    signing_up = Server.parties.sign_up(other_id, any_limit, 1, "")
    expect ann.send(signing_up) fails e
      and e.message == "You've made 200 changes in a day. Please try again tomorrow."
    expect change_size(ann, id, 3) fails e and e.message.ends_with("tomorrow.")
    expect joined("bo").send(signing_up) succeeds
    expect drop_out(ann, id) succeeds

    wait(15h)
    expect ann.send(signing_up) succeeds
  })
}
