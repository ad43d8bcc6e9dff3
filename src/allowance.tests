import server/scenarios { anonymous }
import ./account { joined }
import ./catalog
import ./main { play }
import ./parties { any_limit, change_size, drop_out }
import ./posting { posted }

with scenarios

fn history_size(id: Str, before: Str = "") -> Int {
  page = anonymous().send(Server.catalog.history(id, before))
  page.items.size + if page.next is some(next) { history_size(id, before: next) } else { 0 }
}

test "one patron can't add to the history without end" {
  set_time_limit(2m)
  play(() => {
    (id, mal) = (posted(), joined("mal"))
    for _ in 0..300 {
      mal.send(Server.parties.sign_up(id, any_limit, 1, "")) catch _ { break }
      change_size(mal, id, 2)
      drop_out(mal, id)
    }

    // A round is two of the day's 200 changes, and adds five entries.
    expect history_size(id) == 500
  })
}
