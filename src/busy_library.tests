// A library with a realistic month in it. To take pictures, call `fill_library` inside `play`, in
// `stet eval src/busy_library.tests`.
import test_tabs { css }
import time
import server/scenarios { TestClient }
import ./main { play }
import ./parties
import ./workshop { Audience, Listing, o_clock }
import ./helpers/accounts { joined, signed_in }
import ./helpers/patrons { any_limit, drop_out }
import ./helpers/workshops { posted }

fn listing(
  title: Str,
  audience: Audience,
  room: Str,
  day: Int,
  hour: Int,
  description: Str,
) -> Listing {
  date = time.Date { year: 2027, month: 3, day }
  Listing {
    title,
    description,
    audience,
    room,
    date,
    start_time: o_clock(hour),
    end_time: o_clock(hour + 2),
  }
}

// Each patron signs up with the size at their position, unless that's 0.
fn sign_up_all(patrons: [TestClient], id: Str, sizes: [Int]) {
  for i, size in sizes {
    note = if size == 5 { "The children are 4, 7 and 9. We'll have a stroller." } else { "" }
    if size > 0 {
      patrons[i].send(Server.parties.sign_up(id, any_limit, size, note))
    }
  }
}

// Returns Priya, and the workshop where seats are being saved for her family.
pub fn fill_library() -> (TestClient, Text) {
  names = ["Marisol", "Tom", "Wei", "Grace", "Priya", "Jonas", "Amara", "Felix", "Noor"]
  patrons = names.map(name => joined(name))

  about_books = "Fold, sew and cover a notebook of your own. We supply the paper, thread and marbled covers. Children under 8 need a grown-up beside them."
  books = posted(
    seats: 14,
    pass_limit: 2,
    listing: listing("Family Bookbinding", :all_ages, "Maker Room", 6, 10, about_books),
  )
  sign_up_all(patrons, books, [4, 3, 4, 3, 5, 2, 1, 4, 2])
  for leaver in [1, 3] { drop_out(patrons[leaver], books) }

  about_puppets = "Turn an odd sock into a star, and put on a show at the end."
  puppets = posted(
    seats: 20,
    listing: listing("Sock Puppet Theater", :children, "Story Corner", 9, 15, about_puppets),
  )
  sign_up_all(patrons, puppets, [3, 0, 2, 0, 4, 3])

  about_zines = "Cut, paste and photocopy an eight-page zine, and swap copies."
  zines =
    posted(seats: 8, listing: listing("Make a Zine", :teens, "Teen Loft", 12, 16, about_zines))
  sign_up_all(patrons, zines, [2, 2, 1, 2, 0, 3])

  about_roots = "Learn to search census records and old newspapers with our archivist."
  _ = posted(
    seats: 10,
    listing: listing(
      "Tracing Your Family History Online",
      :adults,
      "Computer Lab",
      17,
      18,
      about_roots,
    ),
  )
  (patrons[4], books)
}

test "a patron's screens fit on a phone" with scenarios, test_tabs {
  set_time_limit(2m)
  play(() => {
    (priya, id) = fill_library()
    tab = priya.open_tab("/")
    tab.resize(360, 740)
    for address in ["/", "/my-seats", "/how-it-works", "/workshops/{id}"] {
      tab.visit(address)
      expect not tab.overflows_horizontally(css("html"))
    }
  })
}

test "random presses on a workshop's screen break nothing" with scenarios, test_tabs {
  set_time_limit(2m)
  play(() => {
    (priya, id) = fill_library()
    priya.open_tab("/workshops/{id}").run_random_steps(60)
  })
}

// Each text that people write is as long as it may be, with nowhere to break it.
test "the longest words fit on a phone and on paper" with scenarios, test_tabs {
  set_time_limit(2m)
  play(() => {
    (title, room, description) = ("W".repeat(100), "W".repeat(80), "W".repeat(2_000))
    id = posted(listing: listing(title, :all_ages, room, 6, 10, description))
    admin = signed_in("admin")
    for patron in [joined("w".repeat(64)), admin] {
      patron.send(Server.parties.sign_up(id, any_limit, 4, "W".repeat(300)))
    }

    tab = admin.open_tab("/")
    for (width, is_printing) in [(360, false), (720, true)] {
      tab.resize(width, 960)
      for address in [
        "/",
        "/my-seats",
        "/workshops/{id}",
        "/desk/{id}",
        "/desk/{id}/edit",
        "/desk",
      ] {
        tab.visit(address)
        tab.set_printing(is_printing)
        expect not tab.overflows_horizontally(css("html"))
      }
    }
  })
}
