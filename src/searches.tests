// Each search finds things by the words that its screen shows.
import test_tabs { BrowserTab, css, open_tab }
import server/scenarios { wait }
import ./account { signed_in }
import ./door { organizer_at, workshop_with }
import ./main { play }
import ./parties { signed_up }
import ./posting { posted }
import ./workshop { sample_listing }

with scenarios, test_tabs

// Types in the screen's search box, and returns what's then shown of these elements.
fn found(tab: BrowserTab, selector: Str, search: Str) -> List<Text> {
  tab.type(css("input[type=search]"), search)
  wait(1s)
  tab.texts(css(selector))
}

test "the door finds a name that was entered with two spaces" {
  play(() => {
    id = workshop_with([])
    _ = signed_up("bo", id, 4)
    olga = organizer_at("10:05")
    _ = olga.send(Server.door.add_walk_in(id, "Mary  Ann Lee", 1))
    tab = olga.open_tab("/desk/{id}/door")
    for search in ["Mary Ann", "Mary  Ann", "ann  lee", "2"] {
      expect found(tab, ".person", search) == ["Mary Ann Lee Walk-in Checked in Undo"]
    }

    expect found(tab, ".person", "MaryAnn") == [] and tab.is_visible("No party matches that.")
  })
}

test "the public list and the Desk find a title that was entered with two spaces" {
  play(() => {
    for title in ["Sock  Puppet Theater", "Zines"] { _ = posted(listing: sample_listing(title)) }
    (list, desk) = (open_tab("/"), signed_in("admin").open_tab("/desk"))
    for search in ["Sock Puppet", "Puppet  Theater"] {
      expect found(list, ".poster h3", search) == ["Sock Puppet Theater"]
      expect found(desk, ".row-link", search) == ["Sock Puppet Theater"]
    }
  })
}
