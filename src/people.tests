import test_tabs { open_tab }
import server/scenarios { anonymous, checkpoint }
import ./main { play }
import ./people
import ./reset
import ./helpers/accounts { id_of, invited, mailed_code, sign_in_by_form, signed_in }
import ./helpers/results { roster }
import ./helpers/workshops { workshop_with }

test "an admin invites someone as an organizer, demotes them, and disables them"
    with scenarios, test_tabs {
  play(() => {
    (office, since) = (signed_in("admin").open_tab("/account"), checkpoint())
    office.click("People")
    office.click("Invite someone")
    office.type("Their name", "ann")
    office.type("Their email", "ann@example.com")
    office.type("Their role", "organizer")
    office.click("Invite")
    anonymous().send(Server.reset.set_password(mailed_code("ann", since), "a-password"))

    ann = signed_in("ann")
    expect ann.send(Server.people.list()).size == 2
    office.click("Manage ann@example.com")
    office.click("Make patron")
    expect ann.send(Server.people.list()) fails e and e.kind is :forbidden
    office.click("Manage ann@example.com")
    office.click("Disable")
    expect ann.send(Server.people.list()) fails e and e.kind is :signed_out
  })
}

test "a patron who is disabled and then enabled signs in, and still has her seats"
    with scenarios, test_tabs {
  play(() => {
    id = workshop_with([4])
    (office, tab) = (signed_in("admin").open_tab("/people"), open_tab("/my-seats"))
    for button in ["Manage ann@example.com", "Disable"] { office.click(button) }
    sign_in_by_form(tab, "ann", "a-password")
    expect tab.is_visible("That account has been disabled.")

    for button in ["Manage ann@example.com", "Enable"] { office.click(button) }
    sign_in_by_form(tab, "ann", "a-password")
    tab.click("Bookbinding")
    expect tab.is_visible("You're in") and tab.is_visible("Party of 4 · Ticket 1")
    expect roster(id) == ["1 ann4 seated"]
  })
}

test "organizers can't give a role, or change their equals or an admin" with scenarios {
  play(() => {
    ((ann, _), _) = (invited("ann", :organizer), invited("bo", :organizer))
    inviting = Server.people.invite("cy", "cy@example.com", :organizer)
    expect ann.send(inviting) fails e and e.kind is :forbidden
    for person in ann.send(Server.people.list()) {
      expect ann.send(Server.people.set_disabled(person.id, true)) fails e and e.kind is :forbidden
    }
  })
}

test "an admin can disable another, even the first, but not themselves" with scenarios {
  play(() => {
    ((ann, ann_id), first) = (invited("ann", :admin), signed_in("admin"))
    ann.send(Server.people.set_disabled(id_of(ann, "admin"), true))
    expect first.send(Server.people.list()) fails e and e.kind is :signed_out
    expect ann.send(Server.people.set_disabled(ann_id, true)) fails e and e.kind is :forbidden
  })
}
