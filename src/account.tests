import test_tabs { open_tab }
import server/scenarios { anonymous, checkpoint, wait }
import ./main { play }
import ./people
import ./helpers/accounts { id_of, joined, mailed_code, post_join, sign_in_by_form, signed_in }

test "signing in takes the right password, which its owner can change" with scenarios, test_tabs {
  play(() => {
    (_, tab) = (joined("ann"), open_tab("/"))
    tab.click("Sign in or join")
    sign_in_by_form(tab, "ann", "a-wrong-one")
    expect tab.is_visible("Those details don't match an account.")
    sign_in_by_form(tab, "ann", "a-password")
    tab.visit("/account")
    tab.type("Current password", "a-password")
    tab.type("New password", "another-password")
    tab.click("Change password")
    expect tab.is_visible("Your password has been changed.")
  })
}

test "nobody joins without the code that was mailed to their address" with scenarios {
  play(() => {
    since = checkpoint()
    _ = post_join("ann", none)
    expect post_join("bo", mailed_code("ann", since)).contains("That code is wrong")
    expect anonymous().send(Server.account.sign_in("bo@example.com", "a-password")) fails _
  })
}

test "an invitation stops its address from joining until it's withdrawn, even once it has expired"
    with scenarios {
  play(() => {
    signed_in("admin").send(Server.people.invite("ann", "ann@example.com", :patron))
    wait(each(1h, 192h))
    since = checkpoint()
    _ = post_join("ann", none)
    expect post_join("ann", mailed_code("ann", since)).contains("invited again")

    admin = signed_in("admin")
    admin.send(Server.people.withdraw(id_of(admin, "ann")))
    wait(1h)
    expect joined("ann").send(Server.account.my_name()) == "ann"
  })
}
