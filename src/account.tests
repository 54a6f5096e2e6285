import test_tabs { open_tab }
import server/scenarios { anonymous }
import ./helpers { code_to_join, join_by_form, joined, post_join, sign_in_by_form, signed_in }
import ./main { play }
import ./people

test "signing in takes the right password, which its owner can change" with scenarios, test_tabs {
  play(() => {
    (_, tab) = (joined("ann"), open_tab("/account"))
    sign_in_by_form(tab, "ann", "a-wrong-one")
    expect tab.is_visible("Those details don't match an account.")
    sign_in_by_form(tab, "ann")
    tab.visit("/account")
    tab.type("Current password", "a-password")
    tab.type("New password", "another-password")
    tab.click("Change password")
    expect tab.is_visible("Your password has been changed.")
  })
}

test "a wrong password doesn't tell whether an account exists, or is invited or disabled"
    with scenarios {
  play(() => {
    (admin, _, _) = (signed_in("admin"), joined("ann"), joined("bo"))
    admin.send(Server.people.set_disabled("bo@example.com", true))
    admin.send(Server.people.invite("cy", "cy@example.com", :applicant))
    replies = ["ann", "bo", "cy", "nobody"].map(
      name => anonymous().post_call(Server.account.sign_in("{name}@example.com", "a-wrong-one"))
    )
    expect replies.all(it => it.status() == replies[0].status() and it.body == replies[0].body)
  })
}

test "nobody joins without the code that was mailed to their address" with scenarios {
  play(() => {
    expect post_join("bo", code_to_join("ann")).contains("That code is wrong")
    expect anonymous().send(Server.account.sign_in("bo@example.com", "a-password")) fails _
  })
}

test "a visitor joins from the header, and signs out again" with scenarios, test_tabs {
  play(() => {
    tab = open_tab("/")
    tab.click("Sign in or join")
    tab.click("Close")
    expect not tab.is_visible("Create an account")
    tab.click("Sign in or join")
    join_by_form(tab, "ann")
    tab.click("Your account")
    expect tab.is_visible("Signed in as ann")
    tab.click("Sign out")
    expect tab.is_visible("Sign in or join")
  })
}
