// Scenes get their users from `signed_in`, and from people.tests.
import test_tabs { css, open_tab }
import server/scenarios
import ./helpers { hired, sign_in_by_form }
import ./main { play }

test "signing in takes the right password, which its owner can change" with scenarios, test_tabs {
  play(() => {
    (_, tab) = (hired("ann"), open_tab("/"))
    sign_in_by_form(tab, "ann", "a-wrong-one")
    expect tab.is_visible("Those details don't match an account.")
    sign_in_by_form(tab, "ann", "a-password")
    tab.visit("/account")
    tab.type("Current password", "a-password")
    tab.type("New password", "another-password")
    tab.click("Change password")
    expect tab.is_visible("Your password has been changed.")
  })
}

test "a sign-out clears every tab" with scenarios, test_tabs {
  play(() => {
    ann = hired("Ann")
    (tab, other_tab) = (ann.open_tab("/account"), ann.open_tab("/account"))
    expect other_tab.has_text(css("body"), "Ann")
    tab.click("Account menu")
    tab.click("Sign out")
    expect other_tab.is_visible("Sign in") and not other_tab.has_text(css("body"), "Ann")
  })
}
