// The trial in README.md, step by step.
import test_tabs { open_blank_tab, open_tab }
import server/scenarios { checkpoint, wait }
import ./helpers { mailed_code, rate_all_fine, rows, sign_in_by_form }
import ./main { play }

test "a newcomer gets from an empty store to the first verdict" with scenarios, test_tabs {
  set_time_limit(2m)
  play(() => {
    wait(40m)  // It's 9:40 in UTC.
    office = open_blank_tab()
    office.set_time_zone("UTC")
    office.visit("/")
    sign_in_by_form(office, "meg", "a-password")
    office.click("Set the hours")
    office.click("Remove the last")
    office.type("Shift 1 starts", "09:00")
    office.type("Shift 2 starts", "11:00")
    office.click("Save hours")

    since = checkpoint()
    office.click("Account menu")
    office.click("People")
    office.click("Invite someone")
    office.type("Their name", "Ann")
    office.type("Their email", "ann@example.com")
    office.click("Send invitation")

    ann = open_tab("/reset#{mailed_code("ann", since)}", browser: "private")
    ann.type("Password", "a-password")
    ann.click("Set password")
    ann.click("Sign in with it")
    sign_in_by_form(ann, "ann", "a-password")
    rate_all_fine(ann)
    ann.click("Trash poor")
    ann.click("File as Ann")

    // Open tabs would make the wait slow. Each browser stays signed in.
    office.close()
    ann.close()
    wait(50m)
    (managers, anns) = (open_tab("/"), open_tab("/", browser: "private"))
    managers.click("Check in")
    rate_all_fine(managers)
    managers.click("Coffee station poor")
    managers.click("File as Manager")
    anns.click("My record")
    expect rows(anns) == ["Mon, Mar 1 · Morning | Kept up | Let slip | Fixed | Kept up | "]
  })
}
