import test_tabs { css }
import server/scenarios { wait }
import ./helpers { arrive, explain_as, hired, open_store, plain_texts, take_over }
import ./main { play }

with scenarios

// From a scene's start, this is until 06:00 on Friday, December 31, 2027.
const to_new_years_eve = 24h * 305

test "a date shows its year just when that isn't the store's current one" with test_tabs {
  play(() => {
    wait(to_new_years_eve + 16h)
    (meg, ann, bo) = (open_store(), hired("Ann"), hired("Bo"))
    arrive(ann, [])
    explain_as(ann, 3, "A party came in.")
    take_over(bo, [:trash])
    take_over(ann, [:trash, :coffee])
    wait(24h)

    (last_year, this_year) = ("Fri, Dec 31, 2027 · Night", "Sat, Jan 1 · Morning")
    tab = ann.open_tab("/record")
    expect tab.texts(css("tbody a")) == ["Sat, Jan 1 · Afternoon", last_year]
    tab.click(last_year)
    expect plain_texts(tab, "header p") == ["Fri, Dec 31, 2027, 10:00 PM to 6:00 AM"]
    expect plain_texts(tab, ".report p")
      == ["Filed by Ann at 10:00 PM", "Filed on Sat, Jan 1 at 6:00 AM"]
    expect plain_texts(bo.open_tab("/shifts/4"), "header p") == ["Sat, Jan 1, 6:00 AM to 2:00 PM"]

    office = meg.open_tab("/problems")
    expect office.texts(css("tbody a:not(.badge)")) == [this_year, last_year]
    office.click("Overview")
    expect office.texts(css(".origin a")) == [this_year, last_year]
    office.click("Shift log")
    expect office.texts(css(".day h2")) == ["Fri Dec 31, 2027", "Sat Jan 1", "Sun Jan 2"]
    office.visit("/explanations")
    expect office.texts(css(".letter a")) == [last_year]
  })
}

test "the year turns at the store's midnight, in the middle of the night shift" with test_tabs {
  play(() => {
    wait(to_new_years_eve + 17h + 59m)  // It has been 2028 in UTC for three hours.
    tab = open_store().open_tab("/check-in")
    expect plain_texts(tab, "header p") == ["Fri, Dec 31, 10:00 PM to 6:00 AM"]
    wait(65s)
    expect plain_texts(tab, "header p") == ["Fri, Dec 31, 2027, 10:00 PM to 6:00 AM"]
  })
}

test "on a phone, a date that has its year fits its tile" with test_tabs {
  play(() => {
    wait(to_new_years_eve + 8h)
    (meg, ann) = (open_store(), hired("Ann"))
    arrive(ann, [:trash])
    wait(24h)
    tab = meg.open_tab(each("/overview", "/shifts/2"))
    tab.resize(360, 800)
    expect tab.texts(css(".origin a")) == ["Fri, Dec 31, 2027 · Afternoon"]
    expect not tab.overflows_horizontally(css("html, .tile"))
  })
}
