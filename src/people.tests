import calls { Edit }
import tasks
import test_tabs { css }
import server/scenarios { anonymous, checkpoint, kill, start, wait }
import ./helpers {
  arrive, explain_as, first_morning, hired, id_of, mailed_code, open_store, put_on, signed_in,
  take_over, three_days,
}
import ./main { play }
import ./overview
import ./people
import ./reset

test "a manager invites someone as a manager, demotes them, and disables them"
    with scenarios, test_tabs {
  play(() => {
    (office, since) = (signed_in("meg").open_tab("/people"), checkpoint())
    office.click("Invite someone")
    office.type("Their name", "Ann")
    office.type("Their email", "ann@example.com")
    office.type("Their role", "manager")
    office.click("Send invitation")
    expect office.texts(css("tbody .badge")) == ["Invited", "Active"]
    anonymous().send(Server.reset.set_password(mailed_code("ann", since), "a-password"))

    ann = signed_in("ann")
    expect ann.send(Server.people.list()).size == 2
    office.reload()
    office.click("Change Ann")
    office.click("Make cashier")
    expect ann.send(Server.people.list()) fails e and e.kind is :forbidden
    office.click("Change Ann")
    office.click("Disable account")
    expect ann.send(Server.people.list()) fails e and e.kind is :signed_out
  })
}

test "an invitation can be withdrawn, but not someone who has worked a shift" with scenarios {
  play(() => {
    (meg, ann) = (open_store(), hired("Ann"))
    arrive(ann, [])
    meg.send(Server.people.invite("Bo", "bo@example.com", :cashier))
    meg.send(Server.people.withdraw(id_of(meg, "Bo")))
    expect meg.send(Server.people.list()).map(person => person.name).sorted() == ["Ann", "Manager"]

    meg.send(Server.people.set_disabled(id_of(meg, "Ann"), each(false, true)))
    expect meg.send(Server.people.withdraw(id_of(meg, "Ann"))) fails e and e.code == "in_use"
    expect meg.send(Server.overview.overview(:week))?.latest?.turn.cashier == "Ann"
  })
}

test "a cashier can't invite, promote or disable anyone" with scenarios {
  play(() => {
    (meg, ann) = (signed_in("meg"), hired("Ann"))
    expect ann.send(Server.people.invite("Cy", "cy@example.com", :cashier)) fails e
      and e.kind is :forbidden
    expect ann.send(Server.people.set_role(id_of(meg, "Ann"), :manager)) fails e
      and e.kind is :forbidden
    expect ann.send(Server.people.set_disabled(id_of(meg, "Manager"), true)) fails e
      and e.kind is :forbidden
  })
}

test "a manager can disable another, even the first, but not themselves" with scenarios {
  play(() => {
    (ann, meg) = (hired("Ann", :manager), signed_in("meg"))
    ann.send(Server.people.set_disabled(id_of(ann, "Manager"), true))
    expect meg.send(Server.people.list()) fails e and e.kind is :signed_out
    expect ann.send(Server.people.set_disabled(id_of(ann, "Ann"), true)) fails e
      and e.kind is :forbidden
  })
}

test "when two managers remove each other at once, one is left" with scenarios {
  play(() => {
    managers = [signed_in("meg"), hired("Ann", :manager)]
    rivals = ["Ann", "Manager"].map(name => id_of(managers[0], name))
    simulate(only: [], () => {
      statuses = tasks.map_index(2, i => if i == 0 {
        managers[0].post_call(Server.people.set_role(rivals[0], :cashier)).status()
      } else {
        managers[1].post_call(Server.people.set_disabled(rivals[1], true)).status()
      })

      afterward = managers.map(manager => manager.post_call(Server.people.list()).status())
      expect afterward is [200, 403] | [401, 200]
      expect statuses.map(status => status == 200) == afterward.map(status => status == 200)
    })
  })
}

test "a manager renames someone, and a cashier can't even rename themselves"
    with scenarios, test_tabs {
  play(() => {
    (meg, ann) = (signed_in("meg"), hired("Ann"))
    expect ann.send(Server.people.rename(id_of(meg, "Ann"), Edit.of("Ann", "Bo"))) fails e
      and e.kind is :forbidden
    office = meg.open_tab("/people")
    office.click("Change Ann")
    office.click("Rename")
    office.type("Name to show beside their shifts", "Annie")
    office.click("Save name")
    expect office.is_visible("Annie") and ann.send(Server.account.me()).name == "Annie"
  })
}

const name_taken =
  "Someone else has that name, and their shifts would be mixed up. Try adding an initial."

test "nobody is given another's name, even one who is disabled or only invited" with scenarios {
  play(() => {
    (meg, _, _) = (signed_in("meg"), hired("Sam"), hired("Bo"))
    meg.send(Server.people.set_disabled(id_of(meg, "Sam"), true))
    for _ in 0..2 {
      meg.send(Server.people.invite("Sam K", "samk@example.com", :cashier))
    }

    meg.send(Server.people.invite("Zoë", "zoe@example.com", :cashier))

    bo = id_of(meg, "Bo")
    for name in ["sam", "SAM", " Sam ", "Sam\u{a0}", "sam k", "ZOË", "manager"] {
      expect meg.send(Server.people.invite(name, "new@example.com", :cashier)) fails e
        and e.message == name_taken
      expect meg.send(Server.people.rename(bo, Edit.of("Bo", name))) fails e
        and e.message == name_taken
    }

    expect meg.send(Server.people.invite("sam", "samk@example.com", :cashier)) fails e
      and e.message == name_taken
    expect meg.send(Server.people.rename(bo, Edit.of("Bo", "BO"))) == "BO"
    expect meg.send(Server.people.list()).map(person => person.name).sorted()
      == ["BO", "Manager", "Sam", "Sam K", "Zoë"]

    meg.send(Server.people.withdraw(id_of(meg, "Sam K")))
    expect meg.send(Server.people.rename(bo, Edit.of("BO", "Sam K"))) == "Sam K"
  })
}

test "a name is refused if only its blank space, or what doesn't show, sets it apart"
    with scenarios {
  play(() => {
    meg = first_morning().meg
    (ann, bo) = (id_of(meg, "Ann"), id_of(meg, "Bo"))
    _ = meg.send(Server.people.rename(ann, Edit.of("Ann", "Sam Lee")))
    for name in ["Sam  Lee", "Sam\tLee", "Sam\u{a0}Lee", "Cy\u{200b}"] {
      expect meg.send(Server.people.rename(bo, Edit.of("Bo", name))) fails e
        and e.message == name_taken
      expect meg.send(Server.people.invite(name, "new@example.com", :cashier)) fails e
        and e.message == name_taken
    }

    _ = meg.send(Server.people.rename(bo, Edit.of("Bo", "SamLee")))
    meg.send(Server.people.invite("Sam Lee Jr", "new@example.com", :cashier))
    _ = meg.send(Server.people.rename(ann, Edit.of("Sam Lee", "Sam  Lee")))
    expect meg.send(Server.people.list()).map(person => person.name).sorted()
      == ["Cy", "Manager", "Sam  Lee", "Sam Lee Jr", "SamLee"]
  })
}

test "a name that's shared already may stay, but nobody else can take it" with scenarios {
  play(() => {
    kill()
    start(["ADMIN_EMAIL=max@example.com"])
    max = signed_in("max")
    expect max.send(Server.people.list()).map(person => person.name) == ["Manager", "Manager"]
    expect max.send(Server.people.rename(id_of(max, "Manager"), Edit.of("Manager", "MANAGER")))
      == "MANAGER"
    expect max.send(Server.people.invite("Manager", "new@example.com", :cashier)) fails e
      and e.message == name_taken
  })
}

test "when two people are given one name at once, just one gets it" with scenarios {
  play(() => {
    (meg, _) = (signed_in("meg"), hired("Bo"))
    bo = id_of(meg, "Bo")
    simulate(only: [], () => {
      statuses = tasks.map_index(2, i => if i == 0 {
        meg.post_call(Server.people.invite("Sam", "sam@example.com", :cashier)).status()
      } else {
        meg.post_call(Server.people.rename(bo, Edit.of("Bo", "Sam"))).status()
      })

      expect statuses.sorted() == [200, 400]
    })
  })
}

test "both dialogs say why a name is refused" with scenarios, test_tabs {
  play(() => {
    _ = hired("Bo")
    office = signed_in("meg").open_tab("/people")
    if each(false, true) {
      office.click("Invite someone")
      office.type("Their name", "manager")
      office.type("Their email", "new@example.com")
      office.click("Send invitation")
    } else {
      office.click("Change Bo")
      office.click("Rename")
      office.type("Name to show beside their shifts", "MANAGER")
      office.click("Save name")
    }

    expect office.has_text(css("dialog"), name_taken)
  })
}

test "the longest name fits each screen of a phone" with scenarios, test_tabs {
  set_time_limit(2m)
  play(() => {
    (crew, name) = (three_days(), each("Wilhelmina", "Wilhelm W ").repeat(10))
    id = id_of(crew.meg, "Ann")
    _ = crew.meg.send(Server.people.rename(id, Edit.of("Ann", name)))
    crew.meg.send(Server.people.set_role(id, :manager))
    explain_as(crew.ann, 7, "The dumpster was locked.")
    put_on(crew.meg, name, 4, "Morning")
    put_on(crew.meg, name, 5, "Morning")
    take_over(crew.ann, [:trash])
    wait(8h)

    tab = crew.ann.open_tab("/")
    tab.resize(360, 800)
    screens = "check-in overview roster log problems explanations people/{id} shifts/7 account"
    for screen in screens.words() {
      tab.visit("/{screen}")
      expect not tab.overflows_horizontally(css("html, main :is(.card, hgroup, button)"))
    }
  })
}
