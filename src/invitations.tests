// An invitation stops working when its sender stops being a manager.
import random
import tasks
import test_tabs { css }
import server/scenarios { TestClient, anonymous, checkpoint, kill, start }
import ./account
import ./helpers { hired, id_of, mailed_code, signed_in }
import ./main { play }
import ./people
import ./reset
import ./roles { Role }

with scenarios

// Returns the code in their link.
fn invite(sender: TestClient, name: Str, role: Role) -> Text {
  since = checkpoint()
  sender.send(Server.people.invite(name, "{name.lower_ascii()}@example.com", role))
  mailed_code(name, since)
}

fn accept(code: Str) -> Bool {
  anonymous().post_call(Server.reset.set_password(code, "a-password")).status() == 200
}

test "a manager who is disabled can't come back by an invitation to their spare address" {
  play(() => {
    (meg, ann) = (signed_in("meg"), hired("Ann", :manager))
    code = invite(ann, "Spare", :manager)
    meg.send(Server.people.set_disabled(id_of(meg, "Ann"), true))
    expect not accept(code)
  })
}

fn names_listed(manager: TestClient) -> List<Text> {
  manager.send(Server.people.list()).map(person => person.name).sorted()
}

test "removing a manager withdraws for good the invitations that they sent last" with test_tabs {
  play(() => {
    (meg, ann) = (signed_in("meg"), hired("Ann", :manager))
    (pat, quinn) = (invite(ann, "Pat", :manager), invite(ann, "Quinn", :cashier))
    expect accept(invite(ann, "Rae", :cashier))
    _ = invite(ann, "Sid", :cashier)
    sid = invite(meg, "Sid", :cashier)

    office = meg.open_tab("/people")
    (remove, restore) =
      each(("Disable account", "Enable account"), ("Make cashier", "Make manager"))
    for choice in [remove, restore] {
      office.click("Change Ann")
      office.click(choice)
      expect office.texts(css("tbody a")) == ["Ann", "Manager", "Rae", "Sid"]
      expect not accept(pat) and not accept(quinn)
    }

    expect signed_in("rae").send(Server.account.me()).name == "Rae"
    expect accept(sid)
  })
}

test "an invitee who was disabled meanwhile is withdrawn too, and can't be enabled" {
  play(() => {
    (meg, ann) = (signed_in("meg"), hired("Ann", :manager))
    _ = invite(ann, "Pat", :manager)
    pat = id_of(meg, "Pat")
    ann.send(Server.people.set_disabled(pat, true))
    meg.send(Server.people.set_disabled(id_of(meg, "Ann"), true))
    expect meg.send(Server.people.set_disabled(pat, false)) fails e and e.kind is :not_found
    expect names_listed(meg) == ["Ann", "Manager"]
  })
}

test "an invitation that's sent or accepted as its sender is removed is never left waiting" {
  play(() => {
    (meg, ann) = (signed_in("meg"), hired("Ann", :manager))
    (id, code) = (id_of(meg, "Ann"), invite(ann, "Pat", :cashier))
    removal = each(Server.people.set_disabled(id, true), Server.people.set_role(id, :cashier))
    simulate(only: [], () => {
      worked = tasks.map_index(3, i => match i {
        0 => meg.post_call(removal).status() == 200
        1 => accept(code)
        else => ann.post_call(Server.people.invite("Spare", "spare@example.com", :manager)).status()
          == 200
      })

      expect worked[0]
      expect names_listed(meg).filter(name => name != "Pat") == ["Ann", "Manager"]
      expect names_listed(meg).has("Pat") == worked[1]
    })
  })
}

// ## A plain model of who has an account

const guests: [Str] = ["Ann", "Bo", "Cy", "Di", "Ed"]

// `sender` is none once they've accepted, and `code` is their newest link's.
data Account { role: Role, sender: Text?, code: Text, is_disabled: Bool = false }

// Meg is always a manager, and isn't among the accounts.
data Staffing { accounts: Map<Text, Account> = Map(), codes_sent: List<Text> = [] }

fn Staffing.managers(self) -> List<Text> {
  @accounts.keys().filter(name => {
    @accounts[name].role is :manager
      and @accounts[name].sender is none
      and not @accounts[name].is_disabled
  }) + ["meg"]
}

// The rule, whatever it was that ended someone's time as a manager.
fn Staffing.drop_orphans(edit self) {
  managers = @managers()
  @accounts.retain((_, one) => one.sender.map(name => managers.has(name)) else true)
}

test "whatever managers do, only a present manager's invitations are listed or work" (seed: u32) {
  set_time_limit(2m)
  play(() => {
    var model = Staffing {}, rng = random.new(seed)
    for _ in 0..60 {
      act(edit model, edit rng)
      model.drop_orphans()
      listed = signed_in("meg").send(Server.people.list()).filter(person => not person.is_me)
      expect listed.map(person => person.name).sorted() == model.accounts.keys().sorted()
    }

    kill()
    start([])
    for code in model.codes_sent {
      expect accept(code)
        == model.accounts.any((_, one) => one.sender is not none and one.code == code)
    }
  })
}

fn act(edit model: Staffing, edit rng: random.Rng) {
  managers = model.managers()
  (actor, name) = (managers[rng.below(managers.size)], guests[rng.below(guests.size)])
  if actor == name { return }
  (manager, role) = (signed_in(actor), Role.all[rng.below(2)])
  account = copy model.accounts.get(name)
  has_accepted = account is some(one) and one.sender is none
  match (has_accepted, rng.below(6)) {
    (true, 0..=2) => {
      manager.send(Server.people.set_role(id_of(manager, name), role))
      model.accounts[name].role = role
    }
    (true, choice) => {
      manager.send(Server.people.set_disabled(id_of(manager, name), choice == 3))
      model.accounts[name].is_disabled = choice == 3
    }
    (false, 0..=1) if account is some(invited) => {
      expect accept(invited.code)
      model.accounts[name].sender = none
    }
    (false, 2) if account is not none => {
      manager.send(Server.people.withdraw(id_of(manager, name)))
      _ = model.accounts.swap_remove(name)
    }
    (false, _) => {
      code = invite(manager, name, role)
      model.accounts[name] = Account { role, sender: actor, code }
      model.codes_sent.push(code)
    }
  }
}
