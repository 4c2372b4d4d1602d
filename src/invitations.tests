// An invitation stops working when its sender stops being a manager.
import random
import server/scenarios { TestClient, anonymous, checkpoint, kill, start }
import ./account { mailed_code, signed_in }
import ./main { play }
import ./people { hired, id_of }
import ./reset
import ./roles { Role }

with scenarios

// Returns the code in their link.
fn invite(sender: TestClient, name: Str, role: Role) -> Text {
  since = checkpoint()
  sender.send(Server.people.invite(name, "{name.lower_ascii()}@example.com", role))
  mailed_code(name, since)
}

fn accept(code: Str) -> Bool {
  anonymous().post_call(Server.reset.set_password(code, "a-password")).status() == 200
}

test "a manager who is disabled can't come back by an invitation to their spare address" {
  play(() => {
    (meg, ann) = (signed_in("meg"), hired("Ann", :manager))
    code = invite(ann, "Spare", :manager)
    meg.send(Server.people.set_disabled(id_of(meg, "Ann"), true))
    expect not accept(code)
  })
}

// ## A plain model of who has an account

const guests: [Str] = ["Ann", "Bo", "Cy", "Di", "Ed"]

// `sender` is none once they've accepted, and `code` is their newest link's.
data Account { role: Role, sender: Text?, code: Text, is_disabled: Bool = false }

// Meg is always a manager, and isn't among the accounts.
data Staffing { accounts: Map<Text, Account> = Map(), codes_sent: List<Text> = [] }

fn Staffing.managers(self) -> List<Text> {
  @accounts.keys().filter(name => {
    @accounts[name].role is :manager
      and @accounts[name].sender is none
      and not @accounts[name].is_disabled
  }) + ["meg"]
}

// The rule, whatever it was that ended someone's time as a manager.
fn Staffing.drop_orphans(edit self) {
  managers = @managers()
  @accounts.retain((_, one) => one.sender.map(name => managers.has(name)) else true)
}

test "whatever managers do, only a present manager's invitations are listed or work" (seed: u32) {
  set_time_limit(2m)
  play(() => {
    var model = Staffing {}, rng = random.new(seed)
    for _ in 0..60 {
      act(edit model, edit rng)
      model.drop_orphans()
      listed = signed_in("meg").send(Server.people.list()).filter(person => not person.is_me)
      expect listed.map(person => person.name).sorted() == model.accounts.keys().sorted()
    }

    kill()
    start([])
    for code in model.codes_sent {
      expect accept(code)
        == model.accounts.any((_, one) => one.sender is not none and one.code == code)
    }
  })
}

fn act(edit model: Staffing, edit rng: random.Rng) {
  managers = model.managers()
  (actor, name) = (managers[rng.below(managers.size)], guests[rng.below(guests.size)])
  if actor == name { return }
  (manager, role) = (signed_in(actor), Role.all[rng.below(2)])
  account = copy model.accounts.get(name)
  has_accepted = account is some(one) and one.sender is none
  match (has_accepted, rng.below(6)) {
    (true, 0..=2) => {
      manager.send(Server.people.set_role(id_of(manager, name), role))
      model.accounts[name].role = role
    }
    (true, choice) => {
      manager.send(Server.people.set_disabled(id_of(manager, name), choice == 3))
      model.accounts[name].is_disabled = choice == 3
    }
    (false, 0..=1) if account is some(invited) => {
      expect accept(invited.code)
      model.accounts[name].sender = none
    }
    (false, 2) if account is not none => {
      manager.send(Server.people.withdraw(id_of(manager, name)))
      _ = model.accounts.swap_remove(name)
    }
    (false, _) => {
      code = invite(manager, name, role)
      model.accounts[name] = Account { role, sender: actor, code }
      model.codes_sent.push(code)
    }
  }
}
