// An invitation stops working when its sender stops being a manager.
import server/scenarios { TestClient, anonymous, checkpoint }
import ./account { mailed_code, signed_in }
import ./main { play }
import ./people { hired, id_of }
import ./reset
import ./roles { Role }

with scenarios

// Returns the code in their link.
fn invite(sender: TestClient, name: Str, role: Role) -> Text {
  since = checkpoint()
  sender.send(Server.people.invite(name, "{name.lower_ascii()}@example.com", role))
  mailed_code(name, since)
}

fn accept(code: Str) -> Bool {
  anonymous().post_call(Server.reset.set_password(code, "a-password")).status() == 200
}

test "a manager who is disabled can't come back by an invitation to their spare address" {
  play(() => {
    (meg, ann) = (signed_in("meg"), hired("Ann", :manager))
    code = invite(ann, "Spare", :manager)
    meg.send(Server.people.set_disabled(id_of(meg, "Ann"), true))
    expect not accept(code)
  })
}
