// What becomes of an invitation when its sender is disabled or demoted.
import server/scenarios { TestClient, anonymous, checkpoint }
import ./account { mailed_code, signed_in }
import ./main { play }
import ./people { id_of, invited }
import ./reset
import ./roles { Role }

with scenarios

// Returns the code in the link that's mailed.
fn invite(sender: TestClient, name: Str, role: Role) -> Text {
  since = checkpoint()
  sender.send(Server.people.invite(name, "{name}@example.com", role))
  mailed_code(name, since)
}

// Returns whether the link worked.
fn accept(code: Text) -> Bool {
  accepting = Server.reset.set_password(code, "a-password")
  anonymous().send(accepting) catch error {
    expect error.code == "bad-link"
    return false
  }

  true
}

// Each account, as in "ann walker".
fn accounts(coordinator: TestClient) -> List<Text> {
  coordinator.send(Server.people.list()).map(it => "{it.name} {it.role.name}")
}

test "removing a coordinator deletes just their unaccepted invitations to coordinate" {
  play(() => {
    (admin, (kim, kim_id)) = (signed_in("admin"), invited("kim", :coordinator))
    (lee, max) = (invite(kim, "lee", :coordinator), invite(kim, "max", :coordinator))
    (ned, oz) = (invite(kim, "ned", :walker), invite(kim, "oz", :walker))
    kim.send(Server.people.set_role(id_of(kim, "oz"), :coordinator))
    expect accept(max)

    admin.send(
      each(Server.people.set_disabled(kim_id, true), Server.people.set_role(kim_id, :walker))
    )
    expect not accept(lee) and not accept(oz)
    expect accounts(admin)[2..] == ["max coordinator", "ned walker"]
    expect accept(ned) and signed_in("max").send(Server.account.me()).is_coordinator
    for name in ["lee", "oz"] { expect accept(invite(admin, name, :coordinator)) }
  })
}

test "an invitation belongs to whoever sent it last" {
  play(() => {
    ((kim, kim_id), (jo, jo_id)) = (invited("kim", :coordinator), invited("jo", :coordinator))
    _ = invite(kim, "lee", :coordinator)
    new_link = invite(jo, "lee", :coordinator)
    removes_kim = each(true, false)
    signed_in("admin")
      .send(Server.people.set_disabled(if removes_kim { kim_id } else { jo_id }, true))
    expect accept(new_link) == removes_kim
  })
}
