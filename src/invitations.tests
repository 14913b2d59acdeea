// What becomes of an invitation when its sender is disabled or demoted.
import tasks
import server/scenarios { TestClient, anonymous, checkpoint, start }
import ./account
import ./main { play, play_forgetting_senders }
import ./people
import ./reset
import ./roles { Role }
import ./users { invited, listed_id, mailed_code, signed_in }

with scenarios

// Returns the code in the link that's mailed.
fn invite(sender: TestClient, name: Str, role: Role) -> Text {
  since = checkpoint()
  sender.send(Server.people.invite(name, "{name}@example.com", role))
  mailed_code(name, since)
}

// Returns whether the link worked.
fn accept(code: Text) -> Bool {
  accepting = Server.reset.set_password(code, "a-password")
  anonymous().send(accepting) catch error {
    expect error.code == "bad-link"
    return false
  }

  true
}

// Each account, as in "ann walker".
fn accounts(coordinator: TestClient) -> List<Text> {
  coordinator.send(Server.people.list()).map(it => "{it.name} {it.role.name}")
}

test "removing a coordinator deletes just their unaccepted invitations to coordinate" {
  play(() => {
    (admin, (kim, kim_id)) = (signed_in("admin"), invited("kim", :coordinator))
    (lee, max) = (invite(kim, "lee", :coordinator), invite(kim, "max", :coordinator))
    (ned, oz) = (invite(kim, "ned", :walker), invite(kim, "oz", :walker))
    kim.send(Server.people.set_role(listed_id(kim, "oz"), :coordinator))
    expect accept(max)

    admin.send(
      each(Server.people.set_disabled(kim_id, true), Server.people.set_role(kim_id, :walker))
    )
    expect not accept(lee) and not accept(oz)
    expect accounts(admin)[2..] == ["max coordinator", "ned walker"]
    expect accept(ned) and signed_in("max").send(Server.account.me()).is_coordinator
    for name in ["lee", "oz"] { expect accept(invite(admin, name, :coordinator)) }
  })
}

test "an invitation belongs to whoever sent it last" {
  play(() => {
    ((kim, kim_id), (jo, jo_id)) = (invited("kim", :coordinator), invited("jo", :coordinator))
    _ = invite(kim, "lee", :coordinator)
    new_link = invite(jo, "lee", :coordinator)
    removes_kim = each(true, false)
    signed_in("admin")
      .send(Server.people.set_disabled(if removes_kim { kim_id } else { jo_id }, true))
    expect accept(new_link) == removes_kim
  })
}

test "an invitation that was saved with no sender stays" {
  play_forgetting_senders(() => {
    (kim, kim_id) = invited("kim", :coordinator)
    link = invite(kim, "lee", :coordinator)
    start([])
    signed_in("admin").send(Server.people.set_disabled(kim_id, true))
    expect accept(link)
  })
}

test "a call that removes no coordinator deletes no invitation" {
  play(() => {
    (admin, (kim, kim_id)) = (signed_in("admin"), invited("kim", :coordinator))
    (lee, ned) = (invite(kim, "lee", :coordinator), invite(kim, "ned", :walker))
    expect kim.send(Server.people.set_disabled(kim_id, true)) fails e and e.kind is :forbidden
    admin.send(Server.people.set_role(kim_id, :coordinator))
    admin.send(Server.people.set_disabled(kim_id, false))
    expect accept(lee)

    admin.send(Server.people.set_role(kim_id, :walker))
    admin.send(Server.people.set_role(listed_id(admin, "ned"), :coordinator))
    admin.send(Server.people.set_disabled(kim_id, true))
    expect accept(ned)
  })
}

test "an invitation that's sent just as its sender is removed doesn't last" {
  play(() => {
    (admin, (kim, kim_id)) = (signed_in("admin"), invited("kim", :coordinator))
    racing = [
      (kim, Server.people.invite("lee", "lee@example.com", :coordinator)),
      (
        admin,
        each(Server.people.set_disabled(kim_id, true), Server.people.set_role(kim_id, :walker)),
      ),
    ]
    replies = simulate(only: [], () => tasks.map_index(2, i => racing[i].0.post_call(racing[i].1)))
    expect replies[1].status() == 200 and accounts(admin).size == 2
  })
}

// ## Against a plain model

type Sender = kim | jo
type Guest = lee | max | ned

type Step =
  | send(Sender, Guest, Role)
  | give_role(Guest, Role)
  | open_link(Guest)
  | delete(Guest)
  | disable(Sender)
  | demote(Sender)

data Invitee { sender: Sender, role: Role, has_accepted: Bool = false }

test "invitations last just as long as the model says" (steps: [Step; 16]) {
  set_time_limit(5m)
  play(() => {
    admin = signed_in("admin")
    var senders = Sender.all.map(it => invited(it.name, :coordinator).0)
    var model = Map<Guest, Invitee>(), links = Map<Guest, Text>()
    first: List<Step> = [:send(:kim, :lee, :coordinator), :send(:kim, :ned, :walker)]
    last: List<Step> = [:disable(:kim), :open_link(:lee), :open_link(:max), :open_link(:ned)]
    for step in first + steps + last {
      match step {
        :send(sender, guest, role) => if model.get(guest)?.has_accepted != true {
          links[guest] = invite(senders[Int(sender)], guest.name, role)
          model[guest] = Invitee { sender, role }
        }
        :give_role(guest, role) => if edit model.get(guest) is some(invitee) {
          admin.send(Server.people.set_role(listed_id(admin, guest.name), role))
          invitee.role = role
        }
        :open_link(guest) => if links.swap_remove(guest) is some(code) {
          expect accept(code) == model.has(guest)
          if edit model.get(guest) is some(invitee) { invitee.has_accepted = true }
        }
        :delete(guest) => if model.get(guest)?.has_accepted == false {
          admin.send(Server.people.withdraw(listed_id(admin, guest.name)))
          _ = model.swap_remove(guest)
        }
        :disable(sender) | :demote(sender) => {
          // They're let back at once, which mustn't bring an invitation back.
          id = listed_id(admin, sender.name)
          if step is :disable(_) {
            for is_disabled in [true, false] {
              admin.send(Server.people.set_disabled(id, is_disabled))
            }

            senders[Int(sender)] = signed_in(sender.name)
          } else {
            for role in [Role.walker, :coordinator] { admin.send(Server.people.set_role(id, role)) }
          }

          model.retain((_, it) => it.sender != sender or it.role is :walker or it.has_accepted)
        }
      }

      expect accounts(admin)[3..].sorted()
        == model.map((guest, it) => "{guest.name} {it.role.name}").sorted()
    }
  })
}
