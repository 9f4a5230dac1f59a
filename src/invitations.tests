// An invitation ends when its sender is disabled or given a lower role.
import server/scenarios { TestClient, anonymous, checkpoint }
import ./account { mailed_code, signed_in }
import ./main { play }
import ./people { id_of, invited }
import ./reset
import ./roles { Role }

with scenarios

// Sends an invitation, and returns the code in its link.
fn invite(sender: TestClient, name: Str, role: Role = :builder) -> Text {
  since = checkpoint()
  sender.send(Server.people.invite(name, "{name}@example.com", role))
  mailed_code(name, since)
}

// Uses a link, and returns whether it worked.
fn lets_in(code: Str) -> Bool {
  anonymous().send(Server.reset.set_password(code, "a-password")) catch refusal {
    expect refusal.code == "bad_code"
    return false
  }

  true
}

fn names_listed(staff: TestClient) -> List<Text> {
  staff.send(Server.people.list()).map(person => person.name)
}

test "disabling an admin withdraws their invitations for good, and nobody else's" {
  play(() => {
    (admin, (eve, eve_id)) = (signed_in("admin"), invited("eve", :admin))
    to_eve2 = invite(eve, "eve2", :admin)
    expect lets_in(invite(eve, "cy"))
    to_di = invite(admin, "di")
    admin.send(Server.people.set_disabled(eve_id, true))
    expect not lets_in(to_eve2)
    expect names_listed(admin) == ["Admin", "eve", "cy", "di"]

    admin.send(Server.people.set_disabled(eve_id, false))
    expect not lets_in(to_eve2)
    expect signed_in("cy").send(Server.account.my_name()) == "cy"
    expect lets_in(to_di)
    expect lets_in(invite(admin, "eve2", :admin))
  })
}

test "a lower role withdraws the invitations that they sent last, and a higher one withdraws none" {
  play(() => {
    (admin, (eve, eve_id)) = (signed_in("admin"), invited("eve", :admin))
    (to_eve2, _) = (invite(eve, "eve2", :admin), invite(eve, "di"))
    to_di = invite(admin, "di")
    admin.send(Server.people.set_role(eve_id, :designer))
    expect not lets_in(to_eve2)
    expect lets_in(to_di)

    to_flo = invite(eve, "flo")
    admin.send(Server.people.set_role(eve_id, :admin))
    expect lets_in(to_flo)
    expect not lets_in(to_eve2)
  })
}
