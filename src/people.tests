import test_tabs { css }
import server/scenarios { checkpoint }
import ./main { play }
import ./people
import ./setup/accounts { id_of, invite_by_mail, invited, lets_in, mailed_code, signed_in }
import ./setup/galleries { small_hall }

test "an admin invites someone as a designer, demotes them, and disables them"
    with scenarios, test_tabs {
  play(() => {
    (office, since) = (signed_in("admin").open_tab("/account"), checkpoint())
    office.click("People")
    office.type("Their name", "ann")
    office.type("Their email", "ann@example.com")
    office.type("Their role", "designer")
    office.click("Invite")
    expect lets_in(mailed_code("ann", since))

    ann = signed_in("ann")
    expect ann.send(Server.people.list()).size == 2
    office.click("Change ann@example.com")
    office.click("Make builder")
    expect ann.send(Server.people.list()) fails e and e.kind is :forbidden
    office.click("Change ann@example.com")
    office.click("Disable")
    expect office.texts(css("tbody tr"))[1] == "ann Disabled ann@example.com Builder"
    expect ann.send(Server.people.list()) fails e and e.kind is :signed_out
  })
}

test "a designer can't give a role, or change their equals or an admin" with scenarios {
  play(() => {
    ((ann, _), _) = (invited("ann", :designer), invited("bo", :designer))
    inviting = Server.people.invite("cy", "cy@example.com", :designer)
    expect ann.send(inviting) fails e and e.kind is :forbidden
    for person in ann.send(Server.people.list()) {
      expect ann.send(Server.people.set_disabled(person.id, true)) fails e and e.kind is :forbidden
    }
  })
}

test "an admin can disable another, even the first, but not themselves" with scenarios {
  play(() => {
    ((ann, ann_id), first) = (invited("ann", :admin), signed_in("admin"))
    ann.send(Server.people.set_disabled(id_of(ann, "admin"), true))
    expect first.send(Server.people.list()) fails e and e.kind is :signed_out
    expect ann.send(Server.people.set_disabled(ann_id, true)) fails e and e.kind is :forbidden
  })
}

test "an invitation that's withdrawn lets nobody in, and one that was accepted can't be"
    with scenarios {
  play(() => {
    (admin, (_, bo_id)) = (signed_in("admin"), invited("bo"))
    code = invite_by_mail(admin, "ann", :designer)
    admin.send(Server.people.withdraw(id_of(admin, "ann")))
    expect not lets_in(code)
    expect admin.send(Server.people.withdraw(bo_id)) fails _
    expect admin.send(Server.people.list()).map(it => it.name) == ["Admin", "bo"]
  })
}

test "an invitation is withdrawn from its row on People" with scenarios, test_tabs {
  play(() => {
    admin = small_hall().admin
    code = invite_by_mail(admin, "di")
    office = admin.open_tab("/people")
    rows = office.texts(css("tbody tr"))
    expect rows.last() == "di Invited di@example.com Builder"
    office.click("Change di@example.com")
    office.click("Withdraw the invitation")
    expect office.texts(css("tbody tr")) == rows[..rows.size - 1] and not lets_in(code)
  })
}
