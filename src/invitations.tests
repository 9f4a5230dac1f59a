// An invitation ends when its sender is disabled or given a lower role.
import sim
import tasks
import server/scenarios { TestClient, anonymous, checkpoint, kill, start, wait }
import ./account
import ./main { play }
import ./people
import ./reset
import ./roles { Role }
import ./setup/accounts { id_of, invite_by_mail, invited, lets_in, mailed_code, signed_in }
import ./setup/galleries { small_hall }

with scenarios

fn names_listed(staff: TestClient) -> List<Text> {
  staff.send(Server.people.list()).map(person => person.name)
}

test "disabling an admin withdraws their invitations for good, and nobody else's" {
  play(() => {
    (admin, (eve, eve_id)) = (signed_in("admin"), invited("eve", :admin))
    to_eve2 = invite_by_mail(eve, "eve2", :admin)
    expect lets_in(invite_by_mail(eve, "cy"))
    to_di = invite_by_mail(admin, "di")
    admin.send(Server.people.set_disabled(eve_id, true))
    expect not lets_in(to_eve2)
    expect names_listed(admin) == ["Admin", "eve", "cy", "di"]

    admin.send(Server.people.set_disabled(eve_id, false))
    expect not lets_in(to_eve2)
    expect signed_in("cy").send(Server.account.my_name()) == "cy"
    expect lets_in(to_di)
    expect lets_in(invite_by_mail(admin, "eve2", :admin))
  })
}

test "a lower role withdraws the invitations that they sent last, and a higher one withdraws none" {
  play(() => {
    (admin, (eve, eve_id)) = (signed_in("admin"), invited("eve", :admin))
    (to_eve2, _) = (invite_by_mail(eve, "eve2", :admin), invite_by_mail(eve, "di"))
    to_di = invite_by_mail(admin, "di")
    admin.send(Server.people.set_role(eve_id, :designer))
    expect not lets_in(to_eve2)
    expect lets_in(to_di)

    to_flo = invite_by_mail(eve, "flo")
    admin.send(Server.people.set_role(eve_id, :admin))
    expect lets_in(to_flo)
    expect not lets_in(to_eve2)
  })
}

test "an invitation stays its sender's, though its link is asked for again and its role is changed" {
  play(() => {
    (admin, (eve, eve_id)) = (small_hall().admin, invited("eve", :admin))
    first_code = invite_by_mail(eve, "di", :admin)
    wait(10m)
    since = checkpoint()
    anonymous().send(Server.reset.send_link("di@example.com"))
    second_code = mailed_code("di", since)
    expect second_code != first_code

    admin.send(Server.people.set_role(id_of(admin, "di"), :designer))
    admin.send(Server.people.set_disabled(eve_id, true))
    expect not lets_in(first_code) and not lets_in(second_code)
    expect names_listed(admin) == ["Admin", "ann", "bo", "cy", "eve"]
  })
}

// ## Against a plain model

// Someone who hasn't accepted has a `sender`. `code` is that of their one link that should work.
data Account { role: Role, is_disabled: Bool = false, sender: Text? = none, code: Text? = none }

// `mailed` has every code that has been sent and not used.
type Office { admin: TestClient, accounts: Map<Text, Account>, mailed: List<Text> = [] }

fn Office.invite(edit self, sender: Str, name: Str, role: Role) {
  sending = copy @accounts.get(sender) else return
  if sending.sender is not none or sending.is_disabled or sending.role == :builder { return }
  is_admin = sending.role == :admin
  if @accounts.get(name) is some(earlier) {
    if earlier.sender is none or earlier.is_disabled { return }
    if not is_admin and earlier.role != :builder { return }
  }

  given = if is_admin { role } else { Role.builder }
  code = invite_by_mail(signed_in(sender), name, given)
  @mailed.push(code)
  @accounts[name] = Account { role: given, sender, code }
}

fn Office.try_link(edit self, code: Str) {
  name = @accounts.keys().first_where(it => @accounts[it].code == code)
  expect lets_in(code) == (name is not none)
  @mailed.retain(it => it != code)
  if name is some(joiner) { @accounts[joiner] = Account { role: @accounts[joiner].role } }
}

fn Office.set_role(edit self, name: Str, role: Role) {
  was = copy @accounts.get(name) else return
  @admin.send(Server.people.set_role(id_of(@admin, name), role))
  @accounts[name].role = role
  if Int(role) < Int(was.role) { @accounts.retain((_, account) => account.sender != name) }
}

fn Office.set_disabled(edit self, name: Str, is_disabled: Bool) {
  if not @accounts.has(name) { return }
  @admin.send(Server.people.set_disabled(id_of(@admin, name), is_disabled))
  @accounts[name].is_disabled = is_disabled
  if is_disabled {
    @accounts[name].code = none
    @accounts.retain((_, account) => account.sender != name)
  }
}

fn Office.take_a_step(edit self) {
  (staff, guest) = (sim.one_of(["eve", "fay"]), sim.one_of(["cy", "di", "flo"]))
  (anyone, role) = (sim.one_of([staff, staff, guest]), sim.one_of(Role.all))
  match Sim.below(16) {
    0..=5 => @invite(anyone, guest, role)
    6 => @invite("admin", guest, role)
    7..=8 => @set_role(anyone, role)
    9..=10 => @set_role(anyone, :admin)
    11 => @set_disabled(anyone, true)
    12..=13 => @set_disabled(anyone, false)
    14 => if not @mailed.is_empty() { @try_link(copy sim.one_of(@mailed)) }
    else => {
      kill()
      start([])
    }
  }
}

// The unused parameter has the test run many times, and each run draws other steps.
test "a link works just until its last sender is disabled or demoted, whatever else is done" (
  _seed: u32,
) {
  set_time_limit(2m)
  play(() => {
    var office = Office { admin: signed_in("admin"), accounts: Map() }
    office.accounts["admin"] = Account { role: :admin }
    for (name, role) in [("eve", Role.admin), ("fay", Role.designer)] {
      _ = invited(name, role)
      office.accounts[name] = Account { role }
    }

    for _ in 0..40 {
      office.take_a_step()
      listed = office.admin.send(Server.people.list())
      expect listed.map(it => (copy it.email, it.role.name, it.is_invited)).sorted()
        == office.accounts
          .map((name, it) => ("{name}@example.com", it.role.name, it.sender is not none))
          .sorted()
    }

    for code in copy office.mailed { office.try_link(code) }
  })
}

// ## At the same time

// The first admin disables or demotes someone just as `other` is done, in any order. Returns
// whether that succeeded.
fn while_removing(id: Str, is_disabling: Bool, other: concurrent fn() -> Bool) -> Bool {
  admin = signed_in("admin")
  removing = if is_disabling {
    Server.people.set_disabled(id, true)
  } else {
    Server.people.set_role(id, :designer)
  }

  results = tasks.map_index(2, i => {
    wait(1ms * Sim.below(4))
    if i == 1 { return other() }
    admin.send(removing)
    true
  })

  results[1]
}

// Everyone but the first admin and Eve, with whether they have yet to accept.
fn guests_listed(admin: TestClient) -> List<(Role, Bool)> {
  admin.send(Server.people.list())[2..].map(person => (person.role, person.is_invited))
}

test "an invitation that's sent as its sender is removed is refused or withdrawn" {
  (is_disabling, is_resent) = (each(true, false), each(true, false))
  play(() => {
    (admin, (eve, eve_id)) = (signed_in("admin"), invited("eve", :admin))
    if is_resent { _ = invite_by_mail(admin, "eve2") }
    inviting = Server.people.invite("eve2", "eve2@example.com", :admin)
    simulate(only: [], () => {
      is_sent = while_removing(eve_id, is_disabling, () => eve.post_call(inviting).status() == 200)
      expect guests_listed(admin)
        == if is_resent and not is_sent { [(Role.builder, true)] } else { [] }
    })
  })
}

test "an invitation that's accepted as its sender is removed gives an account that stays, or none" {
  is_disabling = each(true, false)
  play(() => {
    (admin, (eve, eve_id)) = (signed_in("admin"), invited("eve", :admin))
    code = invite_by_mail(eve, "cy", :admin)
    simulate(only: [], () => {
      is_in = while_removing(eve_id, is_disabling, () => lets_in(code))
      expect guests_listed(admin) == if is_in { [(Role.admin, false)] } else { [] }
    })
  })
}

test "an invitation that another admin sends again as its first sender is removed works" {
  is_disabling = each(true, false)
  play(() => {
    (admin, (eve, eve_id)) = (signed_in("admin"), invited("eve", :admin))
    (from_eve, since) = (invite_by_mail(eve, "di", :admin), checkpoint())
    inviting = Server.people.invite("di", "di@example.com", :builder)
    simulate(only: [], () => {
      expect while_removing(eve_id, is_disabling, () => admin.post_call(inviting).status() == 200)
      expect not lets_in(from_eve) and lets_in(mailed_code("di", since))
      expect guests_listed(admin) == [(Role.builder, false)]
    })
  })
}
