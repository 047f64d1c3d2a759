import test_tabs { open_tab }
import server/scenarios { TestClient, anonymous, checkpoint }
import ./account { mailed_code, signed_in }
import ./main { play }
import ./people
import ./reset
import ./roles { Role }

// Returns someone whom the head rigger has invited, and their account's id.
pub fn invited(name: Str, role: Role = :touring) -> (TestClient, Text) {
  (rigger, since) = (signed_in("rigger"), checkpoint())
  rigger.send(Server.people.invite(name, "{name}@example.com", role))
  anonymous().send(Server.reset.set_password(mailed_code(name, since), "a-password"))
  (signed_in(name), id_of(rigger, name))
}

pub fn id_of(staff: TestClient, name: Str) -> Text {
  everyone = staff.send(Server.people.list())
  copy (everyone.first_where(it => it.email == "{name}@example.com") else panic("not listed")).id
}

test "a head rigger invites someone, changes their role, and disables them"
    with scenarios, test_tabs {
  play(() => {
    (office, since) = (signed_in("rigger").open_tab("/people"), checkpoint())
    office.click("Invite someone")
    office.type("Their name", "ann")
    office.type("Their email", "ann@example.com")
    office.type("Their role", "Engineer")
    office.click("Send invitation")
    anonymous().send(Server.reset.set_password(mailed_code("ann", since), "a-password"))

    ann = signed_in("ann")
    expect ann.send(Server.account.me()).role == :engineer
    office.click("Manage ann@example.com")
    office.click("House crew")
    expect ann.send(Server.account.me()).role == :crew
    office.click("Manage ann@example.com")
    office.click("Disable")
    expect ann.send(Server.account.me()) fails e and e.kind is :signed_out
  })
}

test "nobody but a head rigger lists, invites, renames or promotes people" with scenarios {
  play(() => {
    (ann, ann_id) = invited("ann", each(Role.touring, Role.crew, Role.engineer))
    expect ann.send(Server.people.list()) fails e and e.kind is :forbidden
    expect ann.send(Server.people.invite("cy", "cy@example.com", :touring)) fails e
      and e.kind is :forbidden
    expect ann.send(Server.people.rename(ann_id, Edit.of("ann", "Head rigger"))) fails e
      and e.kind is :forbidden
    expect ann.send(Server.people.set_role(ann_id, :rigger)) fails e and e.kind is :forbidden
  })
}

test "a head rigger can disable another, even the first, but not themselves" with scenarios {
  play(() => {
    ((ann, ann_id), first) = (invited("ann", :rigger), signed_in("rigger"))
    ann.send(Server.people.set_disabled(id_of(ann, "rigger"), true))
    expect first.send(Server.people.list()) fails e and e.kind is :signed_out
    expect ann.send(Server.people.set_disabled(ann_id, true)) fails e and e.kind is :forbidden
  })
}

test "the first head rigger puts their own name on their account" with scenarios, test_tabs {
  play(() => {
    tab = signed_in("rigger").open_tab("/people")
    tab.click("Manage rigger@example.com")
    tab.click("Rename")
    tab.type("Name", "Rae Marlow")
    tab.click("Save")
    expect tab.has_text("Your account", "Rae Marlow")
  })
}
