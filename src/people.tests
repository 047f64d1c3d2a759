import test_tabs
import server/scenarios { TestClient, anonymous, checkpoint, kill, start, wait }
import ./account
import ./helpers/accounts { id_of, invited, mailed_code, signed_in }
import ./helpers/races { race }
import ./helpers/setup { book }
import ./main { play }
import ./reset
import ./shows

test "a head rigger invites someone, changes their role, and disables them"
    with scenarios, test_tabs {
  play(() => {
    (office, since) = (signed_in("rigger").open_tab("/people"), checkpoint())
    office.click("Invite someone")
    office.type("Their name", "ann")
    office.type("Their email", "ann@example.com")
    office.type("Their role", "Engineer")
    office.click("Send invitation")
    anonymous().send(Server.reset.set_password(mailed_code("ann", since), "a-password"))

    ann = signed_in("ann")
    expect ann.send(Server.account.me()).role == :engineer
    office.click("Manage ann@example.com")
    office.click("House crew")
    expect ann.send(Server.account.me()).role == :crew
    office.click("Manage ann@example.com")
    office.click("Disable")
    expect ann.send(Server.account.me()) fails e and e.kind is :signed_out
  })
}

test "nobody but a head rigger lists, invites, renames, promotes or disables people"
    with scenarios {
  play(() => {
    (ann, ann_id) = invited("ann", each(Role.touring, Role.crew, Role.engineer))
    expect ann.send(Server.people.list()) fails e and e.kind is :forbidden
    expect ann.send(Server.people.invite("cy", "cy@example.com", :touring)) fails e
      and e.kind is :forbidden
    expect ann.send(Server.people.rename(ann_id, Edit.of("ann", "Head rigger"))) fails e
      and e.kind is :forbidden
    expect ann.send(Server.people.set_role(ann_id, :rigger)) fails e and e.kind is :forbidden
    expect ann.send(Server.people.set_disabled(invited("bo").1, true)) fails e
      and e.kind is :forbidden
  })
}

test "nobody but a head rigger withdraws an invitation" with scenarios {
  play(() => {
    (rigger, (ann, _)) =
      (signed_in("rigger"), invited("ann", each(Role.touring, Role.crew, Role.engineer)))
    since = checkpoint()
    rigger.send(Server.people.invite("cy", "cy@example.com", :touring))
    withdrawing = Server.people.withdraw(id_of(rigger, "cy"))
    expect ann.send(withdrawing) fails e and e.kind is :forbidden
    expect anonymous().send(withdrawing) fails e and e.kind is :signed_out

    anonymous().send(Server.reset.set_password(mailed_code("cy", since), "a-password"))
    expect signed_in("cy").send(Server.account.me()).name == "cy"
  })
}

test "withdrawing an invitation ends its link, and takes its name off the show" with scenarios {
  play(() => {
    (rigger, (ann, ann_id), since) = (signed_in("rigger"), invited("ann"), checkpoint())
    rigger.send(Server.people.invite("cy", "cy@example.com", :touring))
    (id, code) = (id_of(rigger, "cy"), mailed_code("cy", since))
    show_id = book(rigger, "Tempest", [id, ann_id])
    rigger.send(Server.people.withdraw(id))
    expect anonymous().send(Server.reset.set_password(code, "a-password")) fails _

    // Ann has accepted, so it's too late to withdraw hers.
    expect rigger.send(Server.people.withdraw(ann_id)) fails _
    expect ann.send(Server.shows.get(show_id)).team_names == ["ann"]
  })
}

test "a head rigger can disable another, even the first, but not themselves" with scenarios {
  play(() => {
    ((ann, ann_id), first) = (invited("ann", :rigger), signed_in("rigger"))
    ann.send(Server.people.set_disabled(id_of(ann, "rigger"), true))
    expect first.send(Server.people.list()) fails e and e.kind is :signed_out
    expect ann.send(Server.people.set_disabled(ann_id, true)) fails e and e.kind is :forbidden
  })
}

test "the first head rigger puts their own name on their account" with scenarios, test_tabs {
  play(() => {
    tab = signed_in("rigger").open_tab("/people")
    tab.click("Manage rigger@example.com")
    tab.click("Rename")
    tab.type("Name", "Rae Marlow")
    tab.click("Save")
    expect tab.has_text("Your account", "Rae Marlow")
  })
}

// ## A head rigger who leaves

// Invites someone as a head rigger, and returns the code in their link.
fn invitation(sender: TestClient, name: Str) -> Text {
  since = checkpoint()
  sender.send(Server.people.invite(name, "{name}@example.com", :rigger))
  mailed_code(name, since)
}

fn accepts(code: Str) -> Bool {
  anonymous().post_call(Server.reset.set_password(code, "a-password")).status() == 200
}

fn listed_names(rigger: TestClient) -> List<Text> {
  rigger.send(Server.people.list()).map(it => Text(it.name)).sorted()
}

test "a dismissed head rigger's own invitations are withdrawn for good" with scenarios {
  play(() => {
    (first, (rae, rae_id)) = (signed_in("rigger"), invited("rae", :rigger))
    expect accepts(invitation(rae, "ann"))
    _ = invitation(rae, "bo")
    (for_cy, for_bo) = (invitation(rae, "cy"), invitation(first, "bo"))
    steps = each(
      [Server.people.set_disabled(rae_id, true), Server.people.set_disabled(rae_id, false)],
      [Server.people.set_role(rae_id, :crew), Server.people.set_role(rae_id, :rigger)],
    )
    for step in steps {
      first.send(step)
      expect not accepts(for_cy)
      expect listed_names(first) == ["Head rigger", "ann", "bo", "rae"]
    }

    expect signed_in("ann").send(Server.account.me()).name == "ann"
    expect accepts(for_bo)
  })
}

// Rae is a second head rigger, and Cy is the one who is invited.
type Step = rae_invites | first_invites | withdraw | disable | enable | give_role(Role) | crash

test "after any steps, just the newest link works, and only if its sender never lost their job" (
  steps: [Step; 5],
) with scenarios {
  set_time_limit(3m)
  play(() => {
    (first, (rae, rae_id)) = (signed_in("rigger"), invited("rae", :rigger))
    var codes: List<Text> = [invitation(rae, "cy")]
    var sender: Text? = "rae", is_disabled = false, role = Role.rigger
    for step in steps {
      match step {
        :rae_invites => if role is :rigger and not is_disabled {
          codes.push(invitation(signed_in("rae"), "cy"))
          sender = "rae"
        }
        :first_invites => {
          codes.push(invitation(first, "cy"))
          sender = "first"
        }
        :withdraw => if sender.take() is not none {
          first.send(Server.people.withdraw(id_of(first, "cy")))
        }
        :disable | :enable => {
          is_disabled = step is :disable
          first.send(Server.people.set_disabled(rae_id, is_disabled))
        }
        :give_role(given) => {
          role = given
          first.send(Server.people.set_role(rae_id, role))
        }
        :crash => {
          wait(1m)  // Or else the last mail could be sent again, with a newer code.
          kill()
          start([])
        }
      }

      if sender == "rae" and (is_disabled or role is not :rigger) { sender = none }
      expect listed_names(first).has("cy") == (sender is not none)
    }

    for i, code in codes {
      expect accepts(code) == (sender is not none and i == codes.size - 1)
    }
  })
}

test "an invitation that races its sender's dismissal isn't left standing" with scenarios {
  set_time_limit(3m)
  play(() => {
    (first, (rae, rae_id)) = (signed_in("rigger"), invited("rae", :rigger))
    inviting = rae.new_call(Server.people.invite("cy", "cy@example.com", :rigger))
    dismissing = first.new_call(
      each(Server.people.set_disabled(rae_id, true), Server.people.set_role(rae_id, :crew))
    )
    (_, dismissed) = race(inviting, dismissing, each(-1s, -1ms, 0s, 1ms, 1s))
    expect dismissed.status() == 200 and listed_names(first) == ["Head rigger", "rae"]
  })
}

test "a head rigger can't stave off dismissal by disabling someone they've invited" with scenarios {
  play(() => {
    (first, (rae, rae_id)) = (signed_in("rigger"), invited("rae", :rigger))
    _ = invitation(rae, "cy")
    rae.send(Server.people.set_disabled(id_of(rae, "cy"), true))
    first.send(Server.people.set_disabled(rae_id, true))
    expect listed_names(first) == ["Head rigger", "rae"]
  })
}
