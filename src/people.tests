import test_tabs { css, open_tab }
import server/scenarios { TestClient, anonymous, checkpoint }
import ./account { choreographer, mailed_code, signed_in }
import ./main { play }
import ./people
import ./reset
import ./roles { Role }

// Returns someone whom the choreographer has invited, and their account's id.
pub fn invited(name: Str, role: Role = :dancer) -> (TestClient, Text) {
  (cleo, since) = (choreographer(), checkpoint())
  cleo.send(Server.people.invite(name, "{name}@example.com", role))
  anonymous().send(Server.reset.set_password(mailed_code(name, since), "a-password"))
  (signed_in(name), id_of(cleo, name))
}

fn id_of(staff: TestClient, name: Str) -> Text {
  everyone = staff.send(Server.people.list())
  copy (everyone.first_where(it => it.email == "{name}@example.com") else panic("not listed")).id
}

test "a choreographer invites an assistant, demotes them, and disables them"
    with scenarios, test_tabs {
  play(() => {
    (office, since) = (choreographer().open_tab("/account"), checkpoint())
    office.click("People")
    office.type("Their name", "ann")
    office.type("Their email", "ann@example.com")
    office.type("Their role", "assistant")
    office.click("Invite")
    anonymous().send(Server.reset.set_password(mailed_code("ann", since), "a-password"))

    ann = signed_in("ann")
    expect ann.send(Server.people.list()).size == 2
    office.click("Manage ann@example.com")
    office.click("Make dancer")
    expect ann.send(Server.people.list()) fails e and e.kind is :forbidden
    for target in ["Manage ann@example.com", "Disable", "Disable account"] { office.click(target) }
    expect ann.send(Server.people.list()) fails e and e.kind is :signed_out
  })
}

test "an assistant can't give a role, or change their equals or a choreographer" with scenarios {
  play(() => {
    ((ann, _), _) = (invited("ann", :assistant), invited("bo", :assistant))
    inviting = Server.people.invite("cy", "cy@example.com", :assistant)
    expect ann.send(inviting) fails e and e.kind is :forbidden
    for person in ann.send(Server.people.list()) {
      expect ann.send(Server.people.set_disabled(person.id, true)) fails e and e.kind is :forbidden
    }
  })
}

test "a choreographer can disable another, even the first, but not themselves" with scenarios {
  play(() => {
    ((ann, ann_id), first) = (invited("ann", :choreographer), choreographer())
    ann.send(Server.people.set_disabled(id_of(ann, "cleo"), true))
    expect first.send(Server.people.list()) fails e and e.kind is :signed_out
    expect ann.send(Server.people.set_disabled(ann_id, true)) fails e and e.kind is :forbidden
  })
}

test "the first choreographer puts in their own name" with scenarios, test_tabs {
  play(() => {
    tab = choreographer().open_tab("/people")
    tab.click("Manage cleo@example.com")
    tab.click("Rename")
    tab.type("New name", "Cleo Marsh")
    tab.click("Save")
    expect choreographer().send(Server.account.me()).name == "Cleo Marsh"
  })
}

test "an assistant can send a dancer a new link, but only a choreographer can rename them with it"
    with scenarios {
  play(() => {
    (cleo, (ash, _)) = (choreographer(), invited("ash", :assistant))
    cleo.send(Server.people.invite("Dee", "dee@example.com", :dancer))
    expect ash.send(Server.people.invite("Eve", "dee@example.com", :dancer)) fails e
      and e.message == "That address was invited as Dee. Only the choreographer can change a name."

    since = checkpoint()
    ash.send(Server.people.invite("Dee", "dee@example.com", :dancer))
    _ = mailed_code("dee", since)
    cleo.send(Server.people.invite("Dee Marsh", "dee@example.com", :dancer))
    expect cleo.send(Server.people.list()).any(person => person.name == "Dee Marsh")
  })
}

test "withdrawing an invitation asks first, since the clearance goes with it"
    with scenarios, test_tabs {
  play(() => {
    cleo = choreographer()
    cleo.send(Server.people.invite("Dee", "dee@example.com", :dancer))
    tab = cleo.open_tab("/people")
    for target in ["Manage dee@example.com", "Withdraw invitation"] { tab.click(target) }
    expect cleo.send(Server.people.list()).size == 2
    expect tab.has_text(css("dialog"), "Any clearance that they have will be gone for good")
    tab.click("Withdraw it")
    expect cleo.send(Server.people.list()).size == 1
  })
}
