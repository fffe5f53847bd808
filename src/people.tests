import test_tabs
import server/scenarios { anonymous, checkpoint, start, wait }
import ./main { play }
import ./reset
import ./roles { Role }
import ./scene_people { id_of, invited, is_taken, mailed_code, signed_in }

test "an editor invites another, demotes them, and disables them" with scenarios, test_tabs {
  play(() => {
    (office, since) = (signed_in("editor").open_tab("/"), checkpoint())
    office.click("People")
    office.type("Their name", "ann")
    office.type("Their email", "ann@example.com")
    office.type("Their role", "editor")
    office.click("Invite")
    anonymous().send(Server.reset.set_password(mailed_code("ann", since), "a-password"))

    ann = signed_in("ann")
    expect ann.send(Server.people.list()).size == 2
    office.click("Change ann@example.com")
    office.click("Make them an officer")
    expect ann.send(Server.people.list()) fails e and e.kind is :forbidden
    office.click("Change ann@example.com")
    office.click("Disable")
    expect ann.send(Server.people.list()) fails e and e.kind is :signed_out
  })
}

test "an officer can't invite anyone, give a role or disable an account" with scenarios, test_tabs {
  play(() => {
    ((ann, ann_id), (_, bo_id)) = (invited("ann"), invited("bo"))
    expect not ann.open_tab("/").is_visible("People")
    inviting = Server.people.invite("cy", "cy@example.com", :officer)
    expect ann.send(inviting) fails e and e.kind is :forbidden
    expect ann.send(Server.people.set_role(ann_id, :editor)) fails e and e.kind is :forbidden
    expect ann.send(Server.people.set_disabled(bo_id, true)) fails e and e.kind is :forbidden
  })
}

test "an editor can disable another, even the first, but not themselves" with scenarios {
  play(() => {
    ((ann, ann_id), first) = (invited("ann", :editor), signed_in("editor"))
    ann.send(Server.people.set_disabled(id_of(ann, "editor"), true))
    expect first.send(Server.people.list()) fails e and e.kind is :signed_out
    expect ann.send(Server.people.set_disabled(ann_id, true)) fails e and e.kind is :forbidden
  })
}

test "an editor who has been disabled can't get back in by an invitation that they sent"
    with scenarios {
  play(() => {
    ((ann, ann_id), since) = (invited("ann", :editor), checkpoint())
    ann.send(Server.people.invite("Ann at home", "home@example.com", :editor))
    code = mailed_code("home", since)
    signed_in("editor").send(Server.people.set_disabled(ann_id, true))
    expect anonymous().send(Server.reset.set_password(code, "a-password")) fails e
      and e.message.ends_with("Ask to be invited again.")
    expect anonymous().send(Server.account.sign_in("home@example.com", "a-password")) fails _
  })
}

test "an invitation works just while the last to send it is an editor who can sign in"
    with scenarios {
  play(() => {
    (first, (ann, ann_id), role) =
      (signed_in("editor"), invited("ann", :editor), each(Role.officer, Role.editor))
    var since = checkpoint()
    ann.send(Server.people.invite("bo", "bo@example.com", role))
    var code = mailed_code("bo", since)

    (is_demoted, is_disabled) = (each(false, true), each(false, true))
    if is_demoted { first.send(Server.people.set_role(ann_id, :officer)) }
    if is_disabled { first.send(Server.people.set_disabled(ann_id, true)) }

    wait(15m)
    since = checkpoint()
    link = each("the first", "asked for by bo", "sent by the other editor")
    if link == "asked for by bo" { anonymous().send(Server.reset.send_link("bo@example.com")) }
    is_sent_again = link == "sent by the other editor"
    if is_sent_again {
      first.send(Server.people.invite("bo", "bo@example.com", role))
    }

    if link != "the first" { code = mailed_code("bo", since) }

    _ = anonymous().post_call(Server.reset.set_password(code, "a-password"))
    signing_in = anonymous().post_call(Server.account.sign_in("bo@example.com", "a-password"))
    expect (signing_in.status() < 300) == (is_sent_again or not (is_demoted or is_disabled))
  })
}

test "someone who has accepted can still reset their password after their inviter has left"
    with scenarios {
  play(() => {
    ((ann, _), _) = (invited("ann", :editor), invited("bo"))
    ann.send(Server.people.set_disabled(id_of(ann, "editor"), true))
    wait(15m)
    since = checkpoint()
    anonymous().send(Server.reset.send_link("bo@example.com"))
    expect anonymous()
      .send(Server.reset.set_password(mailed_code("bo", since), "another-password")) succeeds
  })
}

test "a namesake can't be invited, and gets no account or mail" with scenarios, test_tabs {
  play(() => {
    (editor, (_, aino_id)) = (signed_in("editor"), invited("Aino"))
    editor.send(Server.people.set_disabled(aino_id, each(false, true)))
    (office, since) = (editor.open_tab("/people"), checkpoint())
    office.type("Their name", "Aino")
    office.type("Their email", "other@example.com")
    office.click("Invite")
    expect office.is_visible(is_taken)
    wait(1m)
    expect since.outgoing_calls("MAIL other@example.com").is_empty()
    expect editor.send(Server.people.list()).size == 2
  })
}

test "an invitation holds its name until it's withdrawn, and can be sent again" with scenarios {
  play(() => {
    editor = signed_in("editor")
    for _ in 0..2 {
      editor.send(Server.people.invite("Aino", "aino@example.com", :officer))
    }

    namesake = Server.people.invite("Aino", "other@example.com", :officer)
    expect editor.send(namesake) fails e and e.message == is_taken
    editor.send(Server.people.withdraw(id_of(editor, "aino")))
    expect editor.send(namesake) succeeds
  })
}

test "a list that's out of date can't withdraw the invitation of someone who has accepted"
    with scenarios {
  play(() => {
    (ann, ann_id) = invited("ann")
    expect signed_in("editor").send(Server.people.withdraw(ann_id)) fails e and e.code == "in_use"
    expect ann.send(Server.account.my_name()) == "ann"
  })
}

test "each editor that a new ADMIN_EMAIL adds has a name of their own" with scenarios {
  play(() => {
    for login in ["second", "third"] {
      start(["ADMIN_EMAIL={login}@example.com", "ADMIN_PASSWORD=a-password"])
    }

    expect ["editor", "second", "third"].map(it => signed_in(it).send(Server.account.my_name()))
      == ["Fleet editor", "Fleet editor 2", "Fleet editor 3"]
  })
}
