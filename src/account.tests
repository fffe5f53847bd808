import test_tabs { css, open_tab }
import server/scenarios { anonymous, checkpoint, wait }
import ./main { play }
import ./people
import ./sample_fleet { sample_fleet }
import ./scene_pages { sign_in_by_form }
import ./scene_people { id_of, is_taken, new_officer, signed_in }
import ./scene_records { section_of, texts }

test "signing in takes the right password, which its owner can change" with scenarios, test_tabs {
  play(() => {
    (_, tab) = (new_officer("ann"), open_tab("/"))
    sign_in_by_form(tab, "ann", "a-wrong-one")
    expect tab.is_visible("Those details don't match an account.")
    sign_in_by_form(tab, "ann", "a-password")
    tab.visit("/account")
    tab.type("Current password", "a-password")
    tab.type("New password", "another-password")
    tab.click("Change password")
    expect tab.is_visible("Your password has been changed.")
  })
}

// Stet's starter has this call, and so had earlier releases.
test "a request to join is refused, and makes no account and sends no mail" with scenarios {
  play(() => {
    (editor, since) = (signed_in("editor"), checkpoint())
    details = `"name":"Ann","email":"ann@example.com","password":"a-password"`
    code = each("null", `"k7qm-2x9d-ht4b"`)
    reply = anonymous().post("/_calls/account/join", "\{{details},\"code\":{code}}")
    expect reply.status() == 400  // as for any call that the server doesn't have
    wait(1m)
    expect since.outgoing_calls("MAIL ann@example.com").is_empty()
    expect editor.send(Server.people.list()).size == 1
    expect anonymous().send(Server.account.sign_in("ann@example.com", "a-password")) fails _
  })
}

test "after signing out, a ship's address has only the way in" with scenarios, test_tabs {
  play(() => {
    fleet = sample_fleet()
    tab = fleet.aino.open_tab("/")
    tab.click("Account of Aino")
    tab.click("Sign out")
    tab.visit("/ships/{fleet.tern}")
    expect not tab.screen().contains("Bothnia") and tab.count(css(".note")) == 0
    expect tab.texts(css("button")) == ["Sign in"]
    expect tab.is_visible("New here? Ask a fleet editor to invite you.")
  })
}

test "a note that's being written outlasts its session, and is saved once after signing in again"
    with scenarios, test_tabs {
  play(() => {
    fleet = sample_fleet()
    tab = fleet.aino.open_tab("/ships/{fleet.tanker}")
    tab.click("Add a note on Towing")
    tab.type("What you saw", "Tows well.")
    for is_disabled in [true, false] {
      fleet.editor.send(Server.people.set_disabled(id_of(fleet.editor, "aino"), is_disabled))
    }

    // The page may hear of that by itself, or only when it saves.
    wait(each(0s, 1m))
    if not tab.is_visible("Your session has ended.") { tab.click("Save the note") }
    expect tab.is_visible("Your session has ended.")
    expect section_of(fleet.mikko, fleet.tanker).own.is_empty()

    sign_in_by_form(tab, "aino", "a-password")
    expect tab.value("What you saw") == "Tows well."
    tab.click("Save the note")
    expect texts(section_of(fleet.mikko, fleet.tanker).own) == ["Tows well."]
  })
}

test "someone changes their name" with scenarios, test_tabs {
  play(() => {
    tab = signed_in("editor").open_tab("/account")
    tab.type("Name", "Eeva Laine")
    tab.click("Save name")
    expect tab.is_visible("Account of Eeva Laine")
  })
}

test "nobody can take a colleague's name, and so sign notes with it" with scenarios {
  play(() => {
    (_, bo) = (new_officer("ann"), new_officer("bo"))
    for taken in ["Ann ", "Fleet  editor", "Fleet\u{a0}editor", "a\u{200b}nn"] {
      expect bo.send(Server.account.rename(Edit.of("bo", taken))) fails e and e.message == is_taken
    }

    expect bo.send(Server.account.rename(Edit.of("bo", "\u{202e}nna"))) fails e
      and e.message == "Type the name in one alphabet, with no symbols or hidden characters."
    expect bo.send(Server.account.rename(Edit.of("bo", "Bo"))) == "Bo"
  })
}

test "nobody can imitate a colleague's signature with a look-alike letter or a dot" with scenarios {
  play(() => {
    (_, bo) = (new_officer("Aino"), new_officer("bo"))

    // The first has a Cyrillic А. The second reads as Aino's name and then her icebreaker.
    imitation = each("\u{410}ino", "Aino · Polaris")
    expect bo.send(Server.account.rename(Edit.of("bo", imitation))) fails e and e.kind is :invalid
    inviting = Server.people.invite(imitation, "cy@example.com", :officer)
    expect signed_in("editor").send(inviting) fails e and e.kind is :invalid
  })
}

test "the form says that a name is taken, and a name that's given up is free"
    with scenarios, test_tabs {
  play(() => {
    (ann, tab) = (new_officer("ann"), new_officer("bo").open_tab("/account"))
    tab.type("Name", "Ann")
    tab.click("Save name")
    expect tab.is_visible(is_taken) and tab.is_visible("Account of bo")
    _ = ann.send(Server.account.rename(Edit.of("ann", "Ann Berg")))
    tab.click("Save name")
    expect tab.is_visible("Account of Ann")
  })
}

test "night colors are remembered on the device" with scenarios, test_tabs {
  play(() => {
    tab = new_officer("ann").open_tab("/")
    tab.click("Night colors")
    tab.reload()
    expect tab.attribute("Night colors", "aria-pressed") == "true"
    tab.click("Night colors")
    tab.reload()
    expect tab.attribute("Night colors", "aria-pressed") == "false"
  })
}
