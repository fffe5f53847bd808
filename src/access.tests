import server/access_test { Customer }
import server/scenarios { anonymous }
import server/two_worlds
import ./account { joined, signed_in }
import ./main { play }
import ./people { invited }
import ./ships { particulars_for }

// This fails if an officer can see or change what's another's, or use what's only for editors. It
// finds each export by itself, so whatever officers are meant to share has to be listed here.
test "each route keeps users apart" with scenarios {
  set_time_limit(5m)
  access_test.run(play, set_up_users, [
    :shared("/_calls/account/join"),
    :shared("/_calls/reset/*"),
    :shared("/_calls/ships/*"),
  ])
}

// The test above lets a `:shared` route send anything. This one plays a scene twice, changing only
// a secret, and fails if any route then sends an outsider something different.
test "only an editor can tell what someone's email address is" with scenarios {
  set_time_limit(5m)
  two_worlds.run(play, worlds => {
    (editor, bo) = (signed_in("editor"), joined("bo"))
    _ = worlds.secretly_either(
      owner: editor,
      outsiders: [bo, anonymous()],
      () => editor.post_call(Server.people.invite("Ann", "ann@example.com", :officer)),
      () => editor.post_call(Server.people.invite("Ann", "amy@example.com", :officer)),
    )
    _ = bo.send(Server.ships.add(particulars_for("Tern")))
  })
}

// This is called for each of two officers, on one server.
fn set_up_users(name: Str) -> Customer {
  (officer, signed_out, editor) = (joined(name), joined("old-{name}"), signed_in("editor"))
  expect signed_out.post("/_calls/sign_out", "").status() == 204
  (leaver, leaver_id) = invited("left-{name}", :editor)
  Customer {
    people: [officer],
    staff: [copy editor],
    staff_only: ["/_calls/people/*"],
    refused: [(signed_out, "/_calls/account/my_name")],
    leavers: [(leaver, editor.new_call(Server.people.set_disabled(leaver_id, true)))],
  }
}
