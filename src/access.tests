import server/access_test { Customer }
import server/scenarios { anonymous }
import server/two_worlds
import ./account { signed_in }
import ./employees { Details }
import ./main { play }
import ./people { invited }

// This fails if a user can see or change what's another's, or use what's for a higher role. It
// finds each export by itself.
test "each route keeps users apart" with scenarios {
  set_time_limit(5m)
  access_test.run(play, set_up_users, [:shared("/_calls/account/join"), :shared("/_calls/reset/*")])
}

// This plays a scene twice, changing only a secret, and fails if any route then sends an outsider
// something different.
test "only an owner can tell what someone's email address is" with scenarios {
  set_time_limit(5m)
  two_worlds.run(play, worlds => {
    (owner, (bo, _)) = (signed_in("owner"), invited("bo", :writer))
    ann = Details { name: "Ann", employment: none }
    _ = worlds.secretly_either(
      owner: owner,
      outsiders: [bo, anonymous()],
      () => owner.post_call(Server.people.invite(ann, "ann@example.com", :employee)),
      () => owner.post_call(Server.people.invite(ann, "amy@example.com", :employee)),
    )
  })
}

const only_for_owners: List<Text> = [
  "/_calls/people/*", "/_calls/employees/*", "/_calls/categories/*", "/_calls/sample/*",
  "/_calls/readership/*", "/_calls/publishing/publish",
]

const only_for_writers: List<Text> = [
  "/_calls/topics/*", "/_calls/passages/*", "/_calls/publishing/*",
]

// This is called for each of two users, on one server.
fn set_up_users(name: Str) -> Customer {
  (owner, (employee, _), (signed_out, _)) =
    (signed_in("owner"), invited(name), invited("old-{name}"))
  expect signed_out.post("/_calls/sign_out", "").status() == 204
  ((writer, _), (leaver, leaver_id)) =
    (invited("writer-{name}", :writer), invited("left-{name}", :owner))
  Customer {
    people: [employee],
    staff: [copy owner, copy writer],
    staff_only: only_for_owners + only_for_writers,
    refused: [(signed_out, "/_calls/account/me"), (writer, only_for_owners.join(" "))],
    leavers: [(leaver, owner.new_call(Server.people.set_disabled(leaver_id, true)))],
  }
}
