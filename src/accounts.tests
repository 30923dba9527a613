import server/scenarios { anonymous, checkpoint, start }
import ./scenes { advertise, define, drafted, five_salaries, hire, with_board, with_server }

with scenarios

test "only an admin adds staff, and never another admin" {
  with_server(() => {
    (boss, editor) = (scenes.log_in("boss"), hire("eve", "editor"))
    analyst = `{"name":"ann","password":"ann password","role":"analyst"}`
    expect anonymous().post("/staff", analyst).status() == 401
    expect editor.post("/staff", analyst).status() == 403
    expect boss.post("/staff", analyst.replace("analyst", "admin")).status() == 400
    expect boss.post("/staff", analyst).status() == 201
    expect boss.post("/staff", analyst).status() == 409
    staff = boss.get("/staff")
    expect [0, 1, 2].map(at => staff.text_at("items.{at}.role")) == ["admin", "editor", "analyst"]
  })
}

test "someone who is removed loses access at once" {
  with_server(() => {
    (boss, ann) = (scenes.log_in("boss"), hire("ann", "analyst"))
    expect define(ann, "regions", ["au"]).status() == 200
    staff = boss.get("/staff")
    expect boss.delete("/staff/{staff.text_at("items.0.id")}").status() == 403
    expect boss.delete("/staff/{staff.text_at("items.1.id")}").status() == 204
    expect define(ann, "regions", ["nz"]).status() == 401
  })
}

test "a new password replaces the one that the admin chose" {
  with_server(() => {
    ann = hire("ann", "analyst")
    change = `{"old_password":"ann password","new_password":"only ann knows"}`
    expect ann.post("/password", change).status() == 200
    expect anonymous().post("/login", `{"name":"ann","password":"ann password"}`).status() == 401
    expect anonymous().post("/login", `{"name":"ann","password":"only ann knows"}`).status() == 200
  })
}

test "an admin who has left can be removed, and then can't release an edition" {
  with_board(ann => {
    advertise(ann, "perth", 2026, five_salaries)
    (edition, boss) = (drafted(ann), scenes.log_in("boss"))
    start(["ADMIN_NAME=heir", "ADMIN_PASSWORD=heir password"])
    heir = scenes.log_in("heir")
    expect heir.delete("/staff/{heir.get("/staff").text_at("items.0.id")}").status() == 204
    expect boss.post("{edition}/release", "").status() == 401
    expect heir.post("{edition}/release", "").status() == 200
  })
}

test "whoever runs the server can replace any admin, and can't be thrown out by them" {
  set_time_limit(120s)
  oldest_first = ["boss", "bea", "cal"]
  for caller in 0..oldest_first.size {
    for target in 0..oldest_first.size {
      with_server(() => {
        // Starting again with a name that has been used neither adds nor promotes anyone.
        for name in ["bea", "bea", "boss", "cal", "bea"] {
          start(["ADMIN_NAME={name}", "ADMIN_PASSWORD={name} password"])
        }

        admins = oldest_first.map(name => scenes.log_in(name))
        staff = admins[caller].get("/staff")
        expect staff.int_at("items.size") == oldest_first.size
        expect staff.text_at("items.{target}.name") == oldest_first[target]
        expect staff.text_at("items.{target}.role") == "admin"

        removal = admins[caller].delete("/staff/{staff.text_at("items.{target}.id")}")
        outcome = (removal.status(), admins[target].get("/staff").status())
        expect outcome == if target < caller { (204, 401) } else { (403, 200) }
      })
    }
  }
}

// Restarts the server with this `ADMIN_NAME`, and returns whether it warned about the name.
fn warns_of(name: Str) -> Bool {
  since = checkpoint()
  start(["ADMIN_NAME={name}", "ADMIN_PASSWORD=another password"])
  since.was_logged("WARNING: no working admin has the admin's name")
}

test "a restart warns of an editor's name, and not of the admin's own" {
  with_server(() => {
    _ = hire("edna", "editor")
    expect not warns_of("boss")
    expect scenes.log_in("boss").get("/staff").status() == 200

    expect warns_of("edna")
    expect scenes.log_in("boss").get("/staff").text_at("items.1.role") == "editor"
  })
}

test "a restart warns exactly when a used name isn't a working admin's, and changes nobody" {
  with_server(() => {
    for name in ["gone", "rehired", "bea@example.com", "Émile", "last"] {
      since = checkpoint()
      start(["ADMIN_NAME={name}", "ADMIN_PASSWORD={name} password"])
      expect not since.was_logged("no working admin")
    }

    last = scenes.log_in("last")
    for _ in ["gone", "rehired"] {
      expect last.delete("/staff/{last.get("/staff").text_at("items.1.id")}").status() == 204
    }

    for (name, role) in [("ann", "analyst"), ("edna", "editor"), ("rehired", "editor")] {
      _ = hire(name, role)
    }

    staff = last.get("/staff").body
    for name in ["boss", "BOSS", " boss ", "bea@example.com", "émile", "last"] {
      expect not warns_of(name)
    }

    for name in ["ann", "edna", "EDNA", "gone", "rehired"] { expect warns_of(name) }

    // Nobody's role or password has changed.
    expect last.get("/staff").body == staff
    for name in ["boss", "last", "ann", "edna", "rehired"] { _ = scenes.log_in(name) }
  })
}

// This is how someone is made an admin under their own name.
test "a removed editor's name is free, so it adds an admin without a warning" {
  with_server(() => {
    (boss, _) = (scenes.log_in("boss"), hire("edna", "editor"))
    expect boss.delete("/staff/{boss.get("/staff").text_at("items.1.id")}").status() == 204
    expect not warns_of("edna")
    expect boss.get("/staff").text_at("items.1.role") == "admin"
  })
}

test "logging out ends just that session" {
  with_server(() => {
    (first, second) = (hire("ann", "analyst"), scenes.log_in("ann"))
    expect first.post("/logout", "").status() == 204
    expect first.get("/hierarchies/regions").status() == 401
    expect second.get("/hierarchies/regions").status() == 200
  })
}

test "a removed analyst's draft is hidden from them, and can still be released" {
  with_board(ann => {
    advertise(ann, "perth", 2026, List.filled(5, 90_000))
    (edition, boss) = (drafted(ann), scenes.log_in("boss"))
    expect boss.delete("/staff/{boss.get("/staff").text_at("items.1.id")}").status() == 204
    expect ann.get(edition).status() == 404
    expect boss.post("{edition}/release", "").status() == 200
    expect anonymous().get("{edition}/figures/nurse/perth").int_at("range.middle") == 90_000
  })
}
