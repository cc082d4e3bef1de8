// What the real server keeps of patterns and fittings, and for how long.
import server/scenarios { TestClient, kill, start }
import ./clients { as_ann, path_of, publish, sign_up, start_fitting, try_on, with_server }
import ./samples { blouse_json }

test "a fitting outlasts its pattern, its publisher and a crash" with scenarios {
  as_ann(ann => {
    pat = sign_up("pat")
    blouse = publish(pat, blouse_json())
    fitting = path_of(start_fitting(ann, blouse))
    before = ann.get(fitting).body
    expect pat.delete("/patterns/{blouse}").status() == 204 and pat.delete("/me").status() == 204

    kill()
    start([])
    expect ann.get(fitting).body == before
  })
}

type Member = Int where 0 <= it < 2
type Pick = Int where 0 <= it < 4
type Deed = publish | withdraw(Pick) | fit(Pick) | try_on(Pick) | delete(Pick) | leave | restart
type Deeds = List<(Member, Deed)> where it.size <= 16

// A pattern or a fitting, with the name of the pattern.
data Held { path: Text, member: Int, pattern: Text }

// What the members have, by their own account.
type Holdings {
  members: List<TestClient>,
  names: List<Text> = [],  // Of every pattern that was ever published.
  patterns: List<Held> = [],
  fittings: List<Held> = [],
}

fn pick(all: [Held], number: Pick) -> Held? {
  if all.is_empty() { none } else { all[number % all.size] }
}

fn Holdings.carry_out(edit self, member: Member, deed: Deed) {
  match deed {
    :publish => {
      name = "Sash {@names.size}."
      id = publish(@members[member], samples.sash_json().replace("Sash", name))
      @patterns.push(Held { path: "/patterns/{id}", member, pattern: name })
      @names.push(name)
    }
    :withdraw(number) => {
      held = pick(@patterns, number) else return
      expect @members[held.member].delete(held.path).status() == 204
      @patterns.retain(other => other != held)
    }
    :fit(number) => {
      held = pick(@patterns, number) else return
      started = @members[member].post("{held.path}/fittings", `{"body_mm": {"waist": 700}}`)
      @fittings.push(Held { ..held, path: path_of(started), member })
    }
    :try_on(number) => {
      held = pick(@fittings, number) else return
      try_on(@members[held.member], held.path)
    }
    :delete(number) => {
      held = pick(@fittings, number) else return
      expect @members[held.member].delete(held.path).status() == 204
      @fittings.retain(other => other != held)
    }
    :leave => {
      expect @members[member].delete("/me").status() == 204
      @members[member] = sign_up("member{member}")
      @patterns.retain(held => held.member != member)
      @fittings.retain(held => held.member != member)
    }
    :restart => {
      kill()
      start([])
    }
  }
}

fn Holdings.check_what_is_stored(self) {
  for held in @fittings {
    expect @members[held.member].get(held.path).text_at("pattern") == held.pattern
  }

  rows = scenarios.stored_rows()
  for name in @names {
    uses = [@patterns, @fittings].count(all => all.any(held => held.pattern == name))
    expect rows.sum(row => row.value.count(name)) <= uses
  }
}

// So the room that patterns take is bounded by what was uploaded, and is given back.
test "a pattern is stored once for the catalog and once for all its fittings, and no longer" (
  deeds: Deeds,
) with scenarios {
  set_time_limit(5m)
  with_server(() => {
    var holdings = Holdings { members: [sign_up("member0"), sign_up("member1")] }
    opening: Deeds = [(0, :publish), (1, :fit(0))]
    for (member, deed) in opening + deeds {
      holdings.carry_out(member, deed)
      holdings.check_what_is_stored()
    }
  })
}
