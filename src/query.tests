// The names and values that a query may have, through the real server.
import server/scenarios
import ./clients { as_ann, blamed, new_tunic }

test "a misspelled query is refused, and names its mistake" with scenarios {
  as_ann(ann => {
    fabric = "{new_tunic(ann)}/fabric"
    expect blamed(ann.get("{fabric}?width=900")) == "width"
    expect blamed(ann.get("{fabric}?width_mm=900&nap=1")) == "nap"
    expect blamed(ann.get("/patterns?limt=1")) == "limt"
    expect blamed(ann.get("/fittings?limt=1")) == "limt"
    expect ann.get("{fabric}?width_mm=900").int_at("length_mm") == 1_700
    expect ann.get(fabric).int_at("length_mm") == 1_000
  })
}

type QueryName = Text where not it.is_empty()

test "a query is refused just if it has a name that its route doesn't take, wherever that is" (
  drawn: QueryName,
) with scenarios {
  as_ann(ann => {
    fabric = "{new_tunic(ann)}/fabric"
    for (path, taken) in [
      (fabric[..], "width_mm=900"),
      ("/patterns", "from=&limit=1"),
      ("/fittings", "from=&limit=1"),
    ] {
      expect ann.get("{path}?{taken}").status() == 200
      for name in [drawn[..], "width_mm", "from", "limit", "Width_mm", "limit "] {
        if url.find_param(taken, name) is not none { continue }
        sent = name.percent_encode()
        for query in ["{sent}=1", "{sent}=&{taken}", "{taken}&{sent}"] {
          expect blamed(ann.get("{path}?{query}")) == name
        }
      }
    }
  })
}

test "a name that's taken may be escaped, and empty parts of a query aren't names" with scenarios {
  as_ann(ann => {
    fabric = "{new_tunic(ann)}/fabric"
    expect ann.get("{fabric}?&width%5Fmm=900&&").int_at("length_mm") == 1_700
    expect ann.get("{fabric}?").int_at("length_mm") == 1_000
    expect ann.get("{fabric}?=900").status() == 400
  })
}

test "fittings are listed a page at a time, and a page has from 1 to 200" with scenarios {
  as_ann(ann => {
    paths = List.filled_by(3, _ => new_tunic(ann))
    first = ann.get("/fittings?limit=2")
    expect first.int_at("fittings.size") == 2
    expect [0, 1].map(at => "/fittings/{first.text_at("fittings.{at}.id")}") == paths[..2]

    last = ann.get("/fittings?limit=2&from={first.text_at("next")}")
    expect last.int_at("fittings.size") == 1
    expect "/fittings/{last.text_at("fittings.0.id")}" == paths[2]
    expect last.json_at("next") == "null"

    for limit in [0, 201] { expect blamed(ann.get("/fittings?limit={limit}")) == "limit" }
    expect ann.get("/fittings?limit=200").int_at("fittings.size") == 3
  })
}

test "a width has to take the widest altered piece, and a bad one is blamed before an unknown name"
    with scenarios {
  as_ann(ann => {
    fabric = "{new_tunic(ann)}/fabric"
    narrow = ann.get("{fabric}?width_mm=541")
    expect narrow.status() == 422 and narrow.text_at("error") == "fabric_too_narrow"

    enough = ann.get("{fabric}?width_mm=542")
    expect enough.int_at("length_mm") == 2_700 and enough.int_at("unaltered_length_mm") == 2_600
    expect blamed(ann.get("{fabric}?width=900&width_mm=0")) == "width_mm"
  })
}
