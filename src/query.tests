// The names that a query may have, through the real server.
import server/scenarios
import ./clients { as_ann, blamed, fit, path_of }
import ./samples { body, tunic }

test "a misspelled query is refused, and names its mistake" with scenarios {
  as_ann(ann => {
    fabric = "{path_of(fit(ann, tunic(), body(870, 700, 1_002)))}/fabric"
    expect blamed(ann.get("{fabric}?width=900")) == "width"
    expect blamed(ann.get("{fabric}?width_mm=900&nap=1")) == "nap"
    expect blamed(ann.get("/patterns?limt=1")) == "limt"
    expect blamed(ann.get("/fittings?limt=1")) == "limt"
    expect ann.get("{fabric}?width_mm=900").int_at("length_mm") == 1_700
    expect ann.get(fabric).int_at("length_mm") == 1_000
  })
}
