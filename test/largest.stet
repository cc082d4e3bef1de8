// Runs the built server on a pattern with the most pieces, edges, seams, alterations and symptoms
// that it accepts, in enough sizes to nearly fill a request. It fits that, and kills the server.
// Another has the most sizes and measurements, which all of its alterations follow.
import exec
import json { Json }
import settings
import web
import /src/alteration_list { AlterationList }
import /src/design {
  Alteration, Design, Edge, Follows, Length, Measurement, Name, Percent, Percents, Piece, Seam,
  Symptom,
}
import /src/fabric { Estimate }
import /src/progress { Progress }

const size_count = 10

data Joined is Json { token: Text }
data Published is Json { id: Text }

fn start() -> exec.Child {
  program = settings.program("PROGRAM") else panic("PROGRAM isn't set")
  options = exec.Start {
    output: :pipe,
    error: :inherit,
    settings: [exec.EnvVar { name: "STET_MEMORY", value: "256M" }],
    overrides: exec.any_environment(),
  }

  :started(server) = exec.start(program, options) else panic("the server didn't start")
  if Exec.stream(server, :output)?.next() is none { panic("the server didn't start") }
  server
}

fn numbered<T>(count: Int, make: fn(Int) -> T) -> Map<Name, T> {
  var items = Map<Name, T>()
  for n in 0..count { items["{n}"] = make(n) }
  items
}

// The seams make 50 rings of 10 edges, and every alteration reaches all of them.
fn largest_design() -> Design {
  first_fifty: Percents = numbered<Percent>(50, _ => 50)
  Design {
    name: "largest",
    sizes: numbered(size_count, n => n).keys(),
    measurements: numbered(1, _ => Measurement { body_mm: List.filled(size_count, 900) }),
    pieces: numbered(100, _ => Piece {
      width_mm: List.filled(size_count, 1),
      length_mm: List.filled(size_count, 90),
      cut: 20,
    }),
    edges: numbered(500, n => Edge {
      piece: "{n % 100}",
      runs: :down,
      length_mm: List.filled(size_count, 80),
    }),
    seams: List.filled_by(500, n => Seam {
      edge: "{n}",
      joins: "{(n + 50) % 500}",
      ease_mm: List.filled(size_count, 0),
    }),
    alterations: numbered(100, _ => Alteration {
      instructions: "Spread it.",
      min_mm: 0,
      max_mm: 10,
      graded_mm: List.filled_by(size_count, size => size),
      edge_percent: first_fifty,
      width_percent: first_fifty,
      length_percent: first_fifty,
    }),
    symptoms: List.filled_by(200, n => Symptom {
      name: "{n}",
      zone: :back,
      question: "Tight?",
      remedy: "{n % 100}",
      usual_mm: 2,
    }),
  }
}

// Each size is 100 mm larger all over than the last, and every alteration may take up to 10.
fn most_followed_design() -> Design {
  Design {
    name: "most followed",
    sizes: numbered(40, n => n).keys(),
    measurements: numbered(40, _ => Measurement {
      body_mm: List<Length>.filled_by(40, size => 100 + 100 * size),
    }),
    pieces: numbered(1, _ => Piece {
      width_mm: List.filled(40, 90),
      length_mm: List.filled(40, 90),
    }),
    edges: Map(),
    seams: [],
    alterations: numbered(100, n => Alteration {
      instructions: "Spread it.",
      min_mm: 0,
      max_mm: 10,
      graded_mm: List.filled_by(40, size => 100 * size),
      width_percent: numbered<Percent>(1, _ => 100),
      follows: Follows { measurement: "{n % 40}", percent: 100 },
    }),
    symptoms: largest_design().symptoms,
  }
}

fn report(api: web.Client, id: Str, symptom: Int, present: Bool = true) -> Progress {
  answer = json.object().put("symptom", "{symptom}").put("present", present).finish()
  api.post_json<Progress>("/fittings/{id}/answers", answer)
}

// Every part fits as printed in size 0, and each size up would put 99 of them beyond a limit.
fn check_earlier_answers_count(api: web.Client, id: Str) {
  _ = api.post_json<Progress>("/fittings/{id}/size", `{"size": "0", "keep": false}`)
  for symptom in 0..200 { _ = report(api, id, symptom, present: false) }
  _ = api.post_json<Progress>("/fittings/{id}/try-ons", `{}`)

  too_much = `{"symptom": "0", "present": true, "amount_mm": 11}`
  next = api.post_json<Progress>("/fittings/{id}/answers", too_much).next
  :change_size(prompt) = next else panic("a limit was passed")
  if prompt.suggestion is not none { panic("the parts that fitted were forgotten") }
}

// A request that gives every measurement this figure.
fn body_of(figure: Length) -> Text {
  json.object().put("body_mm", numbered(40, _ => figure)).finish()
}

// This is 40 mm over size 20, so each alteration has 30 left over there, and 60 in size 21.
const true_figure = 2_140

fn start_followed_fitting(api: web.Client, pattern: Published) -> Progress {
  api.post_json<Progress>("/patterns/{pattern.id}/fittings", body_of(true_figure))
}

// Learns 50 of the 100 alterations, and then takes size 0, where every one is at its limit of 10.
fn keep_half_in_size_0(api: web.Client, id: Str) -> Progress {
  for symptom in 0..50 { _ = report(api, id, symptom, present: false) }
  api.post_json<Progress>("/fittings/{id}/size", `{"size": "0", "keep": true}`)
}

fn check_paper_alterations(api: web.Client, pattern: Published) {
  started = start_followed_fitting(api, pattern)
  if started.size != "20" or started.paper_mm.values().sum() != 100 * 10 {
    panic("the paper wasn't altered")
  }

  moved = keep_half_in_size_0(api, started.id)
  if moved.beyond_limits_mm.values().sum() != 50 * 2_000 + 50 * 2_030 { panic("a need was lost") }
  if moved.suggestion?.still_beyond_limits_mm != 50 * 30 { panic("the best size wasn't suggested") }
}

fn check_corrections(api: web.Client, pattern: Published) {
  id = start_followed_fitting(api, pattern).id
  _ = keep_half_in_size_0(api, id)

  // With size 0's own figures, the 50 that aren't learned go from their limit to nothing.
  corrected = api.post_json<Progress>("/fittings/{id}/measurements", body_of(100))
  if corrected.untried_mm.values().sum() != 50 * -10 { panic("a correction wasn't followed") }
  if corrected.beyond_limits_mm.values().sum() != 50 * 2_000 { panic("a learned need was changed") }

  // They learn nothing from their symptoms, and the last of those stops waiting once they're back.
  for symptom in 0..200 { _ = report(api, id, symptom, present: symptom == 199) }
  restored = api.post_json<Progress>("/fittings/{id}/measurements", body_of(true_figure))
  if not restored.untried_mm.is_empty() { panic("an untried correction was learned") }
  if restored.answers.size != 199 { panic("the waiting answer alone should be taken back") }
}

fn join(name: Str) -> web.Client {
  url = settings.url("URL") else panic("URL isn't set")
  var api = web.Client { site: web.site(url) }
  login = json.object().put("name", name).put("password", "a long password").finish()
  api.auth = web.bearer_from_secret(api.post_json<Joined>("/join", login).token, url)
  api
}

fn start_fitting(api: web.Client, pattern: Published) -> Text {
  api.post_json<Progress>("/patterns/{pattern.id}/fittings", `{"body_mm": {"0": 900}}`).id
}

fn main() {
  var server = start()
  api = join("ann")
  pattern = api.post_json<Published>("/patterns", json.encode(largest_design()))
  id = start_fitting(api, pattern)

  // Bo's whole quota of fittings has to leave room for Ann's answers, and for a restart.
  bo = join("bo")
  for _ in 0..200 { _ = start_fitting(bo, pattern) }

  for symptom in 0..100 { _ = report(api, id, symptom) }

  _ = exec.stop(server, :kill, 0s)
  server = start()
  if report(api, id, 100).next is not :try_on(_) { panic("the untried remedy was forgotten") }

  list = api.get_json<AlterationList>("/fittings/{id}/alterations")
  if list.pieces.sum(piece => piece.edges.count(edge => edge.altered_mm == 180)) != 500 {
    panic("an alteration didn't reach every edge")
  }

  estimate = api.get_json<Estimate>("/fittings/{id}/fabric?width_mm=10000")
  if estimate.rows.sum(row => row.cuts.size) != 2_000 { panic("a piece wasn't laid out") }

  check_earlier_answers_count(api, id)

  most_followed = api.post_json<Published>("/patterns", json.encode(most_followed_design()))
  check_paper_alterations(api, most_followed)
  check_corrections(api, most_followed)
  if exec.stop(server, :term, 10s) is not :exited(0) { panic("the server didn't stop cleanly") }
}
