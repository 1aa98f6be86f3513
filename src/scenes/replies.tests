// Reads the figures in a summary.
import json
import server/scenarios { Reply }
import ../setting { Setting }

// The advice for the first stage in a reply to `speeds`, such as "keep" or "more_text 800".
pub fn advice(reply: Reply) -> Text {
  name = reply.text_at("suggestions.0.advice")
  if reply.json_at("suggestions.0.change_to") == "null" { return name }
  "{name} {reply.int_at("suggestions.0.change_to.step_ms")}"
}

// This and the next four read a reply to `settings`.
pub fn useful_selections(reply: Reply) -> Int {
  reply.int_at("settings.0.output.useful_selections")
}

pub fn rate_at(step_ms: Int, reply: Reply) -> Text? {
  figure_at("useful_per_minute", step_ms, reply)
}

pub fn lit_rate_at(step_ms: Int, reply: Reply) -> Text? {
  figure_at("useful_per_lit_minute", step_ms, reply)
}

fn figure_at(name: Str, step_ms: Int, reply: Reply) -> Text? {
  for at in 0..reply.int_at("settings.size") {
    if reply.int_at("settings.{at}.setting.step_ms") == step_ms {
      return reply.json_at("settings.{at}.output.{name}")
    }
  }

  none
}

// The useful selections and typing time at each speed.
pub fn shown(reply: Reply) -> Map<Int, (Int, Int)> {
  var found = Map<Int, (Int, Int)>()
  for at in 0..reply.int_at("settings.size") {
    output = "settings.{at}.output"
    found[reply.int_at("settings.{at}.setting.step_ms")] =
      (reply.int_at("{output}.useful_selections"), reply.int_at("{output}.typing_ms"))
  }

  found
}

pub fn sums_at(reply: Reply, path: Str) -> (Int, Int) {
  if reply.json_at(path) == "null" { return (0, 0) }
  (reply.int_at("{path}.useful_selections"), reply.int_at("{path}.typing_ms"))
}

// The useful selections and their rate, such as "100 at 15.00".
pub fn figures(reply: Reply, path: Str) -> Text {
  if reply.json_at(path) == "null" { return "null" }
  "{reply.int_at("{path}.useful_selections")} at {reply.json_at("{path}.useful_per_minute")}"
}

// Each row of `progress`, such as "2024-01-08, 1000: 100 at 15.00".
pub fn weeks(reply: Reply) -> List<Text> {
  List.filled_by(reply.int_at("weeks.size"), at => {
    (week, step_ms) = (reply.text_at("weeks.{at}.week"), reply.int_at("weeks.{at}.setting.step_ms"))
    "{week}, {step_ms}: {figures(reply, "weeks.{at}.output")}"
  })
}

pub fn settings_in(reply: Reply, rows: Str) -> List<Setting> {
  parsed = json.parse(reply.body)
  parsed.at(rows).items().map(row => row.at("setting").decode<Setting>())
}
