test "a refusal's reason is its name, except that a stale PIN is just stale" {
  refusal = each(Refusal.all)
  expect refusal.line().starts_with("ERR {refusal.name.replace("stale_pin", "stale")} ")
}
