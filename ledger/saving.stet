// Saves and loads a ledger.

part of ledger

// Returns the ledger as indented JSON, which suits version control.
pub fn Ledger.to_json(self) -> Text { json.pretty(json.encode(self)) }

// Reads what `to_json` wrote. An unknown field is refused, since the next save would lose it.
// If the ledger breaks a rule, the error names the first fix that does, and the rule.
pub fn Ledger.from_json(text: [u8]) -> Ledger fails json.Error {
  json.decode_strict<Ledger>(text) catch refusal { fail find_damage(text) else refusal }
}
