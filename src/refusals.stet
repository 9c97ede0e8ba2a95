// The response to a write that would break a pricing rule. It's the usual error, with the items.
import json { Json }
import server/http { Response }
import ./family { Fault, Name, Rule }

data Refusal is Json { error: Rule, message: Text, sku: Name, related: List<Name> }

pub fn refusal(fault: Fault) -> Response {
  Fault { rule, sku, related } = fault
  http.json(422, json.encode(Refusal { error: rule, message: rule.sentence, sku, related }))
}
