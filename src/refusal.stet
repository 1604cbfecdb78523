// Why a customer's answer can't be accepted, as sentences that they can act on.
pub data Refusal { reason: Text }

pub fn Refusal.new(reason: Str) -> Refusal { Refusal { reason } }
