// Why a player's line wasn't carried out, in words for that player. A refused line changes nothing.
pub data Refusal { reason: Text }

pub fn because(reason: Str) -> Refusal { Refusal { reason } }
