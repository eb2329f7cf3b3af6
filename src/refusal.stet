// Why a player's line wasn't carried out, in words for that player. A refused line changes nothing.
pub data Refusal {
  reason: Text,
  preface: Text = "",  // lines to show before it
}

pub fn because(reason: Str) -> Refusal { Refusal { reason } }

pub fn Refusal.reply(self) -> Text { "{@preface}! {@reason}\n" }
