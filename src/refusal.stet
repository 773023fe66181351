// The 409s that name parts or positions. An error.Error can't hold text that someone typed.
import json { Json }
import server/http
import ./fit
import ./packing { Shortage }
import ./parts { PartView }
import ./positions { PositionView }

data Unfilled is Json { position: PositionView, usual_part: PartView, usual_part_fits: Bool }

pub type Refusal { error: Text, code: Text, unfilled: List<Unfilled>? = none }
Refusal is Json

pub fn Refusal.shortage(shortage: Shortage) -> Refusal {
  unfilled = shortage.unfilled.map(slot => Unfilled {
    position: slot.position.view(),
    usual_part: slot.usual.view(),
    usual_part_fits: fit.fits(slot.usual.spec, slot.position.requirements),
  })

  message = "there aren't enough usual or approved parts for every position"
  Refusal { error: message, code: "shortage", unfilled }
}

pub fn Refusal.not_available(sku: Str) -> Refusal {
  Refusal { error: "not enough of {sku} is available", code: "not_available" }
}

pub fn Refusal.reply(self) -> http.Response { http.json(409, json.encode(self)) }
