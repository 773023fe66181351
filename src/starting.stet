// Packers start runs, which set aside the parts on a kit's list as it is now.
import error
import json { AsText }
import server/db { Tx }
import server/http
import server/row_ids { Id }
import server/verbs { Verbs }
import ./access { Kits, Packer, User }
import ./idempotency { once }
import ./kit_records { Placement }
import ./kits { Boxes }
import ./old_lists
import ./packing { Pick }
import ./packing_list
import ./printout
import ./refusal { Refusal }
import ./runs { NewRun, Run, RunList }

pub fn add_routes(edit router: http.Router<User>) {
  router.with(http.Options { cpu: 5s }, group => {
    group.change("POST /kits/:id/runs", start_run, key: :ignored)
  })
}

fn start_run(
  packer: Packer,
  edit tx: Tx,
  request: http.Request,
  id: Id<Kits>,
  new: NewRun,
) -> http.Response {
  once(packer, edit tx, request, new, 201, same => start(packer, edit same, id, new.boxes))
}

fn start(packer: Packer, edit tx: Tx, kit_id: Id<Kits>, boxes: Boxes) -> Run {
  kit = kits.find(edit tx, kit_id)
  records = kit_records.load(edit tx, kit_id)
  plan = records.plan(boxes) catch shortage { fail Refusal.shortage(shortage) }
  if plan.picks.is_empty() {
    fail error.conflict("the kit has no positions", code: "no_positions")
  }

  list = RunList {
    lines: AsText(packing_list.line_views(plan, boxes, part => part.facts())),
    corrections: AsText(packing_list.correction_views(plan, part => part.facts())),
    correction_slip: printout.slip(kit.name, plan),
  }

  placements =
    plan.picks.map(pick => Placement { position_id: pick.position.id, part_id: pick.part.id })
  prove old_lists.is_truly_shown(records, list.lines.value, list.corrections.value)

  // The slip has the plan's corrections, which are the positions that get a substitute.
  prove every label: Text {
    (any entry in list.corrections.value { entry.position == label })
      == any pick in plan.corrections { pick.position.label == label }
  }

  prove every pick: Pick {
    plan.corrections.has(pick) == (plan.picks.has(pick) and pick.part.id != pick.usual.id)
  }

  prove every label: Text {
    (any pick in plan.corrections { pick.position.label == label })
      == old_lists.is_substituted(records, label, placements)
  }

  runs.save_new(packer, edit tx, kit, boxes, list, placements, proof_only(records))
}
