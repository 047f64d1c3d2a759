// Plans for the tests that need no server.
import ../../share/samples { hung, piece_at }
import ../../share/units { Weight }
import ../plan { Plan, Signature }

// A submitted plan that has this weight right under a line whose limit is 100 kg.
pub fn plan_with(weight: Weight) -> Plan {
  Plan { hangs: [hung([piece_at(-4, weight)])], stage: :submitted }
}

pub fn signature_of(signer_id: Str, revision: Int = 1) -> Signature {
  Signature { signer_id, signer_name: signer_id, at: Moment.epoch(), revision }
}
