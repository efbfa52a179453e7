// What a teacher is told about a challenge: what will be asked, and what won't and why.
import ./bed { Bed }
import ./evidence { Crater, Pair }
import ./findings { Findings }

const close_rims = 10

pub table Reason | words: Str {
  wrong_way_up   | "their blankets lie the wrong way up somewhere"
  rims_close     | "their rims are 10 mm apart or less"
  little_overlap | "they overlap too little"
}

// Two neighbors that aren't asked about.
pub data Omission { left: Crater, right: Crater, reason: Reason }

pub data AnswerKey { findings: Findings, omissions: List<Omission>, settles_order: Bool }

// The craters are listed oldest first.
pub fn AnswerKey.of(take findings: Findings, bed: Bed, craters: [Crater]) -> AnswerKey {
  claim result.findings == findings

  row = craters.sorted_by(it => it.middle)
  var omissions = List<Omission>()
  for place in 1..row.size {
    (left, right) = (row[place - 1], row[place])
    is_left_older = craters.first_where(it => it == left or it == right) == left
    (older, younger) = if is_left_older { (left, right) } else { (right, left) }
    if asks_about(findings.pairs, older, younger) { continue }
    omissions.push(Omission { left, right, reason: reason_for(bed, older, younger) })
  }

  AnswerKey { omissions, settles_order: settles_order(findings.pairs, craters), findings }
}

fn asks_about(pairs: [Pair], older: Crater, younger: Crater) -> Bool {
  pairs.any(asked => asked.older == older and asked.younger == younger)
}

fn reason_for(bed: Bed, older: Crater, younger: Crater) -> Reason {
  claim (result == :wrong_way_up) == evidence.is_misleading(bed, older, younger)

  if evidence.lies_wrong_way_up(bed, older, younger) { return :wrong_way_up }
  gap = (older.middle - younger.middle).abs() - older.radius - younger.radius
  if gap <= close_rims { :rims_close } else { :little_overlap }
}

// Two stones that fell one after the other could trade turns unless they're asked about, since no
// third stone comes between them.
fn settles_order(pairs: [Pair], craters: [Crater]) -> Bool {
  for turn in 1..craters.size {
    if not asks_about(pairs, craters[turn - 1], craters[turn]) { return false }
  }

  true
}
