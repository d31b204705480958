// A proof that the answer to an attack tells a child nothing about another's defeats. Nothing calls
// this code: it's here to be proved.
part of attacks

type Answer = replied(AttackResponse) | refused(error.Error)

fn answer_to(
  take state: State,
  tx: Tx,
  viewer: Viewer,
  number: Int,
  builder: Str,
  order: Order,
) -> Answer {
  // allow(lost-edit): only the answer is compared
  :replied(play(edit state, tx, viewer, number, builder, order) catch refusal {
    return :refused(refusal)
  })
}

// Adding, changing or removing another child's defeat makes no difference to the answer that an
// attack gets, even if it's a refusal.
pub fn others_defeats_change_no_answer(
  edit state: State,
  tx: Tx,
  viewer: Viewer,
  number: Int,
  builder: Str,
  order: Order,
  other_key: DefeatKey,
  other_row: Private<Defeat>?,
) -> ProofOnly<Bool> fails nothing {
  claim result

  (_, _, sender, _) = other_key
  if sender == tx.user_id { return proof_only(true) }

  before = answer_to(copy state, tx, viewer, number, builder, order)
  if other_row is some(row) {
    state.defeats.put(other_key, row)
  } else {
    state.defeats.remove(other_key)
  }

  // An attack reads only its sender's rows, and how many there are.
  prove every key: DefeatKey {
    if key.2 == tx.user_id {
      identical(state.defeats.row(key), (old state).defeats.row(key))
    }
  }

  prove every id: Text {
    state.defeats.count_in(:under((number, id, tx.user_id)))
      == (old state).defeats.count_in(:under((number, id, tx.user_id)))
  }

  after = answer_to(copy state, tx, viewer, number, builder, order)
  proof_only(identical(before, after))
}
