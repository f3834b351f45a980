// Who has a pet's card, so that two of the staff don't ring one owner at once.
part of state

fn card_rules(change: Change, edit tx: saved_state.Tx) {
  var kept = tx.keeps_rule(
    "only a card's holder logs a phone call about its pet",
    change.only_holder_logs_call(),
  )
  proved require kept

  kept = tx.keeps_rule(
    "staff take a card as themselves, and not from others",
    change.staff_take_free_card(),
  )
  proved require kept

  kept = tx.keeps_rule(
    "only a call or a check-out frees someone else's card",
    change.only_call_or_check_out_frees_card(),
  )
  proved require kept

  kept = tx.keeps_rule(
    "a call or a check-out frees the pet's card",
    change.call_or_check_out_frees_card(),
  )
  proved require kept
}

fn Change.only_holder_logs_call(self) -> Bool {
  @all_new_calls(((stay_id, _), _, call) => {
    call.outcome is :in_person or not @was_held_by_another(stay_id)
  })
}

fn Change.staff_take_free_card(self) -> Bool {
  @after.holds.all_changes(@before.holds, (stay_id, _, now) => {
    hold = now else return true
    @is_by_staff()
      and hold == Hold { staff_id: @user_id, pressed_at: @moment }
      and not @was_held_by_another(stay_id)
  })
}

fn Change.only_call_or_check_out_frees_card(self) -> Bool {
  @after.holds.all_changes(@before.holds, (stay_id, _, now) => {
    now is not none
      or not @was_held_by_another(stay_id)
      or @after.calls.count_under(stay_id) > @before.calls.count_under(stay_id)
      or @after.stays.get(stay_id)?.status == :home
  })
}

fn Change.call_or_check_out_frees_card(self) -> Bool {
  @after.calls.all_changes(@before.calls, ((stay_id, _), _, _) => not @after.holds.has(stay_id))
    and @after.stays.all_changes(@before.stays, (id, _, now) => {
      now?.status != :home or not @after.holds.has(id)
    })
}

// This doesn't ask `hold_on`, so it would catch a mistake in its limit.
fn Change.was_held_by_another(self, stay_id: Str) -> Bool {
  @before.holds.get(stay_id) is some(hold)
    and hold.staff_id != @user_id
    and @moment < hold.pressed_at + 15m
}
