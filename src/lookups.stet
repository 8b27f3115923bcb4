// What the rules and the invariants look up in one State.
part of state

fn State.is_run_by(self, id: Str, user_id: Str) -> Bool {
  @cook_offs.get(id)?.organizer_id == user_id
}

fn State.phase_of(self, id: Str) -> Phase? { @cook_offs.get(id)?.phase }

fn State.is_ticked(self, key: PotKey) -> Bool {
  @pots.has(key) and @cards.count_by(it => it.visited, key) > 0
}

fn State.is_entered(self, id: Str, number: PrizeNumber, pot: PotNumber) -> Bool {
  claim result == @has_entry(id, number, pot)

  cook_off = @cook_offs.get(id) else return false
  cook_off.prizes.get(number) is some(prize) and prize.pots.has(pot)
}

// Whether one of the cook-off's tasters has this very address, and hasn't been removed.
pub fn State.has_taster_with_email(self, id: Str, address: Email) -> Bool {
  claim if result {
    any user_id: Text {
      @tasters.row((id, user_id)) is some(it) and it.email == address and not it.is_removed
    }
  }

  (_, taster) = @tasters.find(it => it.email, (id, "{address}")) else return false
  taster.email == address and not taster.is_removed
}

// Whether the taster was removed after voting opened. While they're out, each refusal says so.
fn State.owes_notice(self, key: TasterKey) -> Bool {
  taster = @tasters.get(key) else return false
  taster.is_removed and not taster.was_removed_in_setup and @phase_of(key.0) == :voting
}

fn State.names_cook(self, key: PotKey, address: Email) -> Bool {
  @pots.get(key) is some(pot) and pot.cooks.has(address)
}

fn State.card(self, key: TasterKey) -> Card {
  stored = @cards.get(key) else return Card {}
  stored.read(private_rows.read_as(stored.owner)) else never
}
