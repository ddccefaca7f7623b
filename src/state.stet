// The stored data, its caps, and the rules that every change has to follow.
import server/saved_state { Tx }
import server/store
import ./refusal { Refusal }

const max_installers = 1_000

pub data Certificate {}

pub type State {
  // By name. Only those who are certified now have a row.
  installers: store.Table<Text, Certificate> = store.Table(),
}

pub State is store.Tables

pub const database = saved_state.Database<State>.new()

pub fn State.is_certified(self, name: Str) -> Bool { @installers.has(name) }

pub fn State.certify(edit self, name: Str) {
  if @is_certified(name) { return }
  if @installers.size() >= max_installers { fail Refusal.limit }
  @installers.insert(name, Certificate {})
}

pub fn State.decertify(edit self, name: Str) { @installers.remove(name) }

pub State is saved_state.Stored {
  // The routes refuse a bad call themselves. These rules are proved for all of them, so that one
  // which forgets a check can't be released.
  fn rules(before: State, after: State, edit tx: Tx) {
    State { installers } = after

    // Spelled out, so that a slip in the routes' `is_desk` can't get past the proof.
    by_desk = tx.user_id == "desk"

    desk_certifies = installers.all_changes(before.installers, (_, _, _) => by_desk)
    kept_desk_certifies = tx.keeps_rule("only the desk changes who is certified", desk_certifies)
    proved require kept_desk_certifies
  }
}
