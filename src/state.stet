// The stored data, and the rules that every change to it follows.
import server/private_rows { Private }
import server/saved_state { Tx }
import server/store
import ./crops { Crop }
import ./farm { Pump }
import ./roles
import ./sensors { SensorRules }
import ./soils { Soil }

pub type State {
  // The agronomists' tables, by name.
  pub soils: store.Table<Text, Soil> = store.Table(),
  pub crops: store.Table<Text, Crop> = store.Table(),
  pub sensor_rules: store.Table<Text, SensorRules> = store.Table(),

  // The farms. Each key begins with the grower's id.
  pub pumps: store.Table<(Text, Text), Private<Pump>> = store.Table(),
}

pub State is store.Tables

pub const database = saved_state.Database<State>.new()

// Deletes a removed member's farm. The library calls it as that member.
pub fn State.remove_member(edit self, edit tx: Tx, _member_id: Str) {
  // A new table won't compile until it's listed here.
  State { soils: _, crops: _, sensor_rules: _, pumps: _ } = self
  _ = @pumps.remove_range(:under(tx.user_id))
}

// Whether a changed row is under the key of the member who changed it, and readable only by them.
fn is_own<T>(tx: Tx, grower: Str, row: Private<T>?) -> Bool {
  grower == tx.user_id and (row is none or row is some(stored) and stored.owner == grower)
}

pub State is saved_state.Stored {
  keeps_members = true

  fn rules(before: State, after: State, edit tx: Tx) {
    // A new table won't compile until it's listed here.
    State { soils, crops, sensor_rules, pumps } = after

    tables_unchanged = soils.all_changes(before.soils, (_, _, _) => false)
      and crops.all_changes(before.crops, (_, _, _) => false)
      and sensor_rules.all_changes(before.sensor_rules, (_, _, _) => false)
    tx.guard_rule(
      "only agronomists change the tables",
      tables_unchanged or tx.role >= roles.agronomist_rank,
    )

    only_own_farm = pumps.all_changes(before.pumps, (key, _, row) => is_own(tx, key.0, row))
    tx.guard_rule("a grower can change only their own farm", only_own_farm)

    tx.guard_rule(
      "a grower has at most 200 pumps",
      pumps.count_under(tx.user_id) <= 200,
      message: "You can have at most 200 pumps.",
    )
  }
}
