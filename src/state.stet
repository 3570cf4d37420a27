// The stored data, and the rules that every change to it has to pass.
import error
import server/saved_state { Tx }
import server/store
import ./command_type { CommandType }

pub data Device { token_hash: Text }
pub data StaffMember { token_hash: Text }

pub type State {
  pub types: store.Table<Text, CommandType> = store.Table(),                           // by name
  pub devices: store.Table<Text, Device, store.InMemory, ByToken> = store.Table(),     // by name
  pub staff: store.Table<Text, StaffMember, store.InMemory, ByToken> = store.Table(),  // by name
}

pub State is store.Tables

pub const database = saved_state.Database<State>.new()

pub data ByToken { token_hash: store.Index<Text> }

ByToken is store.Indexes<Text, Device> {
  fn add_keys(edit self, _name: Text, device: Device) { @token_hash.add_unique(device.token_hash) }
}

ByToken is store.Indexes<Text, StaffMember> {
  fn add_keys(edit self, _name: Text, member: StaffMember) {
    @token_hash.add_unique(member.token_hash)
  }
}

pub type TokenHolder = device(Text) | staff_member(Text)

pub fn State.holder_of(self, token_hash: Str) -> TokenHolder? {
  if @devices.find(it => it.token_hash, token_hash) is some((name, _)) { return :device(name) }
  (name, _) = try @staff.find(it => it.token_hash, token_hash)
  :staff_member(name)
}

pub State is saved_state.Stored {
  // A token may be revoked while a request that used it is still on its way.
  fn check_caller(self, user: saved_state.AppUser, _now: Moment) {
    token_hash = user.key_hash else return
    if @holder_of(token_hash) is none { fail error.new(401, code: "token_revoked") }
  }

  fn rules(before: State, after: State, edit tx: Tx) {
    // A new table won't compile until it's listed here.
    State { types, devices: _, staff: _ } = after

    types_last = types.all_changes(before.types, (_, was, now) => {
      was is none or now?.is_barrier == was?.is_barrier
    })

    tx.guard_rule("a type is never removed, and a barrier stays one", types_last)
  }
}
