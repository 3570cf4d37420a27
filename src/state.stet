// The stored data, and the rules that every change to it has to pass.
part state_rules

import error
import server/saved_state { Tx }
import server/store
import ./access
import ./command { Absorption, Command, Content, Status, StatusName }
import ./command_type { CommandType, Verb, max_types }
import ./handover

pub data Device { token_hash: Text, barrier_count: Int = 0 }
pub data StaffMember { token_hash: Text }

pub type State {
  pub types: store.Table<Text, CommandType> = store.Table(),                           // by name
  pub devices: store.Table<Text, Device, store.InMemory, ByToken> = store.Table(),     // by name
  pub staff: store.Table<Text, StaffMember, store.InMemory, ByToken> = store.Table(),  // by name
  // By id. Ids sort in the order that their commands were queued.
  pub commands: store.Table<Text, Command, store.InMemory, CommandIndexes> = store.Table(),
}

pub State is store.Tables

pub const database = saved_state.Database<State>.new()

pub data ByToken { token_hash: store.Index<Text> }

ByToken is store.Indexes<Text, Device> {
  fn add_keys(edit self, _name: Text, device: Device) { @token_hash.add_unique(device.token_hash) }
}

ByToken is store.Indexes<Text, StaffMember> {
  fn add_keys(edit self, _name: Text, member: StaffMember) {
    @token_hash.add_unique(member.token_hash)
  }
}

pub data CommandIndexes {
  device: store.Index<Text>,
  device_status: store.Index<(Text, Text)>,
  sender: store.Index<Text>,
  sender_status: store.Index<(Text, Text)>,
  expires: store.Due,
  ever_delivered: store.Index<(Text, Text, Text)>,  // by device, type and target
  need: store.Index<Text>,                          // the queued commands, by each of their needs
}

CommandIndexes is store.Indexes<Text, Command> {
  fn add_keys(edit self, _id: Text, command: Command) {
    (content, status) = (command.content, command.status_name().name)
    @device.add(content.device)
    @device_status.add((content.device, status))
    @sender.add(content.sender)
    @sender_status.add((content.sender, status))
    if command.status is :queued {
      @expires.add(content.expires_at)
      add_each(edit @need, content.needs)
    }

    if command.delivery() is not none {
      @ever_delivered.add((content.device, content.type_name, content.target))
    }
  }
}

fn add_each(edit index: store.Index<Text>, keys: [Text]) {
  claim every key: Text { index.has(key) == ((old index).has(key) or keys.has(key)) }

  for key in keys { index.add(key) }
}

// For an id that came from this State. One from a caller may be missing.
pub fn State.command(self, id: Str) -> Command {
  @commands.get(id) else panic("commands are never removed")
}

pub fn State.set_status(edit self, id: Str, status: Status) {
  @commands.put(id, Command { ..@command(id), status })
}

// The device's commands that have this status, oldest first.
pub fn State.ids_with_status(self, device: Str, status: StatusName) -> List<Text> {
  claim every id in result {
    @commands.row(id) is some(command)
      and command.status_name() == status
      and command.content.device == device
  }

  claim every id: Text {
    if @commands.row(id) is some(command)
        and command.status_name() == status
        and command.content.device == device {
      result.has(id)
    }
  }

  @commands.all_with_key(it => it.device_status, (device, status.name)).keys()
}

// The queued commands that need this one.
pub fn State.ids_that_need(self, id: Str) -> List<Text> {
  claim every other: Text { result.has(other) == @is_queued_needing(other, id) }

  @commands.all_with_key(it => it.need, id).keys()
}

pub fn State.is_needed(self, id: Str) -> Bool {
  claim result == any other: Text { @is_queued_needing(other, id) }

  not @ids_that_need(id).is_empty()
}

pub spec fn State.is_queued_needing(self, id: Str, need: Str) -> Bool {
  @commands.row(id) is some(command)
    and command.status is :queued
    and command.content.needs.has(need)
}

pub fn State.has_run(self, id: Str) -> Bool {
  claim result
    == (@commands.row(id)?.status is some(:reported(_, report)) and report.outcome is :ran)

  @commands.get(id) is some(command) and command.status_name() is :ran
}

// A command that failed counts too, since it may have run in part.
pub fn State.was_ever_delivered(self, device: Str, type_name: Str, target: Str) -> Bool {
  claim every id: Text {
    if @is_delivered_one(id, device, type_name) and @commands.row(id)?.content.target == target {
      result
    }
  }

  @commands.count_by(it => it.ever_delivered, (device, type_name, target)) > 0
}

// The same, for any target.
pub fn State.was_any_delivered(self, device: Str, type_name: Str) -> Bool {
  claim every id: Text {
    if @is_delivered_one(id, device, type_name) { result }
  }

  not @commands
    .all_by(it => it.ever_delivered)
    .under((device, type_name))
    .limit(1)
    .keys()
    .is_empty()
}

pub spec fn State.is_delivered_one(self, id: Str, device: Str, type_name: Str) -> Bool {
  @commands.row(id) is some(command)
    and command.delivery() is not none
    and command.content.device == device
    and command.content.type_name == type_name
}

// Whether the stored definition of a's type says that a replaces, cancels or follows b.
pub fn State.says(self, a: Content, verb: Verb, b: Content) -> Bool {
  @types.get(a.type_name) is some(definition)
    and definition.says(verb, a.target, b.type_name, b.target)
}

// Whether a stored rule allows this absorption, for the reason given, and the absorber did its
// part.
pub fn State.allows(self, id: Str, content: Content, absorption: Absorption) -> Bool {
  absorber = @commands.get(absorption.by) else return false
  match (absorption.reason, absorber.status) {
    (:replaced, :delivered(_)) => id < absorption.by and @says(absorber.content, :replaces, content)
    (:canceled, :delivered(_) | :absorbed(Absorption { reason: :nothing_left_to_undo, .. })) =>
      id < absorption.by and @says(absorber.content, :cancels, content)
    (:nothing_left_to_undo, :absorbed(Absorption { reason: :canceled, by, .. })) =>
      by == id and absorption.by < id and @says(content, :cancels, absorber.content)
    else => false
  }
}

// Whether the absorber, if it was handed over, is good for as long as this command would have been.
pub fn State.lasts_for(self, content: Content, absorption: Absorption) -> Bool {
  absorber = @commands.get(absorption.by) else return false
  deadline = absorber.content.expires_at else return true
  absorber.delivery() is none or content.has_expired(deadline)
}

pub type TokenHolder = device(Text) | staff_member(Text)

pub fn State.holder_of(self, token_hash: Str) -> TokenHolder? {
  if @devices.find(it => it.token_hash, token_hash) is some((name, _)) { return :device(name) }
  (name, _) = try @staff.find(it => it.token_hash, token_hash)
  :staff_member(name)
}

pub State is saved_state.Stored {
  // A token may be revoked while a request that used it is still on its way.
  fn check_caller(self, user: saved_state.AppUser, _now: Moment) {
    token_hash = user.key_hash else return
    if @holder_of(token_hash) is none { fail error.new(401, code: "token_revoked") }
  }

  // The headings are the rules of NOTES.md. Each call is to a rule in state_rules.stet, and those
  // from handover.stet are proved and never run. Only tests skip the proof, since package.stet lets
  // no route do so.
  fn rules(before: State, after: State, edit tx: Tx) {
    // A new table won't compile until it's listed here.
    State { types: _, devices: _, staff: _, commands: _ } = after

    // 1. Barriers
    a_barrier_stays_one(before, after, edit tx)
    a_barrier_ends_its_stretch(before, after, edit tx)
    absorbed_only_on_its_side_of_barriers(before, after, edit tx)
    if not tx.skips_proof {
      proved require handover.waits_at_barriers(before, after)
    }

    // 2. Statuses
    never_removed_or_rewritten(before, after, edit tx)
    status_only_moves_forward(before, after, edit tx)

    // 3. Expiry
    expires_when_its_time_is_up(before, after, edit tx)

    // 4. Absorbing
    absorbed_only_as_a_rule_allows(before, after, edit tx)
    never_absorbs_what_would_outlast_it(before, after, edit tx)

    // 5. The same outcome. This is one part of it, and backlog.tests tries the whole on a model.
    if not tx.skips_proof {
      proved require handover.keeps_undos_with_work(before, after)
    }

    // 6. Order, within one handover. `plan.plan_for` has the claims about what stays queued.
    if not tx.skips_proof {
      proved require handover.keeps_order(before, after)
    }

    // 7. Needs
    handed_over_only_once_needs_have_run(before, after, edit tx)
    absorbs_nothing_with_an_unmet_need(before, after, edit tx)
    skipped_only_if_a_need_fell_through(before, after, edit tx)
    needs_only_what_ran_or_still_may(before, after, edit tx)

    // 8. Withdrawing. By those under 1 and 2, a withdrawn command never absorbs or is handed over.
    only_sender_or_administrator_withdraws(before, after, edit tx)

    // 9. Access. Each route's first parameter, from access.stet, says who may call it.
    only_its_device_takes_or_reports(before, after, edit tx)

    // 10. No device is stuck. This bounds the work, and `backlog.next_steps` has the claim.
    catalog_never_grows_beyond_its_limit(before, after, edit tx)
  }
}
