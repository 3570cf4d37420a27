// The stored data, and the rules that every change to it has to pass.
import error
import server/saved_state { Tx }
import server/store
import ./access
import ./command { Absorption, Command, Content, Status, StatusName }
import ./command_type { CommandType, Verb, max_types }
import ./handover

pub data Device { token_hash: Text, barrier_count: Int = 0 }
pub data StaffMember { token_hash: Text }

pub type State {
  pub types: store.Table<Text, CommandType> = store.Table(),                           // by name
  pub devices: store.Table<Text, Device, store.InMemory, ByToken> = store.Table(),     // by name
  pub staff: store.Table<Text, StaffMember, store.InMemory, ByToken> = store.Table(),  // by name
  // By id. Ids sort in the order that their commands were queued.
  pub commands: store.Table<Text, Command, store.InMemory, CommandIndexes> = store.Table(),
}

pub State is store.Tables

pub const database = saved_state.Database<State>.new()

pub data ByToken { token_hash: store.Index<Text> }

ByToken is store.Indexes<Text, Device> {
  fn add_keys(edit self, _name: Text, device: Device) { @token_hash.add_unique(device.token_hash) }
}

ByToken is store.Indexes<Text, StaffMember> {
  fn add_keys(edit self, _name: Text, member: StaffMember) {
    @token_hash.add_unique(member.token_hash)
  }
}

pub data CommandIndexes {
  device: store.Index<Text>,
  device_status: store.Index<(Text, Text)>,
  sender: store.Index<Text>,
  sender_status: store.Index<(Text, Text)>,
  expires: store.Due,
  ever_delivered: store.Index<(Text, Text, Text)>,  // by device, type and target
  need: store.Index<Text>,                          // the queued commands, by each of their needs
}

CommandIndexes is store.Indexes<Text, Command> {
  fn add_keys(edit self, _id: Text, command: Command) {
    (content, status) = (command.content, command.status_name().name)
    @device.add(content.device)
    @device_status.add((content.device, status))
    @sender.add(content.sender)
    @sender_status.add((content.sender, status))
    if command.status is :queued {
      @expires.add(content.expires_at)
      add_each(edit @need, content.needs)
    }

    if command.delivery() is not none {
      @ever_delivered.add((content.device, content.type_name, content.target))
    }
  }
}

fn add_each(edit index: store.Index<Text>, keys: [Text]) {
  claim every key: Text { index.has(key) == ((old index).has(key) or keys.has(key)) }

  for key in keys { index.add(key) }
}

// For an id that came from this State. One from a caller may be missing.
pub fn State.command(self, id: Str) -> Command {
  @commands.get(id) else panic("commands are never removed")
}

pub fn State.set_status(edit self, id: Str, status: Status) {
  @commands.put(id, Command { ..@command(id), status })
}

// The device's commands that have this status, oldest first.
pub fn State.ids_with_status(self, device: Str, status: StatusName) -> List<Text> {
  claim every id in result {
    @commands.row(id) is some(command)
      and command.status_name() == status
      and command.content.device == device
  }

  claim every id: Text {
    if @commands.row(id) is some(command)
        and command.status_name() == status
        and command.content.device == device {
      result.has(id)
    }
  }

  @commands.all_with_key(it => it.device_status, (device, status.name)).keys()
}

// The queued commands that need this one.
pub fn State.ids_that_need(self, id: Str) -> List<Text> {
  claim every other: Text { result.has(other) == @is_queued_needing(other, id) }

  @commands.all_with_key(it => it.need, id).keys()
}

pub fn State.is_needed(self, id: Str) -> Bool {
  claim result == any other: Text { @is_queued_needing(other, id) }

  not @ids_that_need(id).is_empty()
}

pub spec fn State.is_queued_needing(self, id: Str, need: Str) -> Bool {
  @commands.row(id) is some(command)
    and command.status is :queued
    and command.content.needs.has(need)
}

pub fn State.has_run(self, id: Str) -> Bool {
  claim result
    == (@commands.row(id)?.status is some(:reported(_, report)) and report.outcome is :ran)

  @commands.get(id) is some(command) and command.status_name() is :ran
}

// A command that failed counts too, since it may have run in part.
pub fn State.was_ever_delivered(self, device: Str, type_name: Str, target: Str) -> Bool {
  claim every id: Text {
    if @is_delivered_one(id, device, type_name) and @commands.row(id)?.content.target == target {
      result
    }
  }

  @commands.count_by(it => it.ever_delivered, (device, type_name, target)) > 0
}

// The same, for any target.
pub fn State.was_any_delivered(self, device: Str, type_name: Str) -> Bool {
  claim every id: Text {
    if @is_delivered_one(id, device, type_name) { result }
  }

  not @commands
    .all_by(it => it.ever_delivered)
    .under((device, type_name))
    .limit(1)
    .keys()
    .is_empty()
}

pub spec fn State.is_delivered_one(self, id: Str, device: Str, type_name: Str) -> Bool {
  @commands.row(id) is some(command)
    and command.delivery() is not none
    and command.content.device == device
    and command.content.type_name == type_name
}

// Whether the stored definition of a's type says that a replaces, cancels or follows b.
pub fn State.says(self, a: Content, verb: Verb, b: Content) -> Bool {
  @types.get(a.type_name) is some(definition)
    and definition.says(verb, a.target, b.type_name, b.target)
}

// Whether a stored rule allows this absorption, for the reason given, and the absorber did its
// part.
pub fn State.allows(self, id: Str, content: Content, absorption: Absorption) -> Bool {
  absorber = @commands.get(absorption.by) else return false
  match (absorption.reason, absorber.status) {
    (:replaced, :delivered(_)) => id < absorption.by and @says(absorber.content, :replaces, content)
    (:canceled, :delivered(_) | :absorbed(Absorption { reason: :nothing_left_to_undo, .. })) =>
      id < absorption.by and @says(absorber.content, :cancels, content)
    (:nothing_left_to_undo, :absorbed(Absorption { reason: :canceled, by, .. })) =>
      by == id and absorption.by < id and @says(content, :cancels, absorber.content)
    else => false
  }
}

// Whether the absorber, if it was handed over, is good for as long as this command would have been.
pub fn State.lasts_for(self, content: Content, absorption: Absorption) -> Bool {
  absorber = @commands.get(absorption.by) else return false
  deadline = absorber.content.expires_at else return true
  absorber.delivery() is none or content.has_expired(deadline)
}

pub type TokenHolder = device(Text) | staff_member(Text)

pub fn State.holder_of(self, token_hash: Str) -> TokenHolder? {
  if @devices.find(it => it.token_hash, token_hash) is some((name, _)) { return :device(name) }
  (name, _) = try @staff.find(it => it.token_hash, token_hash)
  :staff_member(name)
}

pub State is saved_state.Stored {
  // A token may be revoked while a request that used it is still on its way.
  fn check_caller(self, user: saved_state.AppUser, _now: Moment) {
    token_hash = user.key_hash else return
    if @holder_of(token_hash) is none { fail error.new(401, code: "token_revoked") }
  }

  fn rules(before: State, after: State, edit tx: Tx) {
    // A new table won't compile until it's listed here.
    State { types, devices, staff: _, commands } = after

    types_last = types.all_changes(before.types, (_, was, now) => {
      was is none or now?.is_barrier == was?.is_barrier
    })

    kept_types = tx.keeps_rule("a type is never removed, and a barrier stays one", types_last)
    proved require kept_types

    // Data that was saved before there was a limit may have more.
    within_limit = types.size() <= max(max_types, before.types.size())
    kept_limit = tx.keeps_rule("the catalog never grows beyond its limit", within_limit)
    proved require kept_limit

    content_is_fixed = commands.all_changes(before.commands, (_, was, now) => {
      was is none or now?.content == was?.content
    })

    kept_content = tx.keeps_rule("a command is never removed or rewritten", content_is_fixed)
    proved require kept_content

    status_moves_on = commands.all_changes(before.commands, (_, was, now) => {
      command = now else return true
      old_command = was else return command.status is :queued
      may_become(old_command.status, command.status)
    })

    kept_status = tx.keeps_rule("a status only moves forward", status_moves_on)
    proved require kept_status

    by_its_device = commands.all_changes(before.commands, (_, was, now) => {
      command = now else return true
      was?.status == command.status
        or command.delivery() is none
        or tx.user_id == access.device_id(command.content.device)
    })

    tx.guard_rule("only its own device takes a command or reports on it", by_its_device)

    by_its_sender = commands.all_changes(before.commands, (_, was, now) => {
      command = now else return true
      :withdrawn(withdrawal) = command.status else return true
      was?.status == command.status
        or (withdrawal.by == tx.user_id
          and (tx.user_id == command.content.sender or access.is_administrator(tx.role)))
    })

    kept_senders = tx.keeps_rule(
      "only its sender or an administrator withdraws a command, and in their own name",
      by_its_sender,
    )
    proved require kept_senders

    expires_on_time = commands.all_changes(before.commands, (_, was, now) => {
      command = now else return true
      was?.status != some(:queued)
        or command.status is :queued
        or (command.status is :expired)
          == (command.content.expires_at is some(deadline) and tx.now >= deadline)
    })

    kept_expiry =
      tx.keeps_rule("a queued command expires when its time is up, and only then", expires_on_time)
    proved require kept_expiry

    absorbed_nearby = commands.all_changes(before.commands, (_, _, now) => {
      command = now else return true
      :absorbed(absorption) = command.status else return true
      absorber = before.commands.get(absorption.by) else return false
      absorber.status is :queued
        and absorber.content.device == command.content.device
        and absorber.content.stretch == command.content.stretch
        and not (absorber.content.is_barrier or command.content.is_barrier)
    })

    kept_batches = tx.keeps_rule(
      "a command is absorbed only by one that's queued on its side of every barrier",
      absorbed_nearby,
    )
    proved require kept_batches

    absorbed_by_rule = commands.all_changes(before.commands, (id, _, now) => {
      command = now else return true
      :absorbed(absorption) = command.status else return true
      after.allows(id, command.content, absorption)
    })

    kept_definitions = tx.keeps_rule(
      "a command is absorbed only by another, as a stored rule allows",
      absorbed_by_rule,
    )
    proved require kept_definitions

    absorbed_for_good = commands.all_changes(before.commands, (_, _, now) => {
      command = now else return true
      :absorbed(absorption) = command.status else return true
      after.lasts_for(command.content, absorption)
    })

    kept_lifetimes =
      tx.keeps_rule("a step never absorbs a command that would outlast it", absorbed_for_good)
    proved require kept_lifetimes

    needs_ran_first = commands.all_changes(before.commands, (_, was, now) => {
      command = now else return true
      was?.status != some(:queued)
        or command.status is not :delivered(_)
        or command.content.needs.all(id => after.has_run(id))
    })

    kept_waiting = tx.keeps_rule(
      "a command is handed over only once all that it needs have run",
      needs_ran_first,
    )
    proved require kept_waiting

    absorbers_are_ready = commands.all_changes(before.commands, (_, _, now) => {
      command = now else return true
      :absorbed(absorption) = command.status else return true
      commands.get(absorption.by) is some(absorber)
        and absorber.content.needs.all(id => after.has_run(id))
    })

    kept_absorbers =
      tx.keeps_rule("a command with an unmet need absorbs nothing", absorbers_are_ready)
    proved require kept_absorbers

    skipped_for_cause = commands.all_changes(before.commands, (_, _, now) => {
      command = now else return true
      :skipped(skip) = command.status else return true
      command.content.needs.has(skip.unmet_need)
        and commands.get(skip.unmet_need) is some(need)
        and need.fell_through()
    })

    kept_causes = tx.keeps_rule(
      "a command is skipped only if one that it needs failed, expired, or was skipped or withdrawn",
      skipped_for_cause,
    )
    proved require kept_causes

    needs_can_be_met = commands.all_changes(before.commands, (id, _, now) => {
      command = now else return true
      if command.will_never_run() { return not after.is_needed(id) }
      command.status is not :queued or command.content.needs.all(need_id => {
        before.commands.get(need_id)?.content.device == command.content.device
          and commands.get(need_id) is some(need)
          and not need.will_never_run()
      })
    })

    kept_needs = tx.keeps_rule(
      "a queued command needs only its device's earlier ones, which have run or still may",
      needs_can_be_met,
    )
    proved require kept_needs

    // These two make a command's stretch mean what it says.
    counts_only_grow = devices.all_changes(before.devices, (_, was, now) => {
      old_device = was else return true
      now is some(device) and device.barrier_count >= old_device.barrier_count
    })

    in_latest_stretch = commands.all_changes(before.commands, (_, was, now) => {
      if was is not none { return true }
      content = now?.content else return true
      old_device = before.devices.get(content.device) else return false
      device = devices.get(content.device) else return false
      content.stretch == old_device.barrier_count
        and content.is_barrier == types.get(content.type_name)?.is_barrier
        and (not content.is_barrier or device.barrier_count > content.stretch)
    })

    kept_stretches =
      tx.keeps_rule("a barrier ends its stretch", counts_only_grow and in_latest_stretch)
    proved require kept_stretches

    // Only tests skip the proof, since package.stet lets no route do so.
    if not tx.skips_proof {
      proved require handover.waits_at_barriers(before, after)
      proved require handover.keeps_order(before, after)
      proved require handover.keeps_needed_undos(before, after)
    }
  }
}

fn may_become(before: Status, after: Status) -> Bool {
  match (before, after) {
    (:queued, :delivered(_) | :expired | :absorbed(_) | :skipped(_) | :withdrawn(_)) => true
    (:delivered(delivery), :reported(same_delivery, _)) => delivery == same_delivery
    else => before == after
  }
}
