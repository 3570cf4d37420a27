// A command that was queued for a device, and what has become of it.
import json

pub const max_needs = 10

// What the sender asked for. It never changes once it's queued.
pub data Content {
  device: Text,
  type_name: Text,
  target: Text,
  payload: Text,  // JSON, which is only passed on
  sender: Text,
  queued_at: Moment,
  expires_at: Moment?,
  is_barrier: Bool,
  // How many barriers had been queued for the device before this command. So a barrier is the last
  // command of its stretch, and two commands in one stretch have no barrier between them.
  stretch: Int,
  // The ids of the device's earlier commands that must have run before this one is handed over.
  needs: List<Text> = [],
}

// Commands are combined, reordered and handed over only with others of the same batch.
pub fn Content.batch(self) -> (Str, Int, Bool) { (@device, @stretch, @is_barrier) }

// Of two commands for one device, the one with the lower turn is queued before a barrier, or is a
// barrier, that the other has to wait for.
pub fn Content.turn(self) -> (Int, Bool) { (@stretch, @is_barrier) }

pub fn Content.has_expired(self, now: Moment) -> Bool {
  @expires_at is some(deadline) and deadline <= now
}

pub fn Content.payload_json(self) -> json.RawJson {
  json.RawJson.read_json(@payload) else panic("a stored payload is JSON")
}

// `position` is the command's place among the steps that were handed over with it.
pub data Delivery { at: Moment, position: Int }

// A device says `expired` of a step whose time ran out before it could start it.
pub type Outcome = ran | failed | expired
pub const max_detail_bytes = 500
pub type Detail = Text where it.size <= max_detail_bytes
pub data Report { outcome: Outcome, detail: Detail?, at: Moment }

pub type AbsorptionReason = replaced | canceled | nothing_left_to_undo

// `by` is the id of the command that absorbed this one.
pub data Absorption { by: Text, reason: AbsorptionReason, at: Moment }

// `unmet_need` is one of the command's own needs, which fell through.
pub data Skip { unmet_need: Text, at: Moment }

// `by` names the caller, as a command's `sender` does.
pub data Withdrawal { by: Text, at: Moment }

pub type Status =
  | queued
  | delivered(Delivery)
  | reported(Delivery, Report)
  | expired
  | absorbed(Absorption)
  | skipped(Skip)
  | withdrawn(Withdrawal)

pub data Command { content: Content, status: Status = :queued }

// A status as callers see it.
pub type StatusName = queued | delivered | ran | failed | expired | absorbed | skipped | withdrawn

pub fn Command.status_name(self) -> StatusName {
  match @status {
    :queued => :queued
    :delivered(_) => :delivered
    :reported(_, report) => match report.outcome {
      :ran => :ran
      :failed => :failed
      :expired => :expired
    }
    :expired => :expired
    :absorbed(_) => :absorbed
    :skipped(_) => :skipped
    :withdrawn(_) => :withdrawn
  }
}

// Whether it has ended in a way that skips the commands that need it.
pub fn Command.fell_through(self) -> Bool {
  claim result
    == (@status is :expired | :skipped(_) | :withdrawn(_)
      or (@status is :reported(_, report) and report.outcome is not :ran))

  @status_name() is :failed | :expired | :skipped | :withdrawn
}

pub fn Command.will_never_run(self) -> Bool { @fell_through() or @status is :absorbed(_) }

pub fn Command.delivery(self) -> Delivery? {
  match @status {
    :delivered(delivery) | :reported(delivery, _) => delivery
    :queued | :expired | :absorbed(_) | :skipped(_) | :withdrawn(_) => none
  }
}
