// A command that was queued for a device, and what has become of it.
import json

// What the sender asked for. It never changes once it's queued.
pub data Content {
  device: Text,
  type_name: Text,
  target: Text,
  payload: Text,  // JSON, which is only passed on
  sender: Text,
  queued_at: Moment,
  is_barrier: Bool,
  // How many barriers had been queued for the device before this command. So a barrier is the last
  // command of its stretch, and two commands in one stretch have no barrier between them.
  stretch: Int,
}

pub fn Content.payload_json(self) -> json.RawJson {
  json.RawJson.read_json(@payload) else panic("a stored payload is JSON")
}

// `position` is the command's place among the steps that were handed over with it.
pub data Delivery { at: Moment, position: Int }

pub type Outcome = ran | failed
pub type Detail = Text where it.size <= 500
pub data Report { outcome: Outcome, detail: Detail?, at: Moment }

pub type Status = queued | delivered(Delivery) | reported(Delivery, Report)

pub data Command { content: Content, status: Status = :queued }

// A status as callers see it.
pub type StatusName = queued | delivered | ran | failed

pub fn Command.status_name(self) -> StatusName {
  match @status {
    :queued => :queued
    :delivered(_) => :delivered
    :reported(_, report) => match report.outcome {
      :ran => :ran
      :failed => :failed
    }
  }
}

pub fn Command.delivery(self) -> Delivery? {
  match @status {
    :delivered(delivery) | :reported(delivery, _) => delivery
    :queued => none
  }
}
