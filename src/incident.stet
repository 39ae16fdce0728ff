// An incident, as the library's users see it.
import ./ledger { IncidentId }

pub type Cause =
  | service(customer: Text)  // One customer has called, and nothing upstream is blamed.
  | suspected(device: Text)  // The device is blamed on the evidence of calls.
  | opened(device: Text)     // The device is known to be open.

pub Cause is Shown {
  fn text(self) -> Text {
    match self {
      :service(customer) => "service to {customer}"
      :suspected(device) => "{device} suspected"
      :opened(device) => "{device} open"
    }
  }
}

pub type Status = active | restored | merged(into: IncidentId)

pub data Call { customer: Text, at: Moment }

pub type Change =
  | began(Cause)
  | called(customer: Text)
  | called_with_neighbors(customer: Text)  // They said that their neighbors are out too.
  | blamed(device: Text, calls: List<Call>)
  | confirmed(device: Text)     // A crew has reported the suspected device open.
  | found_failed(device: Text)  // A crew has found the device blown or tripped, which explains it.
  | split_from(IncidentId, device: Text)
  | split_off(IncidentId, device: Text)
  | absorbed(IncidentId)
  | merged_into(IncidentId)
  | restored

pub data Entry { at: Moment, change: Change }

// Either one dark area or one customer's service. Once it has ended, it stays as it was then, but
// for calls that have the very time of its restoration.
pub data Incident {
  cause: Cause,
  since: Moment,
  status: Status = :active,
  history: List<Entry> = [],
}
