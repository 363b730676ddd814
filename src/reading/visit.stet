// One sitting at one screen.
import server/store
import ./search { Search }

// The search keeps the screen as it was measured on the day, whatever becomes of the device.
pub type Visit {
  pub readonly started_at: Moment,
  pub readonly device_name: Text,
  pub readonly search: Search,
}

pub Visit is store.Row

pub fn Visit.new(started_at: Moment, device_name: Str, take search: Search) -> Visit {
  Visit { started_at, device_name, search }
}
