// How any step of reading a sheet refuses it. The dialog shows the reason as it is.
pub data Unreadable { reason: Text }

pub const empty_cell = Unreadable { reason: "A cell is empty. Fill it in, or remove its row." }
