// Who may call. Each handler's first parameter is one of these callers.
import server/http

pub const admin_role = 2

// Someone at the insurer who manages its brokers.
pub type Admin = http.Staff<Text>
