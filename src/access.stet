// Who may call. Each handler's first parameter is one of these callers.
import server/http
import server/verbs

pub const actuary_role = 1
pub const admin_role = 2

// Someone at the insurer who manages its brokers.
pub type Admin = http.Staff<Text>

// Someone at the insurer who publishes rate tables. An admin can do that too.
pub type Actuary = verbs.HasRole<Text, actuary_role>
