// Who a salon is, and who looks after it.
import unicode

// The representative of the salons that haven't been given one.
pub const unassigned = "unassigned"

pub data Salon { name: Text = "", rep: Text = unassigned, phone: Text = "" }

// People type representatives' names, so their case doesn't matter.
pub fn is_same_rep(a: Str, b: Str) -> Bool { unicode.name_key(a) == unicode.name_key(b) }
