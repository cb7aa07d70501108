// Why a request about a license may be turned down. A case's name is the code that the client gets.
pub table Refusal        | status: u16 | message: Str {
  no_free_seat           | 409         | "Every seat is in use. Release a machine, or upgrade."
  no_such_machine        | 404         | "This license has no such machine."
  no_such_hold           | 404         | "This license has no such hold."
  too_many_installations | 409         | "Too many copies have checked in. Release a machine, and try again."
  license_refunded       | 403         | "This license has been refunded."
  order_recorded         | 409         | "That order has already been recorded."
  order_refunded         | 409         | "That order has already been refunded."
  too_many_seats         | 409         | "A license can't have that many seats."
  too_many_purchases     | 409         | "A license can't have any more purchases."
}

// This replaces the message of `no_free_seat` when no release would free one.
pub const every_seat_is_kept = "Every seat is kept for an offline pass. Upgrade, or wait until a released machine's pass has expired."
