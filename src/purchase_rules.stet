// The terms that the claims and the store's rules about purchases use. These don't call the code
// in purchases.stet, or a slip there would change the rule along with it.
part of purchases

// Whether it ends on the same date and time of the next year, or on February 28 for the 29th.
fn Period.is_a_year(self) -> Bool {
  (first, last) = (time.date(@starts), time.date(@ends))
  last.year == first.year + 1
    and last.month == first.month
    and last.day == (if first.month == 2 and first.day == 29 { 28 } else { first.day })
    and time.time_of_day(@ends).ms_since_midnight() == time.time_of_day(@starts).ms_since_midnight()
}

// This is wide enough never to overflow, so that a claim about it covers every ledger.
pub fn Ledger.seats_paid_for(self) -> i128 {
  has_year = @purchases.any(each => each.refunded_at is none and each.updates is not none)
  if has_year {
    @base_seats + @purchases.sum(each => each.paid_extra_seats())
  } else {
    0
  }
}

fn Purchase.paid_extra_seats(self) -> i128 {
  if @refunded_at is none { @extra_seats } else { 0 }
}
