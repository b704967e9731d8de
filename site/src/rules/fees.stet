// What the season earns, in dollars.
import ./office { Office }
import ./tax_return { TaxReturn }

const hourly_rate = 150

// A client who's put on extension pays this much of the fee. One whose return is late pays nothing.
pub const percent_kept_on_extension = 60

pub fn fee(item: TaxReturn) -> Int { (item.prep_hours + item.review_hours) * hourly_rate }

pub fn fee_on_extension(item: TaxReturn) -> Int { fee(item) * percent_kept_on_extension / 100 }

fn earned(item: TaxReturn) -> Int {
  match item.standing {
    :filed(_) => fee(item)
    :extended => fee_on_extension(item)
    :open => 0
  }
}

// The fees less the wages of hired help, if nothing more is filed.
pub fn net_fees(office: Office) -> Int {
  office.caseload.returns.sum(earned) - office.hires.sum(hire => hire.wages())
}
