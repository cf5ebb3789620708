// A proposal's cost and duties. A commitment is one share of the cost, or one duty.
import ../share/duties { Duty, DutyText }
import ../share/money { Cents }

pub table Schedule | label: Str {
  monthly          | "Monthly"
  one_off          | "One-off"
}

pub type Holder = sibling(id: Text) | parents_funds

pub const funds_name = "Parent's funds"

pub data Share { payer: Holder, amount: Cents }

pub data Cost { amount: Cents, schedule: Schedule, shares: List<Share> }
  where shares.sum(it => it.amount) == amount
    and shares.all(share => shares.count(it => it.payer == share.payer) == 1)

pub type Burden = share(amount: Cents, schedule: Schedule) | duty(text: DutyText)

pub data Commitment { holder: Holder, burden: Burden }

pub spec fn Burden.cents(self) -> Int {
  if self is :share(amount, _) { amount } else { 0 }
}

// Gives the shares and then the duties.
pub fn listed(cost: Cost?, duties: [Duty]) -> List<Commitment> {
  claim result.sum(it => it.burden.cents()) == (cost?.amount else 0)
  spec share_count = cost?.shares.size else 0
  claim result.size == share_count + duties.size
  claim if cost is some(whole) {
    every i, it in whole.shares {
      result[i].holder == it.payer and result[i].burden == :share(it.amount, whole.schedule)
    }
  }

  claim every i, it in duties {
    result[share_count + i]
      == Commitment { holder: :sibling(it.sibling_id), burden: :duty(it.text) }
  }

  tasks = duties.map(it => Commitment { holder: :sibling(it.sibling_id), burden: :duty(it.text) })
  Cost { schedule, shares, .. } = cost else return tasks
  shares.map(it => Commitment { holder: it.payer, burden: :share(it.amount, schedule) }) + tasks
}

// What someone says to a commitment that they didn't back.
pub type Answer = accepted | declined

// Where a commitment stands, once its proposal is decided.
pub table Standing | label: Str | is_covered: Bool {
  asked            | "Asked"    | false
  declined         | "Declined" | false
  agreed           | "Agreed"   | true
  paid             | "Paid"     | true
}

pub fn is_payable(burden: Burden, standing: Standing) -> Bool {
  burden is :share(_, :one_off) and standing.is_covered
}
