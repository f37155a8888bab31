// Adds up what each member owes, and what it would cost them to finish.

import /fieldbill { FieldBill }
import ./price { Money, TooLarge }

pub data MemberBill {
  member: Text,
  // What they owe: the sum of their fields' charges.
  charge: Money,
  // The sum of their fields' costs to finish, if the job asks for a return list.
  cost_to_finish: Money? = none,
}

pub spec fn charged_to(member: Str, field_bills: [FieldBill]) -> Int {
  field_bills.sum(billed => if billed.member == member { billed.charge.units } else { 0 })
}

spec fn quoted_to(member: Str, field_bills: [FieldBill]) -> Int {
  field_bills.sum(billed => {
    if billed.member == member and billed.return_list is some(list) {
      list.cost_to_finish.units
    } else {
      0
    }
  })
}

spec fn has_a_list(member: Str, field_bills: [FieldBill]) -> Bool {
  any billed in field_bills { billed.member == member and billed.return_list is not none }
}

// Whether a member gets the sum of their fields' costs to finish, or none if those have no lists.
pub spec fn MemberBill.is_quoted_for(self, field_bills: [FieldBill]) -> Bool {
  opaque
  (@cost_to_finish is not none) == has_a_list(@member, field_bills)
    and (@cost_to_finish else 0).units == quoted_to(@member, field_bills)
}

pub spec fn lists_each_member_once(members: [MemberBill], field_bills: [FieldBill]) -> Bool {
  (every billed in field_bills {
    any owed in members { owed.member == billed.member }
  })
    and (every owed in members {
      any billed in field_bills { billed.member == owed.member }
    })
    and every j in 0..members.size {
      every i in 0..j { members[i].member != members[j].member }
    }
}

// Returns a bill for each member, in the order in which their fields first appear.
pub fn bill_members(field_bills: [FieldBill]) -> List<MemberBill> fails TooLarge {
  claim if succeeds { lists_each_member_once(result, field_bills) }
  claim if succeeds {
    result.sum(owed => owed.charge.units) == field_bills.sum(billed => billed.charge.units)
  }

  claim if succeeds {
    every owed in result { owed.charge.units == charged_to(owed.member, field_bills) }
  }

  claim if succeeds {
    every owed in result { owed.is_quoted_for(field_bills) }
  }

  var totals = Map<Text, Totals>()
  for index, billed in field_bills {
    invariant every member: Text {
      (totals.get(member) else Totals {}).are_those_of(member, field_bills[..index])
    }

    invariant every member: Text {
      totals.has(member) == any earlier in field_bills[..index] { earlier.member == member }
    }

    invariant totals.values().sum(theirs => theirs.charge.units)
      == field_bills[..index].sum(earlier => earlier.charge.units)

    totals.get_or_insert(billed.member, Totals {}).add(billed)
  }

  totals.map((member, theirs) => MemberBill {
    member,
    charge: theirs.charge,
    cost_to_finish: theirs.cost_to_finish,
  })
}

// The sums for one member's fields so far.
type Totals { charge: Money = 0, cost_to_finish: Money? = none }

spec fn Totals.are_those_of(self, member: Str, field_bills: [FieldBill]) -> Bool {
  @charge.units == charged_to(member, field_bills)
    and (@cost_to_finish is not none) == has_a_list(member, field_bills)
    and (@cost_to_finish else 0).units == quoted_to(member, field_bills)
}

fn Totals.add(edit self, billed: FieldBill) fails TooLarge {
  @charge = @charge.checked_add(billed.charge) else fail TooLarge {}
  list = billed.return_list else return
  @cost_to_finish = (@cost_to_finish else 0).checked_add(list.cost_to_finish) else fail TooLarge {}
}
