// Whose word counts for a team. The server scores by this, and the page warns by it.

pub data Squad { member_ids: List<Text>, teammates_may_vouch: Bool }

// Whether a member's fish is kept from the team by having this partner.
pub fn Squad.bars(self, partner_id: Text?) -> Bool {
  not @teammates_may_vouch and partner_id is some(id) and @member_ids.has(id)
}
