// Deals. While one is open, it holds its company's whole family for its representative.
import json { Json }
import server/store
import ./companies { Family }
import ./names { Name }

pub data Deal {
  company: Text,
  title: Name,
  rep: Text,
  opened_at: Moment,
  closed_at: Moment? = none,
  pass_id: Text? = none,  // made when the deal was last passed, to place that among other events
}

// `pass_id` is saved, but never shown.
pub Deal is Json { skip pass_id }
pub Deal is store.Row

pub data DealIndexes { open_with: store.Index<Text> }

pub DealIndexes is store.Indexes<Text, Deal> {
  fn add_keys(edit self, _id: Text, deal: Deal) {
    if deal.closed_at is none { @open_with.add(deal.company) }
  }
}

pub type Deals = store.Table<Text, Deal, store.InMemory, DealIndexes>

// Returns an id that was made when the deal's present representative got it.
pub fn held_since(deals: Deals, id: Str) -> Text {
  deal = deals.get(id) else panic("deals are never removed")
  deal.pass_id else id
}

// An older deal has a lower id, even if the clock was set back between the two.
pub data OpenDeal { id: Text, company: Text, rep: Text }

pub fn open_in(deals: Deals, family: Family) -> List<OpenDeal> {
  claim every found in result {
    deals.row(found.id) is some(deal)
      and deal.closed_at is none
      and family.members.has(deal.company)
      and found.company == deal.company
      and found.rep == deal.rep
  }

  claim every id: Text {
    if deals.row(id) is some(deal) and deal.closed_at is none and family.members.has(deal.company) {
      result.any(it => it.id == id)
    }
  }

  var open = List<OpenDeal>()
  for company in family.members { open.append(open_with(deals, company)) }

  open
}

fn open_with(deals: Deals, company: Str) -> List<OpenDeal> {
  claim every found in result {
    deals.row(found.id) is some(deal)
      and deal.closed_at is none
      and deal.company == company
      and found.company == company
      and found.rep == deal.rep
  }

  claim every id: Text {
    if deals.row(id) is some(deal) and deal.closed_at is none and deal.company == company {
      result.any(it => it.id == id)
    }
  }

  rows = deals.all_with_key(it => it.open_with, company).to_list()
  rows.map(((id, deal)) => OpenDeal { id, company, rep: deal.rep })
}
