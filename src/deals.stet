// Deals. While one is open, it holds its company's whole family for its representative.
import json { Json }
import server/store
import ./companies { Family }
import ./names { Name }

pub data Deal is Json {
  company: Text,
  title: Name,
  rep: Text,
  opened_at: Moment,
  closed_at: Moment? = none,
}

pub data DealIndexes { open_with: store.Index<Text> }

pub DealIndexes is store.Indexes<Text, Deal> {
  fn add_keys(edit self, _id: Text, deal: Deal) {
    if deal.closed_at is none { @open_with.add(deal.company) }
  }
}

pub type Deals = store.Table<Text, Deal, store.InMemory, DealIndexes>

// An older deal has a lower id, even if the clock was set back between the two.
pub data OpenDeal { id: Text, company: Text, rep: Text }

pub fn open_in(deals: Deals, family: Family) -> List<OpenDeal> {
  family.members.flat_map(company => {
    deals
      .all_with_key(it => it.open_with, company)
      .map(row => OpenDeal { id: row.key(), company, rep: row.value().rep })
  })
}
