// A duty, as it's saved and as a form holds it.

pub type DutyText = Text
  where not it.is_blank() and it.char_count() <= 120, "Enter a duty of up to 120 characters."

pub data Duty { sibling_id: Text, text: DutyText }

// A row's `id` only tells it from the form's other rows.
pub data DutyRow { key id: Int, sibling_id: Text, text: DutyText }

pub fn plain_duties(rows: [DutyRow]) -> List<Duty> {
  rows.map(row => Duty { sibling_id: row.sibling_id, text: row.text })
}
