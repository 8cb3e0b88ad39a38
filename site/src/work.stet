// All that the accountant enters, which is what's saved. Every figure is worked out from it.
import json { Json }
import time { Date }
import unicode
import ./choices { Choices }
import ./corrections { Assignments }
import ./fingerprint { Fingerprint }
import ./keys { Key }
import ./line { Ownership, Side }
import ./opening { Opening }

pub data Company { name: Text = "", ledger: Text = "" }

// `closing` is the date that the figures are for. It can be slid either side of `month_end`.
// `opening` is none in a first month.
pub data Work {
  seller: Company = Company {},
  buyer: Company = Company {},
  month_end: Date,
  closing: Date,
  usual_ownership: Ownership = :on_shipment,
  choices: Choices = Choices {},
  assignments: Assignments = Map(),
  notes: Map<Key, Text> = Map(),
  opening: Opening? = none,
} where may_close_on(@month_end, @opening) and may_close_on(@closing, @opening)

pub fn may_close_on(date: Date, opening: Opening?) -> Bool {
  if opening is some(signed) { date > signed.closing } else { true }
}

pub fn Work.company(self, side: Side) -> edit Company {
  if side == :seller { @seller } else { @buyer }
}

pub fn Work.name_of(self, side: Side) -> Text {
  name = unicode.trim(@company(side).name)
  if name.is_empty() { "The {side.name}" } else { name }
}

// `figures` is none if it was signed before they were kept.
pub data SignOff { preparer: Text, reviewer: Text, date: Date, figures: Fingerprint? = none }

// Other files can't write these fields, so signed work can't be changed until it's reopened.
pub type Workpaper { pub readonly work: Work, pub readonly sign_off: SignOff? = none }
pub Workpaper is Json

pub fn Workpaper.new(take work: Work) -> Workpaper { Workpaper { work } }

pub fn Workpaper.revise(edit self, take work: Work) {
  claim @sign_off == old @sign_off
  claim identical(@work, if @sign_off is none { old work } else { old @work })

  if @sign_off is none { @work = work }
}

pub fn Workpaper.sign(edit self, take sign_off: SignOff) {
  claim identical(@work, old @work)
  claim @sign_off == (old @sign_off else old sign_off)

  if @sign_off is none { @sign_off = sign_off }
}

pub fn Workpaper.reopen(edit self) {
  claim identical(@work, old @work) and @sign_off is none

  @sign_off = none
}

test "a workpaper reads back as it was saved" (paper: Workpaper) {
  expect json.try_decode<Workpaper>(json.encode(paper)) == paper
}
