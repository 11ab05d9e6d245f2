// How a hold is saved. Older versions of the page use this layout too, so their holds load, and one
// that's still open in another tab can read this one's.
part of holds

// `cutoff` is the first time that the van was given, and `changes` has the rest.
pub data SavedHold {
  decided: Minute,
  sent: Minute? = none,
  cutoff: Cutoff? = none,
  changes: List<Cutoff> = [],
} where day_starts <= decided <= (sent else decided) and decided <= (cutoff?.given else decided)

pub SavedHold is Json
Cutoff is Json

pub Hold is StandIn {
  fn stand_in(self) -> SavedHold {
    changes = if @cutoffs.is_empty() { List<Cutoff>() } else { @cutoffs[1..] }
    SavedHold { decided: @decided, sent: @sent, cutoff: @cutoffs.first(), changes }
  }

  fn from_stand_in(take saved: SavedHold) -> Hold? {
    if saved.cutoff is none and not saved.changes.is_empty() { return none }
    cutoffs = if saved.cutoff is some(first) { [first] + saved.changes } else { List<Cutoff>() }
    if not follow_in_order(cutoffs) { return none }
    Hold { decided: saved.decided, sent: saved.sent, cutoffs }
  }
}

pub proof fn a_hold_reads_back(hold: Hold) { claim Hold.from_stand_in(hold.stand_in()) == hold }

// A saved hold is read just when its times are in order, as they always had to be, and loses
// nothing.
pub proof fn a_saved_hold_loads(saved: SavedHold) {
  claim (Hold.from_stand_in(saved) is not none) == changes_follow_a_cutoff(saved)
  claim if Hold.from_stand_in(saved) is some(hold) { hold.stand_in() == saved }
}

spec fn changes_follow_a_cutoff(saved: SavedHold) -> Bool {
  every index, change in saved.changes {
    saved.cutoff is some(first)
      and first.given < change.given
      and (index == 0 or saved.changes[index - 1].given < change.given)
  }
}
