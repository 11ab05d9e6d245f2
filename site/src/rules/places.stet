// Where a tray's pieces are at any minute. Nothing is stepped forward or carried over: each answer
// is read off the times in the tray's journey and its van's trip.
import ./clock { Minute }
import ./trays { Tray }
import ./trips { Trip }

pub table Place | label: Str       | is_upstream: Bool {
  plant_sorter  | "Plant sorter"   | true
  plant_dock    | "Plant dock"     | true
  truck         | "On a truck"     | true
  office_sort   | "Office sorting" | true
  ready         | "Ready to go"    | false
  van           | "In a van"       | false
  delivered     | "Delivered"      | false
  left_behind   | "Left behind"    | false
  brought_back  | "Brought back"   | false
}

// Returns where the tray itself is, or none if it hasn't entered the stream.
pub fn place_of(tray: Tray, trip: Trip, now: Minute) -> Place? {
  journey = tray.journey
  if now < journey.entered { return none }
  if now < journey.sorted { return :plant_sorter }
  if now < journey.loaded { return :plant_dock }
  if now < journey.arrived { return :truck }
  if now < journey.ready { return :office_sort }
  if now < trip.departs { return :ready }
  if not trip.carries(tray) { return :left_behind }
  if trip.finishes(tray.label.street) is some(emptied) and emptied <= now { return :delivered }
  if now < trip.back { :van } else { :brought_back }
}

// The pieces of a tray that have had their doorstep scans, which come evenly along its street.
pub fn scanned(tray: Tray, trip: Trip, now: Minute) -> Int {
  claim 0 <= result <= tray.label.pieces

  // None is delivered before a van has brought it to its street, and all are once that's done.
  spec went_out = tray.journey.ready <= trip.departs
  spec street = trip.visits[tray.label.street]
  claim if not went_out or min(now, trip.turns_back) <= street.from { result == 0 }
  claim if went_out and street.until <= min(now, trip.turns_back) { result == tray.label.pieces }

  visit = trip.visits[tray.label.street]
  worked_until = min(now, trip.turns_back)
  if not trip.carries(tray) or worked_until <= visit.from { return 0 }
  if worked_until >= visit.until { return tray.label.pieces }

  // These are wide enough that no tray or trip can overflow them.
  (worked, needed) = (i128(worked_until) - visit.from, i128(visit.until) - visit.from)
  Int(worked * tray.label.pieces / needed)
}

pub fn pieces_at(place: Place, tray: Tray, trip: Trip, now: Minute) -> Int {
  claim 0 <= result <= tray.label.pieces

  if place == :delivered { return scanned(tray, trip, now) }
  if place_of(tray, trip, now) == place { tray.label.pieces - scanned(tray, trip, now) } else { 0 }
}

pub fn pieces_entered(tray: Tray, now: Minute) -> Int {
  if tray.journey.entered <= now { tray.label.pieces } else { 0 }
}

// What it means for one piece to be in a place. Each place is described by itself, so that two
// could overlap or leave a gap if the rules were wrong. Pieces are numbered in order of delivery.
spec fn is_at(place: Place, piece: Int, tray: Tray, trip: Trip, now: Minute) -> Bool {
  journey = tray.journey
  is_scanned = piece < scanned(tray, trip, now)
  went_out = journey.ready <= trip.departs
  match place {
    :plant_sorter => journey.entered <= now < journey.sorted
    :plant_dock => journey.sorted <= now < journey.loaded
    :truck => journey.loaded <= now < journey.arrived
    :office_sort => journey.arrived <= now < journey.ready
    :ready => journey.ready <= now < trip.departs
    :van => went_out and not is_scanned and trip.departs <= now < trip.back
    :delivered => is_scanned
    :left_behind => trip.departs < journey.ready <= now
    :brought_back => went_out and not is_scanned and trip.back <= now
  }
}

// Once it has entered the stream, every piece is in exactly one place, and until then it's in none.
pub proof fn each_piece_is_in_one_place(piece: Int, tray: Tray, trip: Trip, now: Minute) {
  require 0 <= piece < tray.label.pieces
  claim (tray.journey.entered <= now) == (any place: Place { is_at(place, piece, tray, trip, now) })
  claim every a: Place {
    every b: Place {
      if is_at(a, piece, tray, trip, now) and is_at(b, piece, tray, trip, now) { a == b }
    }
  }
}

// A piece never goes back to a place that comes earlier, and once delivered it stays delivered.
pub proof fn pieces_only_move_on(piece: Int, tray: Tray, trip: Trip, now: Minute, later: Minute) {
  require 0 <= piece < tray.label.pieces and now <= later
  claim every a: Place {
    every b: Place {
      if is_at(a, piece, tray, trip, now) and is_at(b, piece, tray, trip, later) {
        a == b or (Int(a) < Int(b) and Int(a) < Int(Place.delivered))
      }
    }
  }
}

// The figure for a place is the number of pieces that are there.
pub proof fn figures_count_the_pieces(place: Place, tray: Tray, trip: Trip, now: Minute) {
  claim pieces_at(place, tray, trip, now)
    == range_list(0, tray.label.pieces).count(piece => is_at(place, piece, tray, trip, now))

  count_first(tray.label.pieces, place, tray, trip, now)
}

proof fn count_first(count: Int, place: Place, tray: Tray, trip: Trip, now: Minute) {
  require 0 <= count <= tray.label.pieces

  spec done = min(count, scanned(tray, trip, now))
  spec here = if place == :delivered {
    done
  } else if place_of(tray, trip, now) == place {
    count - done
  } else {
    0
  }

  claim range_list(0, count).count(piece => is_at(place, piece, tray, trip, now)) == here

  if count > 0 { count_first(count - 1, place, tray, trip, now) }
}
