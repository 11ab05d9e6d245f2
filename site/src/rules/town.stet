// Port Merrow, a made-up town with six districts of six routes each.
import ./clock { Minute, at }

pub const streets_per_route = 6

// A street's place in the order that its route is walked.
pub type Street = Int where 0 <= it < streets_per_route

// Each truck leaves the plant at `leaves`, and on a clear road takes `drive` minutes to the office.
pub table Truck | label: Str     | leaves: Minute | drive: Int {
  dawn          | "Dawn truck"   | at(5, 30)      | 40
  coast         | "Coast truck"  | at(6, 25)      | 45
  valley        | "Valley truck" | at(6, 35)      | 45
  last          | "Last truck"   | at(7, 15)      | 40
}

// Every district gets mail by the dawn truck, by its own `truck`, and by the last truck.
pub table District | label: Str  | truck: Truck | first_van: Minute {
  old_town         | "Old Town"  | :coast       | at(8, 40)
  harbor           | "Harbor"    | :coast       | at(8, 35)
  dunes            | "The Dunes" | :coast       | at(8, 25)
  millbrook        | "Millbrook" | :valley      | at(8, 40)
  orchards         | "Orchards"  | :valley      | at(8, 30)
  uplands          | "Uplands"   | :valley      | at(8, 20)
}

// A customer at the end of a street, whose outgoing mail has to be collected by `closes`.
pub data Pickup { name: Text, street: Street, closes: Minute }

pub data Route {
  key number: Int,
  name: Text,
  district: District,
  leaves: Minute,
  drive: Size,      // Minutes between the office and the route, each way.
  walk: Size,       // Minutes to cover a street with nothing to deliver.
  tray_size: Int,   // Pieces in a typical tray.
  last_trays: Int,  // Trays that typically come on the last truck.
  pickups: List<Pickup>,
}

pub const routes: List<Route> = [
  route(1, "Market Cross", 5, 48, 150, 4, [pickup("Town hall", 3, at(15, 30))]),
  route(2, "Guildhall", 6, 50, 140, 3, [
    pickup("County court", 1, at(11, 15)), pickup("Merrow Savings", 3, at(13, 30)),
  ]),
  route(3, "Abbey Steps", 7, 50, 110, 3, []),
  route(4, "Printers' Row", 6, 52, 120, 2, [
    pickup("The Gazette", 0, at(10, 10)), pickup("Inkwell Books", 2, at(12, 20)),
  ]),
  route(5, "The Arcades", 5, 46, 140, 4, []),
  route(6, "Infirmary", 8, 53, 100, 2, [
    pickup("Pathology lab", 1, at(11, 15)), pickup("Pharmacy", 4, at(14, 30)),
  ]),
  route(7, "Quayside", 9, 51, 120, 3, [pickup("Customs house", 2, at(13, 0))]),
  route(8, "Fish Market", 10, 54, 80, 1, [
    pickup("Auction office", 0, at(10, 0)), pickup("Smokehouse", 2, at(12, 30)),
  ]),
  route(9, "Ropewalk", 10, 48, 130, 4, []),
  route(10, "Ferry Slip", 12, 53, 100, 2, [pickup("Island ferry", 3, at(14, 0))]),
  route(11, "Boatyards", 13, 54, 90, 2, [pickup("Chandlery", 5, at(17, 0))]),
  route(12, "Wharf Lofts", 9, 45, 150, 4, []),
  route(13, "Promenade", 15, 51, 120, 3, [pickup("Grand Hotel", 4, at(16, 0))]),
  route(14, "Sea View", 16, 50, 120, 3, []),
  route(15, "The Links", 18, 55, 80, 2, [pickup("Clubhouse", 3, at(14, 0))]),
  route(16, "Marram Park", 18, 52, 100, 2, []),
  route(17, "Salt Pans", 24, 59, 60, 1, []),
  route(18, "Lighthouse", 30, 58, 50, 1, [pickup("Coast guard", 4, at(15, 0))]),
  route(19, "Weir Gardens", 9, 46, 150, 4, []),
  route(20, "College", 10, 47, 150, 4, [pickup("Admissions", 5, at(17, 0))]),
  route(21, "Tannery", 10, 53, 100, 2, []),
  route(22, "Trade Park", 12, 52, 110, 2, [
    pickup("Seed catalog", 2, at(12, 30)), pickup("Merrow Tools", 4, at(14, 45)),
  ]),
  route(23, "New Meadows", 13, 47, 130, 3, []),
  route(24, "Station Flats", 8, 45, 140, 4, []),
  route(25, "Pippin Green", 17, 50, 110, 3, []),
  route(26, "Cider Mill", 19, 55, 80, 2, [pickup("Mill shop", 2, at(13, 0))]),
  route(27, "Quince End", 20, 54, 80, 2, []),
  route(28, "Glasshouses", 21, 56, 70, 1, [pickup("Bulb nursery", 4, at(14, 45))]),
  route(29, "Beehive Lane", 22, 51, 100, 3, []),
  route(30, "Long Acre", 25, 57, 60, 1, []),
  route(31, "Slate Village", 28, 53, 90, 3, [pickup("Village store", 5, at(17, 0))]),
  route(32, "Reservoir", 31, 59, 50, 1, []),
  route(33, "Drovers' Way", 33, 58, 50, 2, [pickup("Farm vet", 3, at(14, 0))]),
  route(34, "High Quarry", 35, 58, 45, 1, [pickup("Quarry office", 2, at(13, 0))]),
  route(35, "Curlew Moor", 38, 58, 40, 1, []),
  route(36, "World's End", 42, 57, 40, 1, [pickup("The Last Inn", 5, at(17, 0))]),
]

pub proof fn routes_are_numbered_in_order() {
  claim every index, listed in routes { listed.number == index + 1 }
}

// Routes are numbered through the districts, and a district's vans leave two minutes apart.
fn route(
  number: Int,
  name: Str,
  drive: Size,
  walk: Size,
  tray_size: Int,
  last_trays: Int,
  take pickups: List<Pickup>,
) -> Route {
  district = District.all[(number - 1) / 6]
  leaves = district.first_van + 2 * ((number - 1) % 6)
  Route { number, name, district, leaves, drive, walk, tray_size, last_trays, pickups }
}

fn pickup(name: Str, street: Street, closes: Minute) -> Pickup { Pickup { name, street, closes } }

const street_words: List<Text> = [
  "Alder", "Bell", "Chapel", "Dial", "Elm", "Finch", "Garnet", "Heron", "Ivy", "Juniper", "Kiln",
  "Lark", "Maple", "North", "Otter", "Plover", "Quill", "Rowan", "Spindle", "Tern", "Union", "Vine",
  "Willow", "Yew", "Anchor", "Bramble", "Cooper", "Dove", "Ember", "Fern", "Gorse", "Hazel",
  "Linden", "Mason", "Nettle", "Osprey",
]

const street_kinds: List<Text> = ["Street", "Road", "Lane", "Terrace", "Way", "Close"]

pub fn Route.street_name(self, street: Street) -> Text {
  "{street_words[(@number + 7 * street) % street_words.size]} {street_kinds[street]}"
}
