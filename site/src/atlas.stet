// The invented chart's places. Each leg always has the same one, so none of this is saved.

pub const islands_per_ocean = 12

pub type Landmark =
  | pool_house
  | lighthouse
  | teapot
  | palms
  | duck
  | windmill
  | huts
  | puffin
  | volcano
  | bandstand
  | parasol
  | orchard
  | clock_tower

// `seed` decides the shape of the coast.
pub data Place { name: Text, landmark: Landmark, lore: Text, seed: Int }

const islands: List<(Text, Landmark, Text)> = [
  ("Lantern Rock", :lighthouse, "The keeper leaves the light on, and the kettle too."),
  ("Teapot Island", :teapot, "The springs here come out hot, and already brewed."),
  ("Two Palms Cay", :palms, "Just the right distance apart for a hammock."),
  ("Rubber Duck Reef", :duck, "Nobody knows whose bath she came from."),
  ("Second Wind", :windmill, "This is where it's made. We took some for later."),
  ("Dry Towel Bay", :huts, "Every hut has a warm one waiting on the hook."),
  ("Puffin Point", :puffin, "Puffing is the local language, and we were fluent."),
  ("Mount Lukewarm", :volcano, "It keeps the whole lagoon at a pleasant temperature."),
  ("Foxtrot Sands", :bandstand, "The band knows all the old ones, and takes requests."),
  ("Forty Winks", :parasol, "We meant to explore, but there were deckchairs."),
  ("Marmalade Grove", :orchard, "Thick cut on the north side, and thin on the south."),
  ("Port Elevenses", :clock_tower, "The clock stopped at eleven, and nobody has complained."),
  ("Noodle Atoll", :palms, "Pool noodles grow wild here, in five colours."),
  ("Huffin Head", :puffin, "The puffins' cousins live here, and talk just as much."),
  ("Nightlight Skerry", :lighthouse, "It's only forty watts, but it's very reassuring."),
  ("Lemon Drizzle", :orchard, "The forecast is the same every day, and so is the cake."),
  ("Crumpet Crater", :volcano, "It erupts at four o'clock. Bring butter."),
  ("Costume Cove", :huts, "Every lost swimming cap washes up here in the end."),
  ("Encore Island", :bandstand, "They've been playing the last waltz since 1962."),
  ("Great Quack", :duck, "Sailors steer by her beak, which points due lunch."),
  ("Breather's Rest", :parasol, "There's a bench every ten paces, and each has a view."),
  ("Scone Mill", :windmill, "Jam first or cream first? The island is evenly split."),
  ("Second Cup", :teapot, "It would have been rude to say no."),
  ("Port Anytime", :clock_tower, "Whenever you arrive, you're just in time."),
]

// Once the names run out, the same landmarks turn up on new coasts.
const prefixes: List<Text> = ["New", "Upper", "Far", "Outer", "Old"]

const oceans: List<Text> = ["Tepid", "Buoyant", "Leisurely", "Sparkling", "Limber", "Splendid"]

pub const harbour = Place { name: "Handrail Harbour", landmark: :pool_house, lore: "", seed: -1 }

// Where a leg ends.
pub fn island(leg: Size) -> Place {
  (name, landmark, lore) = islands[leg % islands.size]
  round = leg / islands.size
  full_name = if round == 0 { name } else { "{prefixes[(round - 1) % prefixes.size]} {name}" }
  Place { name: full_name, landmark, lore, seed: leg }
}

// Where a leg starts.
pub fn origin(leg: Size) -> Place {
  if leg == 0 { harbour } else { island(leg - 1) }
}

pub fn ocean_of(leg: Size) -> Size { leg / islands_per_ocean }

pub fn ocean_name(ocean: Size) -> Text { "{oceans[ocean % oceans.size]} Ocean" }

pub fn is_far_shore(leg: Size) -> Bool { leg % islands_per_ocean == islands_per_ocean - 1 }

test "no name comes round again for twelve oceans" {
  expect Set.of(List.filled_by(144, leg => island(leg).name)).size == 144
  expect origin(0).name == "Handrail Harbour" and origin(25).name == "New Lantern Rock"
}

test "each ocean ends at a port" {
  expect is_far_shore(11) and not is_far_shore(12) and island(11).name == "Port Elevenses"
  expect ocean_of(11) == 0 and ocean_of(12) == 1
}
