// The galleries that scenes start from. One that a single file needs stays in that file.
import server/scenarios { TestClient }
import ../../share/exhibit { Points }
import ./accounts { joined, signed_in }
import ./requests { built, paint_over, placed, resize_to }

// An 8 by 5 floor with an entrance on A1, its people, and the ids of its exhibits.
pub data Hall {
  admin: TestClient,
  ann: TestClient,
  bo: TestClient,
  cy: TestClient,
  drum: Text,
  dishes: Text,
  harp: Text,
  fan: Text,
}

// Returns the admin, Ann, Bo and Cy.
fn open_an_empty_hall() -> (TestClient, TestClient, TestClient, TestClient) {
  admin = signed_in("admin")
  resize_to(admin, 8, 5)
  paint_over(admin, "A1", :entrance)
  (admin, joined("ann"), joined("bo"), joined("cy"))
}

// Ann has Drum on B2, Dishes on G4 and Harp in her workshop. Bo has Fan on H2, and Cy has nothing.
pub fn small_hall() -> Hall {
  (admin, ann, bo, cy) = open_an_empty_hall()
  drum = placed(ann, "Drum", "B2", noise: 9, tolerance: 20)
  dishes = placed(ann, "Dishes", "G4", noise: 1, tolerance: 8)
  harp = built(ann, "Harp", tolerance: 20)
  fan = placed(bo, "Fan", "H2", noise: 4, tolerance: 10)
  Hall { admin, ann, bo, cy, drum, dishes, harp, fan }
}

// There's a wall down column D whose only gap is D3, and Ann's Dishes is behind it on G2. Bo's
// Drum, Cy's Fan and Ann's Harp are in their workshops.
pub fn divided_hall() -> Hall {
  (admin, ann, bo, cy) = open_an_empty_hall()
  paint_over(admin, "D1 D2 D4 D5", :partition)
  dishes = placed(ann, "Dishes", "G2", noise: 1, tolerance: 3)
  (drum, fan) = (built(bo, "Drum", tolerance: 30), built(cy, "Fan", tolerance: 30))
  Hall { admin, ann, bo, cy, drum, dishes, harp: built(ann, "Harp"), fan }
}

pub fn Hall.erase_the_entrance(self) { paint_over(@admin, "A1", :open, was: :entrance) }

// ## On the floor that a new gallery has

// Ann's ear on A1 hears 4 of Bo's drum on F1, and 2 of his bell on A4, which is 1 too many.
pub fn neighbors() -> (TestClient, TestClient) {
  (ann, bo) = (joined("ann"), joined("bo"))
  _ = placed(bo, "Bell", "A4", noise: 5, tolerance: 1)
  _ = placed(bo, "Drum", "F1", noise: 9, tolerance: 20)
  _ = placed(ann, "Ear", "A1", noise: 2, tolerance: 5)
  (ann, bo)
}

// Ann's Dishes is on C2, and Bo's Drum is five squares from it, on H2.
pub data Pair { ann: TestClient, bo: TestClient, dishes_id: Text, drum_id: Text }

pub fn dishes_and_drum(noise: Points = 0) -> Pair {
  (ann, bo) = (joined("ann"), joined("bo"))
  drum_id = placed(bo, "Drum", "H2", noise, tolerance: 30)
  Pair { ann, bo, dishes_id: placed(ann, "Dishes", "C2", noise: 1, tolerance: 3), drum_id }
}
