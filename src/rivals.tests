// Three stations that heard the same frames, where x@11000 is the frame "x" with the stamp 11000:
// - A, from Ann's station 1 with offset 0: x@11000, y@12000.
// - B, from Bob's station 2 with offset 0: x@11000, y@11900, z@13000.
// - C, from Cy's station 3 with offset -5000, a slip for -500: x@11600, y@12300, z@13500, w@14500.
import codec
import server/scenarios { TestClient }
import ./recorder { recording }
import ./scenes { appoint_stewards, decoded, new_recorder, sign_up, upload, with_settings }

pub const satellite = 25_544

pub data Rivals {
  ann: TestClient,
  bob: TestClient,
  cy: TestClient,
  sue: TestClient,
  raj: TestClient,
  one: TestClient,
  two: TestClient,
  three: TestClient,
  a: Text,
  b: Text,
  c: Text,
}

pub fn capture_c() -> List<u8> {
  recording([(11_600, "x"), (12_300, "y"), (13_500, "z"), (14_500, "w")])
}

// Runs `scene` on a fresh server, once A, B and C are decoded. Sue and Raj are stewards, with no
// stations.
pub fn with_rivals(settings: [Str], scene: fn(Rivals)) {
  with_settings(settings, () => {
    (sue, raj) = appoint_stewards()
    (ann, bob, cy) = (sign_up("ann"), sign_up("bob"), sign_up("cy"))
    (one, two, three) = (new_recorder(ann), new_recorder(bob), new_recorder(cy))
    a = decoded(ann, upload(one, recording([(11_000, "x"), (12_000, "y")]), 0, satellite))
    heard_by_two = recording([(11_000, "x"), (11_900, "y"), (13_000, "z")])
    b = decoded(bob, upload(two, heard_by_two, 0, satellite))
    c = decoded(cy, upload(three, capture_c(), -5_000, satellite))
    scene(Rivals { ann, bob, cy, sue, raj, one, two, three, a, b, c })
  })
}

// Who holds each frame that any pass lists, as in "x@11000 by 1", in the order of the frames'
// names.
pub fn Rivals.credits(self) -> List<Text> {
  var found = List<Text>()
  passes = @ann.get("/passes")
  for i in 0..passes.int_at("passes.size") {
    page = @ann.get("/passes/{passes.text_at("passes.{i}.id")}/frames")
    for j in 0..page.int_at("frames.size") {
      name = (codec.from_hex(page.text_at("frames.{j}.hex")) else panic("it's hex")).utf8_lossy()
      credit = "frames.{j}.credit"
      found.push_unique(
        "{name}@{page.int_at("{credit}.heard_at_us")} by {page.int_at("{credit}.station")}"
      )
    }
  }

  found.sorted()
}

pub const with_c: List<Text> = ["w@9500 by 3", "x@6600 by 3", "y@7300 by 3", "z@8500 by 3"]
pub const without_c: List<Text> = ["x@11000 by 1", "y@11900 by 2", "z@13000 by 2"]

pub const with_c_corrected: List<Text> = [
  "w@14000 by 3", "x@11000 by 1", "y@11800 by 3", "z@13000 by 2",
]
