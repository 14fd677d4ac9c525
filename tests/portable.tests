import arenas { Arena, Handle, Links, Piece, Planted, Reference, Socket }
import bytes { Bytes }
import codec
import json { Json }

// The pinned forms below have exactly these fields, so they can't use the other tests' Item.
data Clip is Json, Bytes {
  name: Text,
  parts: List<Handle> = [],
  styles: List<Handle> = [],
  layer: Handle? = none,
  pin: Handle? = none,
}

fn visit_clip(edit clip: Clip, edit links: Links) {
  for edit part in clip.parts { links.owned(edit part) }
  for edit style in clip.styles { links.shared(edit style) }
  if edit clip.layer is some(layer) { links.external(edit layer, "layer") }
  links.optional(edit clip.pin, "pin")
}

// A clipboard may outlive the program that filled it, so these forms mustn't change by accident.
const door = concat([
  `{"selection":["00000000000000ab:2"],"values":{`,
  `"00000000000000ab:2":{"name":"door","parts":[],"styles":["00000000000000ab:1"],`,
  `"layer":"00000000000000ab:0"},`,
  `"00000000000000ab:1":{"name":"style","parts":[],"styles":[]}},`,
  `"keys":{"oak":"00000000000000ab:1"},`,
  `"sockets":{"layer":{"label":"layer","origin":"00000000000000ab:0","is_required":true}}}`,
]).utf8_lossy()

const door_in_hex = concat([
  "84c21e7c7871a587f162456c61796572832a3f30436ae10152303030303030303030303030303061623a3045",
  "6c617965726452303030303030303030303030303061623a3285df305047d569e8e818fc44646f6f72523030",
  "30303030303030303030303061623a30e06152303030303030303030303030303061623a3160523030303030",
  "30303030303030303061623a3185df305047d569e8e818fc457374796c65e0e0606061523030303030303030",
  "30303030303061623a3262436f616b52303030303030303030303030303061623a31",
]).utf8_lossy()

test "a piece is planted from JSON or bytes, with no source arena" {
  from_json = json.decode<Piece<Clip>>(door)
  expect json.encode(from_json) == door
  door_bytes = codec.from_hex(door_in_hex) else panic("it's hex")
  expect bytes.encode(from_json) == door_bytes
  from_bytes = bytes.try_decode<Piece<Clip>>(door_bytes) else panic("it reads back")
  piece = each(from_json, from_bytes)

  var arena = Arena<Clip>.new()
  layer = arena.insert(Clip { name: "layer" })
  oak = arena.insert_shared("oak", Clip { name: "oak" })
  planted = arena.plant(piece, visit_clip, Map.of_pairs([("layer", layer)]))
  expect arena.get(planted.handles[piece.selection[0]])
    == Clip { name: "door", styles: [oak], layer }
}

test "a piece that contradicts itself can't be read" {
  (good, bad, complaint) = each(
    (`["00000000000000ab:2"]`, `["00000000000000ab:9"]`, "every selected value"),
    (`["00000000000000ab:2"]`, `["ab"]`, "selection[0]"),
    (`"oak":"00000000000000ab:1"`, `"oak":"00000000000000ab:9"`, "a value for every key"),
    (`"oak":`, `"ash":"00000000000000ab:1","oak":`, "two keys"),
    (`"origin":"00000000000000ab:0"`, `"origin":"00000000000000ab:1"`, "its own values"),
    (
      `"sockets":{`,
      `"sockets":{"x":{"label":"layer","origin":"ab:0","is_required":false},`,
      "two sockets",
    ),
  )

  _ = json.decode<Piece<Clip>>(door.replace(good, bad)) catch e {
    expect "{e}".contains(complaint)
    return
  }

  expect false
}

test "bytes with one byte changed are refused, or plant a piece that's whole" {
  door_bytes = codec.from_hex(door_in_hex) else panic("it's hex")
  var read_count = 0, planted_count = 0
  for position in 0..door_bytes.size {
    for byte in 0..256 {
      var damaged = copy door_bytes
      damaged[position] = u8(byte)
      piece = bytes.try_decode<Piece<Clip>>(damaged) else continue
      read_count += 1
      expect piece.selection.all(handle => piece.get(handle) is not none)
      expect piece.sockets.all((_, socket) => piece.get(socket.origin) is none)

      var arena = Arena<Clip>.new()
      layer = arena.insert(Clip { name: "layer" })
      connections = Map.of(piece.sockets.keys(), name => (name, layer))
      planted = arena.plant(piece, visit_clip, connections) catch e {
        expect e is :untranslated(_) and arena.handles() == [layer]
        continue
      }

      planted_count += 1
      for new in planted.added {
        clip = arena.get(new) else panic("it was added")
        expect (clip.parts + clip.styles).all(handle => planted.added.has(handle))
        expect [clip.layer, clip.pin].all(end => arena.has(end else layer))
      }
    }
  }

  expect read_count > planted_count > door_bytes.size
}

test "a piece can't smuggle in a handle, even to a value of the destination" {
  var arena = Arena<Clip>.new()
  layer = arena.insert(Clip { name: "layer" })
  smuggled = each("00000000000000ab:0", "00000000000000ab:9", "{layer}")
  piece = json.decode<Piece<Clip>>(
    door.replace(`["00000000000000ab:1"]`, `["{}"]`.replace(`{}`, smuggled))
  )
  expect arena.plant(piece, visit_clip, Map.of_pairs([("layer", layer)])) fails :untranslated(_)
  expect arena.size() == 1 and arena.find("oak") is none
}

test "a whole arena can be saved as a piece, and loaded into a new one" {
  var saved = Arena<Clip>.new(), loaded = Arena<Clip>.new()
  layer = saved.insert(Clip { name: "layer" })
  oak = saved.insert_shared("oak", Clip { name: "oak" })
  _ = saved.insert(Clip { name: "door", styles: [oak], layer })

  file = json.encode(saved.lift(saved.handles(), visit_clip))
  new = loaded.plant(json.decode<Piece<Clip>>(file), visit_clip).handles
  expect loaded.handles() == saved.handles().map(handle => new[handle])
  expect loaded.find("oak") == new[oak]
}

// A user may save what the package reports, in a record of their own.
data Report is Json, Bytes { broken: List<Reference>, socket: Socket, planted: Planted }

const report = concat([
  `{"broken":[{"holder":"00000000000000ab:0","role":"owned","target":"00000000000000ab:1"},`,
  `{"holder":"00000000000000ab:0","role":{"external":"layer"},"target":"00000000000000ab:1"}],`,
  `"socket":{"label":"layer","origin":"00000000000000ab:1","is_required":true},`,
  `"planted":{"handles":{"00000000000000ab:0":"00000000000000ab:1"},`,
  `"added":["00000000000000ab:1"]}}`,
]).utf8_lossy()

const report_in_hex = concat([
  "83cda01ec67ee6a203e63d28bacec9c019d352303030303030303030303030303061623a3152303030303030",
  "303030303030303061623a30c19747456c6179657252303030303030303030303030303061623a3152303030",
  "303030303030303030303061623a3082c35dcd5f6152303030303030303030303030303061623a3162523030",
  "30303030303030303030303061623a3052303030303030303030303030303061623a31832a3f30436ae10152",
  "303030303030303030303030303061623a31456c61796572",
]).utf8_lossy()

test "references, sockets and plantings are written by their parts, and not as they print" {
  decoded = json.decode<Report>(report)
  expect json.encode(decoded) == report and codec.hex(bytes.encode(decoded)) == report_in_hex
}

test "a handle reads back from its text" (stamp: u64, number: u64) {
  list = "[\"{stamp.hex(16)}:{number}\"]"
  expect json.encode(json.decode<List<Handle>>(list)) == list
}
