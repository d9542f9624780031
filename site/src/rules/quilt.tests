import json
import ./helpers { block_by, quilt_of }

test "a maker's name takes the spelling that's already known" {
  quilt = quilt_of(2, 2, [block_by("Ruth Ann"), block_by("Odessa"), block_by("ruth  ann")])
  expect quilt.makers() == ["Ruth Ann", "Odessa"]
}

test "a pasted space or a tablet's apostrophe doesn't make a second maker" {
  names = ["Ruth Ann", "Ruth\u{a0}Ann", "Mrs. O'Neal", "Mrs. O’Neal"]
  expect quilt_of(2, 2, names.map(name => block_by(name))).makers() == ["Ruth Ann", "Mrs. O'Neal"]
}

// The ways that keyboards and pasted text write what a reader takes for one name.
const gaps = [" ", "  ", "\t", "\u{a0}", " \u{a0}", "\u{2009}", "\u{202f}", "\u{3000}"]
const apostrophes = ["'", "’", "‘", "\u{2bc}"]

test "a name is one maker, or one fabric, however it's typed" {
  (gap, apostrophe) = (each(gaps), each(apostrophes))
  typed = "{each("Zoé", "ZOÉ", "zoe\u{301}")}{gap}O{apostrophe}Neal"
  known: List<Text> = ["Zoé O'Neal", "Zoe O'Neal", "Zoé O'Neil", "ZoéO'Neal"]
  var quilt = quilt_of(2, 2, known.map(name => block_by(name)))
  quilt.add_block(block_by(typed))
  quilt.add_block(block_by("June"))
  quilt.update_block(Block { ..quilt.block(6), maker: typed })
  expect quilt.makers() == known
  expect quilt.add_fabric(Fabric { ..quilt.fabric(2), name: known[0] }) == quilt.fabric_named(typed)
}

test "correcting a name's capitals corrects all of that maker's blocks" {
  var quilt = quilt_of(2, 2, [block_by("ruth"), block_by("ruth"), block_by("Odessa")])
  quilt.update_block(Block { ..quilt.block(2), maker: "Ruth" })
  expect quilt.makers() == ["Ruth", "Odessa"]
  quilt.update_block(Block { ..quilt.block(2), maker: "ODESSA" })
  expect quilt.blocks.values().map(block => block.maker) == ["Ruth", "Odessa", "Odessa"]
}

test "a deleted block leaves the layout, and its number isn't used again" {
  var quilt = quilt_of(2, 2, [block_by("Ruth"), block_by("Odessa")])
  quilt.remove_block(2)
  expect quilt.layout.placed.size == 1 and not quilt.place(2, Spot { row: 1, column: 1 })
  expect quilt.add_block(block_by("Pearl")) == 3
  expect quilt.basket().map(block => block.title()) == ["#3 Housetop"]
}

test "only a fabric that nothing uses can be removed" {
  var quilt = quilt_of(2, 2, [block_by("Ruth", edges: [2, 2, 2, 4])])
  for id in 1..=5 { quilt.remove_fabric(id) }
  expect quilt.fabrics.keys() == [1, 2, 3, 4, 6, 7, 8, 9]
  expect quilt.add_block(block_by("Pearl", edges: [5, 2, 2, 2])) is none
}

test "a saved quilt reads back, unless it names a fabric that it lacks" {
  quilt = quilt_of(2, 2, [block_by("Ruth")])
  saved = json.encode(quilt)
  expect json.try_decode<Quilt>(saved) == quilt
  expect json.try_decode<Quilt>(saved.replace(`"accent":3`, `"accent":30`)) is none
}

test "a correction is refused if one of its fabrics is gone" {
  var quilt = quilt_of(2, 2, [block_by("Ruth")])
  quilt.remove_fabric(5)
  before = copy quilt
  expect not quilt.update_block(block_by("June", edges: [5, 2, 2, 2])) and quilt == before
}

test "a fabric is changed under its own number, and a deleted one's isn't used again" {
  var quilt = quilt_of(2, 2, [block_by("Ruth")])
  feed_sack = Fabric { ..quilt.fabric(2), name: "Feed sack" }
  expect quilt.store_fabric(2, feed_sack) == 2 and quilt.fabric(2) == feed_sack
  quilt.remove_fabric(9)
  teal = Fabric { ..feed_sack, name: "Teal" }
  expect quilt.store_fabric(9, teal) is none and quilt.store_fabric(none, teal) == 10
}

test "a saved quilt is refused if a block is missing, off the layout or outside the limits" {
  saved = json.encode(quilt_of(2, 2, [block_by("Ruth")]))
  for (sound, damaged) in [
    (`"block":1`, `"block":7`),
    (`"column":0`, `"column":2`),
    (`"width":100`, `"width":289`),
    (`"rows":2`, `"rows":9`),
  ] {
    expect saved.contains(sound) and json.try_decode<Quilt>(saved.replace(sound, damaged)) is none
  }
}
