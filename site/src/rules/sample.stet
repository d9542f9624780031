// The quilt that a first visit shows. The circle and its members are made up.
import ./block { Block, BlockId, Edges, FabricId, Length, Outline, Pattern }
import ./fabric { Color, Fabric, Print }
import ./inches
import ./layout { Spot }
import ./quilt { Quilt }

// The first is the filler.
table Stock | label: Str         | hex: Str  | print: Print {
  muslin    | "Muslin"           | "#efe4cc" | :solid
  red       | "Turkey red"       | "#b3302a" | :solid
  indigo    | "Indigo dots"      | "#24365e" | :dots
  cheddar   | "Cheddar"          | "#e5a02d" | :solid
  denim     | "Work denim"       | "#5580a6" | :solid
  pine      | "Pine calico"      | "#3c6b4f" | :calico
  rose      | "Rose gingham"     | "#d46a6a" | :gingham
  ticking   | "Mattress ticking" | "#e4ddcf" | :ticking
  pecan     | "Pecan brown"      | "#5c3a28" | :calico
  sky       | "Haint blue"       | "#a9cfcb" | :solid
  rust      | "Red clay"         | "#c9622f" | :dots
}

// The edges are given clockwise from the top, and are followed by the center and the accent.
const blocks = [
  made("Odessa", :housetop, "12½", "12½", [:red, :red, :red, :red, :cheddar, :ticking]),
  made("Lucille", :sawtooth_star, "12¼", "12½", [
    :indigo, :indigo, :indigo, :indigo, :red, :cheddar,
  ]),
  made("Pearl", :log_cabin, "12¾", "12½", [:pine, :pine, :cheddar, :cheddar, :red, :muslin]),
  made("Geneva", :flying_geese, "12", "12", [:denim, :rust, :denim, :rust, :muslin, :indigo]),
  made("Willa Mae", :pine_burr, "12⅝", "12½", [:pecan, :pecan, :pecan, :pecan, :sky, :rose]),
  made("Ruth Ann", :pinwheel, "12½", "12¼", [:cheddar, :denim, :cheddar, :denim, :muslin, :red]),
  made("Odessa", :pine_burr, "13", "13", [:sky, :sky, :sky, :sky, :cheddar, :red]),
  made("Lucille", :bricklayer, "12⅜", "13", [:pecan, :red, :pecan, :red, :indigo, :cheddar]),
  made("Pearl", :nine_patch, "12⅛", "12¼", [:rust, :rust, :pine, :pine, :muslin, :pine]),
  made("Odessa", :bars, "11¾", "12½", [:indigo, :denim, :denim, :indigo, :ticking, :red]),
  made("Geneva", :hourglass, "12¼", "12", [:rose, :indigo, :rose, :indigo, :cheddar, :muslin]),
  made("Ruth Ann", :sawtooth_star, "12⅞", "12¾", [
    :cheddar, :cheddar, :cheddar, :cheddar, :sky, :indigo,
  ]),
  made("Willa Mae", :housetop, "12½", "12¾", [:denim, :denim, :indigo, :indigo, :red, :muslin]),
  made("Lucille", :log_cabin, "12⅜", "12", [:red, :red, :ticking, :ticking, :cheddar, :pecan]),
  made("Pearl", :pinwheel, "12¾", "12¾", [:pine, :rose, :pine, :rose, :sky, :indigo]),
  made("Willa Mae", :flying_geese, "12", "12½", [:red, :pecan, :red, :pecan, :cheddar, :pine]),
  made("Geneva", :sawtooth_star, "12¼", "12¼", [:pine, :pine, :pine, :pine, :rose, :muslin]),
  made("Ruth Ann", :bricklayer, "13", "12½", [:indigo, :sky, :indigo, :sky, :cheddar, :rust]),
  made("Odessa", :nine_patch, "12⅝", "12", [:cheddar, :red, :red, :cheddar, :ticking, :denim]),
  made("Lucille", :housetop, "12⅛", "12½", [:rust, :denim, :rust, :denim, :pine, :sky]),
  made("Pearl", :hourglass, "12½", "12", [:sky, :pecan, :sky, :pecan, :red, :cheddar]),
  made("Geneva", :bars, "12¾", "12¼", [:rose, :rose, :denim, :denim, :muslin, :pecan]),
]

// This is a first try, with a few flags left to clear.
const laid_out: List<BlockId> = [
  20, 9, 18, 1, 8, 16, 7, 12, 4, 15, 3, 14, 5, 2, 6, 11, 10, 17, 19, 13,
]

pub fn sample() -> Quilt {
  var quilt = Quilt("Pine Hill Homecoming Quilt", Stock.muslin.fabric())
  for stock in Stock.all[1..] { quilt.add_fabric(stock.fabric()) }
  for block in blocks { quilt.add_block(block) }
  for i, spot in quilt.layout.spots() { quilt.place(laid_out[i], spot) }
  quilt.toggle_pin(Spot { row: 1, column: 1 })
  quilt
}

fn Stock.fabric(self) -> Fabric {
  Fabric { name: @label, color: Color.from_hex(@hex) else panic("not a color"), print: @print }
}

fn made(maker: Str, pattern: Pattern, width: Str, height: Str, stock: [Stock]) -> Block {
  ids = stock.map(it => FabricId(Int(it) + 1))
  edges = Edges { top: ids[0], right: ids[1], bottom: ids[2], left: ids[3] }
  outline = Outline { width: length(width), height: length(height), edges }
  Block { id: 1, maker, pattern, outline, center: ids[4], accent: ids[5] }
}

fn length(written: Str) -> Length { Length(inches.parse(written) else panic("not a length")) }
