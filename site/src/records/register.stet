// Every block that's been brought in, as a table.
import fields
import icons { Icon }
import extra/data_table { DataTable }
import ../drawing/arrow { Arrow }
import ../drawing/cloth { Swatch, Thumbnail }
import ../rules/block { Block, BlockId, Side }
import ../rules/inches
import ../rules/quilt { Quilt }
import ../state/document
import ./block_form

data Line { number: Int, pattern: Text, maker: Text, width: Int, height: Int, place: Text }
pub Line is fields.Fields

fn line(quilt: Quilt, block: Block) -> Line {
  Line {
    number: block.id,
    pattern: block.pattern.label,
    maker: block.maker,
    width: block.outline.width,
    height: block.outline.height,
    place: quilt.layout.spot_of(block.id)?.name() else "Basket",
  }
}

pub view Register() {
  live lines = document.quilt.blocks.values().map(block => line(document.quilt, block))
  live columns = [
    data_table.column("number", "Block", also_shows: ["pattern"]),
    data_table.column("maker", "Maker", filter: true),
    data_table.column("width", "Width", numeric: true, searchable: false),
    data_table.column("height", "Height", numeric: true, searchable: false),
    data_table.column("edges", "Edges", sortable: false, has_data: false),
    data_table.column("place", "Place"),
    data_table.actions_column("Edit"),
  ]
  live table = data_table.table(@lines, it => "{it.number}", @columns, default_sort: "number")

  <DataTable
    table={@table}
    label="Blocks"
    class="register"
    empty="No blocks have been brought in yet."
  >
    view cell(it, field) {
      block = document.quilt.blocks.get(BlockId(it.number)) else return
      <Cell block={block} line={it} field={field}/>
    }
    view buttons() {
      <button class="primary" on.click={block_form.open_new()}>
        <Icon name={icons.plus}/>"Add block"
      </button>
    }
  </DataTable>
}

view Cell(block: Block, line: Line, field: Str) {
  match field {
    "number" => <span class="title">
      <span class="picture"><Thumbnail block={block}/></span>
      <span>
        {block.title()}
        if block.keeps_upright { " " <small class="upright"><Arrow/>"Keep upright"</small> }
      </span>
    </span>
    "maker" => "{line.maker}"
    "width" => "{inches.show(line.width)}"
    "height" => "{inches.show(line.height)}"
    "edges" => <EdgeSwatches block={block}/>
    "place" => "{line.place}"
    else => {
      <button
        class="ghost icon"
        aria-label="Edit {block.title()}"
        on.click={block_form.open(block.id)}
      >
        <Icon name={icons.pencil}/>
      </button>
    }
  }
}

view EdgeSwatches(block: Block) {
  <span class="edges">
    for side in Side.all {
      id = block.outline.edges.at(side)
      label = "{document.quilt.fabrics.get(id)?.name else ""}, {side.name}"
      <span role="img" aria-label={label} data-tip={label}><Swatch fabric={id}/></span>
    }
  </span>
}
