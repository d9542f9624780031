// Shows each flag on the quilt, under the number that it has in the list.
import ../rules/tiles { Area }
import ../state/document
import ./flag_number { FlagNumber }
import ./wall { percent }

pub view Marks() {
  // A mark is sized by how many columns would fit across the quilt, border and all.
  top = document.top
  columns = F64(document.quilt.layout.columns * top.whole_width()) / F64(top.width)

  <div class="marks" aria-hidden="true" style.--columns={columns}>
    for i, flag in document.listed.singles key i {
      match flag {
        :same_fabric(meeting, _) => <Mark area={meeting.along} number={i + 1} is_maker={false}/>
        :same_maker(meeting, _) => {
          is_second = document.flagged.any(it => it is :same_fabric(at, _) and at == meeting)
          <Mark area={meeting.along} number={i + 1} is_maker={true} is_second={is_second}/>
        }
        :edges_only(maker) => {
          spots = document.quilt.spots_of(maker)
          for tile in document.laid if spots.has(tile.spot) {
            <Mark area={tile.area} number={i + 1} is_maker={true}/>
          }
        }
        :left_out(_) => {}
      }
    }
  </div>
}

// An area with no thickness is a seam, and any other is a whole block.
view Mark(area: Area, number: Int, is_maker: Bool, is_second: Bool = false) {
  top = document.top

  <div
    class="mark"
    class.is-seam={area.width == 0 or area.height == 0}
    class.runs-down={area.width == 0}
    class.is-maker={is_maker}
    class.is-second={is_second}
    style.left="{percent(area.x, top.whole_width())}%"
    style.top="{percent(area.y, top.whole_height())}%"
    style.width="{percent(area.width, top.whole_width())}%"
    style.height="{percent(area.height, top.whole_height())}%"
  >
    <span class="planted"><FlagNumber number={number} is_maker={is_maker}/></span>
  </div>
}
