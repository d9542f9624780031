// Shows each flag on the quilt, under the number that it has in the list.
import ../rules/tiles { Area }
import ../state/document
import ./wall { percent }

pub view Marks() {
  <div class="marks" aria-hidden="true">
    for i, flag in document.listed.singles key i {
      match flag {
        :same_fabric(meeting, _) => <Mark area={meeting.along} number={i + 1} is_maker={false}/>
        :same_maker(meeting, _) => <Mark area={meeting.along} number={i + 1} is_maker={true}/>
        :edges_only(maker) => {
          spots = document.quilt.spots_of(maker)
          for tile in document.laid if spots.has(tile.spot) {
            <Mark area={tile.area} number={i + 1} is_maker={true}/>
          }
        }
        :left_out(_) => {}
      }
    }
  </div>
}

// An area with no thickness is a seam, and any other is a whole block.
view Mark(area: Area, number: Int, is_maker: Bool) {
  top = document.top

  <div
    class="mark"
    class.is-seam={area.width == 0 or area.height == 0}
    class.runs-down={area.width == 0}
    class.is-maker={is_maker}
    style.left="{percent(area.x, top.width)}%"
    style.top="{percent(area.y, top.height())}%"
    style.width="{percent(area.width, top.width)}%"
    style.height="{percent(area.height, top.height())}%"
  >
    <span class="flag-number" class.is-maker={is_maker}>"{number}"</span>
  </div>
}
