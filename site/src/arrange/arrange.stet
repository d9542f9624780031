// The screen where blocks are placed and turned.
import ./basket { Basket }
import ./checks { Flags, RuleSwitches }
import ./drag
import ./setup { Setup }
import ./suggestion { Suggestion }
import ./tools { Tools }
import ./wall { Wall }

var shows_names = true

pub view Arrange() {
  <div class="arrange" on.touchmove={if drag.held is not none { event.prevent_default() }}>
    <drag.HeldBlock/>
    <div class="supplies">
      <Basket/>
      <Setup shows_names={edit @shows_names}/>
    </div>
    <section class="middle" aria-label="Design wall">
      <Tools/>
      <Wall shows_names={@shows_names}/>
    </section>
    <aside class="side">
      <Suggestion/>
      <Flags/>
      <RuleSwitches/>
    </aside>
  </div>
}
